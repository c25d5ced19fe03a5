// Scenes run the real main on a simulated network, disk and clock.
import server/scenarios
import ../share/weeks { Length, Span, Week }
import ./account { joined }  // so that stet eval has it

// Starts the server and runs a scene. Put any settings that the server needs here, as in "LIMIT=5".
pub fn play(scene: fn()) {
  settings: [Str] = [
    "ADMIN_EMAIL=admin@example.com",
    "ADMIN_PASSWORD=a-password",
    "SMTP={scenarios.mail_relay_address("smtp")}",
    "MAIL_FROM=app@example.com",
    "SITE_URL=https://app.example",
  ]

  scenarios.run(main, settings: settings, scene)
}

// A scene starts on Monday, March 1, 2027, which is `week(0)`.
pub fn week(offset: Int) -> Week { 2982 + offset }

pub fn span(offset: Int, weeks: Length) -> Span { Span { first: week(offset), weeks } }
