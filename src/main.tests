// Scenes run the real main on a simulated network, disk and clock.
import test_tabs { BrowserTab }
import server/scenarios { day, move_clock, wait }
import ../share/weeks { Length, Span, Week }
import ./account { signed_in }  // so that stet eval has it
import ./people { invited }     // and this

// Starts the server and runs a scene. Put any settings that the server needs here, as in "LIMIT=5".
pub fn play(scene: fn()) {
  settings: [Str] = [
    "ADMIN_EMAIL=admin@example.com",
    "ADMIN_PASSWORD=a-password",
    "SMTP={scenarios.mail_relay_address("smtp")}",
    "MAIL_FROM=app@example.com",
    "SITE_URL=https://app.example",
  ]

  scenarios.run(main, settings: settings, scene)
}

// A scene starts on Monday, March 1, 2027, which is `week(0)`.
pub fn week(offset: Int) -> Week { 2982 + offset }

pub fn span(offset: Int, weeks: Length) -> Span { Span { first: week(offset), weeks } }

// This moves the date on, where `wait` would also simulate each open tab through all of those
// weeks. A session lasts for 30 days, so sign in again after more than four.
pub fn pass_weeks(count: Int) { move_clock(day * 7 * count) }

// Presses the button, but has `meanwhile` happen before its call arrives. Then waits for the
// answer.
pub fn press_just_before(tab: BrowserTab, button: Str, meanwhile: fn()) {
  tab.set_network(:late_request(5s))
  tab.click(button)
  meanwhile()
  tab.set_network(:ok)
  wait(30s)
}
