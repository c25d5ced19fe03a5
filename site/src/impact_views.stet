// Shows what signing a proposal would do to its people, on its screen and as hours are typed.
import calls
import ../../src/impact { Impact }
import ../../src/proposal { Reservation }
import ../../src/reservations { Teammate }
import ../../src/what_if { WhatIf }
import ../../src/workload { PersonLoad }
import ./load_bar { LoadBar, excess, in_words, scale_of }
import ./team_chart { TeamChart }
import ./week_dialog { WeekDialog }
import ./week_parts { short_date }

pub view ImpactSection(id: Text, impact: Impact, is_signed: Bool) {
  var picked: (Text, Int)? = none

  <section id="impact">
    <h2>
      if is_signed { "Its people's workload" } else { "Its people's workload, if it's signed" }
    </h2>
    <TeamChart
      people={impact.people}
      first={impact.first}
      weeks={impact.weeks}
      on.pick={@picked = value}
    />
    if @picked is some((person_id, week)) {
      <WeekDialog
        person_id={person_id}
        week={week}
        what_if={if is_signed { WhatIf {} } else { WhatIf { signed: [id] } }}
        on.close={@picked = none}
      />
    }
  </section>
}

pub view DraftImpact(proposal_id: Text, line_id: Text?, wanted: Reservation, chosen: Teammate) {
  live fresh = Server.impact.of_draft(proposal_id, line_id, wanted)
  live latest = calls.keep_previous(@fresh)

  (tone, message): (Literal, Text) = match @fresh {
    some(none) => return  // It can no longer be signed.
    _ if chosen.is_disabled =>
      ("warning", "{chosen.profile.name} is disabled, so may not be there to work these hours.")
    some(some(person)) => verdict_on_fit(person)
    none if @fresh.failure is none => ("muted", "Checking whether this fits…")
    none => ("warning", "Couldn't check whether this fits.")
  }

  <div class="draft-impact">
    <p class="alert {tone}" role="status">{message}</p>
    if @latest.value is some(some(person)) { <Bars person={person} is_stale={@latest.is_stale}/> }
  </div>
}

// Stale bars are for what was typed earlier. They stay, dimmed, so that the form doesn't jump.
view Bars(person: PersonLoad, is_stale: Bool) {
  scale = scale_of([copy person])

  <div
    class="strip"
    class.stale={is_stale}
    aria-busy={is_stale}
    tabindex="0"
    role="group"
    aria-label="Their weeks, once it's signed"
  >
    for load in person.weeks {
      <span role="img" aria-label={in_words(load)}>
        <small>{short_date(load.week)}</small>
        <LoadBar load={load} scale={scale}/>
      </span>
    }
  </div>
}

// A class for the alert, and its words.
fn verdict_on_fit(person: PersonLoad) -> (Literal, Text) {
  surely = person.weeks.count(week => week.certain > week.available)
  possibly = person.weeks.count(week => excess(week) > 0)
  if surely > 0 {
    (
      "danger",
      "Signed, this would put {person.name} over their hours for {surely.with_noun("week", "weeks")}.",
    )
  } else if possibly > 0 {
    (
      "warning",
      "This fits, but with other proposals {person.name} could be over for {possibly.with_noun("week", "weeks")}.",
    )
  } else {
    ("success", "{person.name} has room for this, whatever else is signed.")
  }
}
