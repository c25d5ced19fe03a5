// Where a deal stands, what's in the way of signing it, and a director's buttons for deciding.
import calls
import icons { Icon }
import locale
import widgets/dialog
import ../../src/decisions { Casualty, Obstacle, Outlook }
import ../../src/reservations { Staffing }
import ./cover_dialog { CoverStart, clashes_of }
import ./standing_badge { StandingBadge }
import ./week_parts { full_date }

pub view DecisionPanel(outlook: Outlook, staffing: Staffing, on.cover: CoverStart) {
  <div id="decision" class="card decision">
    <div class="stack">
      <p><StandingBadge standing={outlook.deal.standing}/>" " {explain_standing(outlook)}</p>
      if outlook.is_late {
        <small class="late">
          "It was to start in a week that has passed, so its dates may need moving."
        </small>
      }
      if not outlook.obstacles.is_empty() {
        <Obstacles obstacles={outlook.obstacles} staffing={staffing} on.cover={on.cover(value)}/>
      }
      if outlook.deal.standing is :open | :signed { <DisabledPeople staffing={staffing}/> }
    </div>
    if outlook.may_decide { <DecisionButtons outlook={outlook}/> }
  </div>
}

fn explain_standing(outlook: Outlook) -> Text {
  if outlook.decided is some(decided) {
    return "Recorded by {decided.by} on {locale.moment_date(decided.at)}."
  }

  if outlook.deal.standing is :dropped {
    match outlook.waits_for {
      some(title) => "It follows {title}, which isn't going ahead."
      none => "One of its alternatives was signed."
    }
  } else if outlook.waits_for is some(title) {
    "It can't be signed before {title}, which it follows."
  } else if outlook.deal.lines.is_empty() {
    "No hours are reserved for it yet."
  } else if outlook.obstacles.is_empty() {
    "It fits beside the signed work, so it could be signed today."
  } else {
    "It can't be signed until it fits beside the signed work."
  }
}

// Each person's first overloaded week, with a count of the rest.
view Obstacles(obstacles: [Obstacle], staffing: Staffing, on.cover: CoverStart) {
  <ul class="obstacles">
    for i, it in obstacles key (it.person_id, it.week) {
      if i > 0 and obstacles[i - 1].person_id == it.person_id { continue }
      over = obstacles.filter(other => other.person_id == it.person_id).map(other => other.week)
      more = over.size - 1
      <li>
        <Icon name={icons.triangle_alert}/>
        <span>
          <a href="/people/{it.person_id}">{it.name}</a>
          " would have {it.needed} h in the week of {full_date(it.week)}, with {it.available} h available."
          if more > 0 {
            " They'd be over in {more.with_noun("other week", "other weeks")} too."
          }
        </span>
        if clashes_of(staffing, it.person_id, over) is some(start) {
          <button class="link" aria-label="Find cover for {it.name}" on.click={on.cover(start)}>
            "Find cover"
          </button>
        }
      </li>
    }
  </ul>
}

// Warns of those who are disabled, but are reserved this week or later.
view DisabledPeople(staffing: Staffing) {
  live coming =
    staffing.lines.map(it => it.reservation).filter(it => it.span.last() >= staffing.this_week)

  for person in staffing.team
      if person.is_disabled and @coming.any(it => it.person_id == person.id) {
    <p class="alert warning">
      "{person.profile.name} is disabled, but still has hours reserved here."
    </p>
  }
}

// A proposal's client is only named if it isn't this deal's.
fn dropping(casualties: [Casualty], client: Str) -> Text {
  names = casualties.map(it => if it.client == client {
    Text(it.title)
  } else {
    "{it.title} for {it.client}"
  })

  if names.is_empty() { "" } else { " This drops {locale.list(names)}." }
}

view DecisionButtons(outlook: Outlook) {
  live deal = outlook.deal
  live decision = calls.deciding_on(@deal)

  fn sign() {
    detail = "Its hours become certain.{dropping(@deal.dropped_if_signed, @deal.client)}"
    if await dialog.confirm("Sign {@deal.title}?", detail, accept: "Sign") {
      await Server.decisions.sign(@decision.seen)
    }
  }

  fn lose() {
    if await dialog.confirm(
      "Was {@deal.title} lost?",
      "Its hours are freed.{dropping(@deal.dropped_if_lost, @deal.client)}",
      accept: "It was lost",
      is_destructive: true,
    ) {
      await Server.decisions.lose(@decision.seen)
    }
  }

  fn reopen() {
    detail = if @deal.is_dropped_if_reopened {
      "It can no longer be signed, so it will be dropped instead of lost."
    } else {
      "It goes back to being a proposal, and so does anything that it dropped."
    }

    if await dialog.confirm("Reopen {@deal.title}?", detail, accept: "Reopen it") {
      await Server.decisions.reopen(@decision.seen)
    }
  }

  <div class="row">
    if @deal.standing is :open {
      <button on.click={await lose()}>"Record as lost"</button>
      <button
        class="primary"
        disabled={outlook.waits_for is not none or not outlook.obstacles.is_empty()}
        on.click={await sign()}
      >
        <Icon name={icons.signature}/>
        "Record as signed"
      </button>
    } else if @deal.standing is not :dropped {
      <button on.click={await reopen()}>"Reopen"</button>
    }
  </div>
}
