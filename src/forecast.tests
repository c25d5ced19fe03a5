import ../share/weeks { Span }
import ./proposal { Hours, Proposal, Status }

// A proposal that takes so many of Mia's hours in week 10.
fn row(
  id: Str,
  choice: Str,
  hours: Hours?,
  follows: Text? = none,
  status: Status = :open,
) -> (Text, Proposal) {
  var proposal = Proposal { lead_id: "ann", choice, follows, status }
  if hours is some(amount) {
    proposal.reservations["1"] = Reservation {
      person_id: "mia",
      span: Span { first: 10, weeks: 1 },
      hours: amount,
    }
  }

  (id, proposal)
}

fn parts_of(rows: [(Text, Proposal)], person_id: Str = "mia", week: Int = 10) -> List<Part> {
  copy Forecast(Pipeline(rows)).weeks_of(person_id, week, 1)[0]
}

fn certain_and_worst(rows: [(Text, Proposal)]) -> (Int, Int) {
  (certain_hours(parts_of(rows)), worst_hours(parts_of(rows)))
}

test "unrelated proposals add up, and alternatives don't, even if they tie" {
  expect certain_and_worst([]) == (0, 0)
  expect certain_and_worst([
    row("a", "1", 10),
    row("b", "2", 20),
    row("c", "3", 4, status: :signed),
  ]) == (4, 34)
  expect certain_and_worst([row("a", "1", 10), row("b", "1", 20), row("c", "1", 20)]) == (0, 20)
}

test "a phase of one alternative isn't added to the other" {
  expect certain_and_worst([
    row("big", "1", 30), row("small", "1", 10), row("next", "2", 15, "small"),
  ]) == (0, 30)
  expect certain_and_worst([
    row("big", "1", 30), row("small", "1", 10), row("next", "2", 25, "small"),
  ]) == (0, 35)
}

test "a phase counts even if the one before it takes none of the week" {
  expect certain_and_worst([
    row("big", "1", 30), row("small", "1", none), row("next", "2", 31, "small"),
  ]) == (0, 31)
}

test "a long line of phases and many alternatives take one pass" {
  var rows: List<(Text, Proposal)> = [row("0", "0", 1)]
  for n in 1..1_000 {
    rows.extend([row("{n}", "{n}", 1, "{n - 1}"), row("or {n}", "{n}", 1, "{n - 1}")])
  }

  expect certain_and_worst(rows) == (0, 1_000)
}

// ## Against a model that tries every outcome

type Few = Int where 0 <= it <= 7
type Person = mia | raj
data Wish { person: Person, first: Few, is_long: Bool, hours: Few }
type Link = alone | alternative_to(Few) | later_phase_of(Few)
data Sketch { link: Link, fate: Few, wishes: List<Wish> }

// The proposals' ids are their positions. Only a deal that the rules allow is signed.
fn rows_from(sketches: [Sketch]) -> List<(Text, Proposal)> {
  var rows = List<(Text, Proposal)>()
  for at, sketch in sketches[..min(sketches.size, 9)] {
    var proposal = Proposal { lead_id: "ann", choice: "{at}" }
    match sketch.link {
      :alternative_to(n) if at > 0 => proposal = Proposal {
        ..proposal,
        choice: rows[n % at].1.choice,
        follows: rows[n % at].1.follows,
      }
      :later_phase_of(n) if at > 0 => proposal.follows = "{n % at}"
      else => {}
    }

    for n, wish in sketch.wishes {
      span = Span { first: wish.first % 2, weeks: if wish.is_long { 2 } else { 1 } }
      proposal.reservations["{n}"] = Reservation {
        person_id: wish.person.name,
        span,
        hours: wish.hours + 1,
      }
    }

    rows.push(("{at}", proposal))
    if sketch.fate == 6 { rows[at].1.status = :lost }
    if sketch.fate == 7 and is_allowed(rows, signed_ids(rows) + [Text("{at}")]) {
      rows[at].1.status = :signed
    }
  }

  rows
}

fn signed_ids(rows: [(Text, Proposal)]) -> List<Text> {
  rows.filter(((_, it)) => it.status is :signed).map(((id, _)) => id)
}

// Whether exactly these proposals could end up signed.
fn is_allowed(rows: [(Text, Proposal)], ids: [Text]) -> Bool {
  chosen = rows.filter(((id, _)) => ids.has(id)).map(((_, it)) => it)
  signed_ids(rows).all(id => ids.has(id))
    and chosen.all(it => it.status is not :lost)
    and chosen.all(it => chosen.count(other => other.choice == it.choice) == 1)
    and chosen.all(it => if it.follows is some(id) { ids.has(id) } else { true })
}

fn hours_with(rows: [(Text, Proposal)], ids: [Text], person_id: Str, week: Int) -> Int {
  var total = 0
  for (id, proposal) in rows {
    for _, it in proposal.reservations {
      is_that_week = it.span.first <= week < it.span.first + it.span.weeks
      if ids.has(id) and it.person_id == person_id and is_that_week { total += it.hours }
    }
  }

  total
}

fn every_outcome(rows: [(Text, Proposal)]) -> List<List<Text>> {
  var subsets: List<List<Text>> = [[]]
  for (id, _) in rows { subsets += subsets.map(subset => subset + [copy id]) }
  subsets.filter(ids => is_allowed(rows, ids))
}

test "the worst case is the heaviest of all that could happen" (
  sketches: List<Sketch>,
  is_reversed: Bool,
) {
  rows = if is_reversed { rows_from(sketches).reversed() } else { rows_from(sketches) }
  outcomes = every_outcome(rows)
  for person in Person.all {
    for week, parts in Forecast(Pipeline(rows)).weeks_of(person.name, 0, 4) {
      expect certain_hours(parts) == hours_with(rows, signed_ids(rows), person.name, week)
      expect worst_hours(parts)
        == outcomes.map(ids => hours_with(rows, ids, person.name, week)).max()

      // What the page lists as the worst case could all be signed together.
      counted = parts.filter(part => part.weight is not :left_out)
      expect outcomes.any(ids => counted.all(part => ids.has(part.proposal_id)))
    }
  }
}

test "a proposal is open just if it could still be signed" (sketches: List<Sketch>) {
  rows = rows_from(sketches)
  (pipeline, outcomes) = (Pipeline(rows), every_outcome(rows))
  for (id, proposal) in rows {
    could_be_signed = proposal.status is :open and outcomes.any(ids => ids.has(id))
    expect (pipeline.standing(id) == :open) == could_be_signed
  }
}
