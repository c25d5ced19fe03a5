// The dialog that finds cover for a reservation, and passes its hours on.
import calls
import widgets/dialog
import ../../share/weeks { Length, Span, Week }
import ../../src/cover
import ../../src/proposal { Hours, Reservation }
import ../../src/reservations { Line, Staffing }
import ../../src/substitutes { Need }
import ./layout { Field, FormButtons }
import ./substitute_list { Chosen, SubstituteList }
import ./week_parts { full_date, span_dates }

// The reservation as it was when the dialog opened, and the weeks that its form starts with.
pub data CoverStart { line: Line, first: Int, last: Int }

// All of its weeks that haven't passed, or none if it can't be given cover.
pub fn whole_of(staffing: Staffing, line: Line) -> CoverStart? {
  span = line.reservation.span
  if not staffing.may_change or span.last() < staffing.this_week { return none }
  CoverStart { line, first: max(span.first, staffing.this_week), last: span.last() }
}

// The person's reservation that's soonest in one of the weeks that they're `over`, this week or
// later, from its first such week to its last.
pub fn clashes_of(staffing: Staffing, person_id: Str, over: [Int]) -> CoverStart? {
  if not staffing.may_change { return none }
  own = staffing.lines.filter(line => line.reservation.person_id == person_id)
  clashing = own.filter_map(line => {
    weeks = over.filter(week => week >= staffing.this_week and line.reservation.span.covers(week))
    CoverStart { line, first: try weeks.min(), last: try weeks.max() }
  })

  clashing.min_by(it => it.first)
}

// This stays open whatever becomes of the reservation, so that a refusal loses nothing.
pub view CoverDialog(staffing: Staffing, start: CoverStart, on.close) {
  live line = staffing.lines.first_where(it => it.id == start.line.id) else start.line
  live decision = calls.deciding_on(@line)
  var first = start.first
  var last = start.last
  var hours: Hours? = start.line.reservation.hours
  var chosen: Chosen? = none
  live need = need_for(staffing.proposal_id, @line.id, @first, @last, @hours)

  fn save(weekly: Hours) {
    weeks = @need?.span else fail calls.invalid("Choose weeks that the reservation covers.")
    person = @chosen else fail calls.invalid("Choose someone to take the hours.")
    passed = Reservation { person_id: person.id, span: weeks, hours: weekly }
    await Server.cover.pass(staffing.proposal_id, @decision.seen, passed)
    await on.close()
  }

  Reservation { person_id, span, hours: reserved } = @line.reservation
  name = staffing.team.first_where(it => it.id == person_id)?.profile.name else ""

  <dialog.Dialog aria-label="Cover" class="roomy" on.close={on.close()}>
    <hgroup>
      <h2>"Find cover for {name}"</h2>
      <p>"{reserved} h a week, {span_dates(span)}"</p>
    </hgroup>
    // allow(unchecked-edit): the hours only start as the saved ones, and the Seen checks those.
    <form key={start.line.id} on.submit={await save(form)}>
      <div class="pair">
        <label>
          "From the week of"
          <select value={edit @first} on.change={@last = max(@first, @last)}>
            <CoverWeeks span={span} this_week={staffing.this_week} picked={@first}/>
          </select>
        </label>
        <label>
          "To the week of"
          <select value={edit @last} on.change={@first = min(@first, @last)}>
            <CoverWeeks span={span} this_week={staffing.this_week} picked={@last}/>
          </select>
        </label>
        <Field label="Hours each week" name="weekly" type="number" value={edit @hours} required/>
      </div>
      if @need is some(wanted) {
        <SubstituteList label="Cover" need={wanted} chosen={edit @chosen}/>
      }
      <p class="muted">
        "Spare hours are for each person's tightest week, once this is signed and before they take these."
      </p>
      <FormButtons label="Pass the hours" on.close={on.close()}/>
    </form>
  </dialog.Dialog>
}

fn need_for(proposal_id: Str, line_id: Str, first: Int, last: Int, hours: Hours?) -> Need? {
  span = Span { first: try Week.of(first), weeks: try Length.of(last - first + 1) }
  Need { proposal_id, line_id, span, hours: try hours }
}

// The reservation's weeks that haven't passed, and the one that's picked even if it has lost that.
view CoverWeeks(span: Span, this_week: Int, picked: Int) {
  for week in min(span.first, picked)..=max(span.last(), picked) {
    if week == picked or (week >= this_week and span.covers(week)) {
      <option value={week}>{full_date(week)}</option>
    }
  }
}
