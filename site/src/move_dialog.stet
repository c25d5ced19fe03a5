// The dialog that moves a proposal's dates, and its later phases along with it.
import calls
import extra/data_table
import widgets/dialog
import ../../share/weeks { Week, horizon }
import ../../src/moves { PastHours, Phase, Stamp }
import ../../src/reservations { Staffing }
import ./layout { FormButtons }
import ./table_parts { all_rows }
import ./week_parts { WeekOptions, full_date }

pub view MoveDialog(staffing: Staffing, on.close) {
  live later = Server.moves.later_phases(staffing.proposal_id)
  live begun = Server.moves.past_hours(staffing.proposal_id)
  var chosen: Week? = none
  var moves_phases = true
  var moves_past = false
  live start = staffing.lines.first()?.reservation.span.first else 0
  live next_week = (@start + 1).clamp(staffing.this_week, staffing.this_week + horizon)
  live wanted: Week = @chosen else @next_week
  live stamps: List<Stamp>? = if @moves_phases { some(@later?.stamps else []) } else { none }
  live past = (@begun else []).filter(it => @moves_phases or it.id == staffing.proposal_id)
  live past_totals = Map.of(@past, it => (it.id, it.hours))

  // The move rests on these three. If someone else changes any of them, one press is stopped.
  live shown_lines = calls.deciding_on(staffing.lines)
  live shown_phases = calls.deciding_on(@stamps)
  live shown_past_hours = calls.deciding_on(@past_totals)

  // A tick that was for the proposal's own past hours doesn't stand for those of its phases.
  fn choose_phases(are_moved: Bool) {
    @moves_phases = are_moved
    if @past.any(it => it.id != staffing.proposal_id) { @moves_past = false }
  }

  fn move() {
    // The suggestion follows the proposal, but a week that's been sent has to outlast a refusal.
    @chosen = @wanted
    await Server.moves.move_dates(
      staffing.proposal_id, @wanted, @shown_lines.seen, @shown_phases.seen, @shown_past_hours.seen,
      @moves_past,
    )
    await on.close()
  }

  <dialog.Dialog aria-label="Move the dates" on.close={on.close()}>
    <h2>"Move the dates"</h2>
    <form on.submit={await move()}>
      <label>
        "Start in the week of"
        <select value={@wanted} on.change={@chosen = value}>
          <WeekOptions this_week={staffing.this_week} saved={@chosen}/>
        </select>
      </label>
      <p class="muted">"Every reservation moves by the same number of weeks."</p>
      if @later.failure is some(refusal) {
        <p class="alert warning" role="status">{refusal.message}</p>
      }
      if @later is some(phases) {
        if not phases.moving.is_empty() {
          <label>
            <input type="checkbox" checked={@moves_phases} on.change={choose_phases(checked)}/>
            "Move its later phases too"
          </label>
          if @moves_phases {
            <MovingPhases phases={phases.moving} weeks={@wanted - @start}/>
          }
        }
        for phase in phases.staying {
          <p>
            "{phase.title} stays where it is, since only {phase.lead} or a director can move it."
          </p>
        }
      }
      if not @past.is_empty() {
        <PastWarning past={@past}/>
        <label><input type="checkbox" checked={edit @moves_past}/> "Move those hours too"</label>
      }
      <FormButtons label="Move" on.close={on.close()}/>
    </form>
  </dialog.Dialog>
}

view PastWarning(past: [PastHours]) {
  <div class="alert warning past-hours" role="status">
    <div>
      <p>
        "These signed hours may already have been worked. Once moved, they can't be moved back."
      </p>
      <ul>
        for it in past {
          <li>"{it.title}: {it.hours.with_commas()} h in past weeks"</li>
        }
      </ul>
    </div>
  </div>
}

view MovingPhases(phases: List<Phase>, weeks: Int) {
  live columns = [
    data_table.column("title", "Phase", sortable: false),
    data_table.column("start", "Starts now", sortable: false),
    data_table.column("new_start", "Would start", sortable: false, numeric: true, has_data: false),
  ]
  var query = all_rows
  live table = data_table.table(phases, it => it.id, @columns, @query, on.query: @query = value)

  <data_table.Table
    table={@table}
    label="Later phases that move"
    cards={false}
    class="moving-phases"
  >
    view cell(phase, field) {
      match field {
        "start" => "{full_date(phase.start)}"
        "new_start" => "{full_date(phase.start + weeks)}"
        else => "{phase.title}"
      }
    }
  </data_table.Table>
  if @table.page_count > 1 { <data_table.Footer table={@table}/> }
}
