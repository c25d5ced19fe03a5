// The hours that are reserved for a proposal.
import calls
import fields
import icons { Icon }
import time
import extra/data_table
import widgets/dialog
import ../../share/weeks { monday_of }
import ../../src/reservations { Line, Staffing }
import ./cover_dialog { CoverStart, whole_of }
import ./layout { Who }
import ./move_dialog { MoveDialog }
import ./reservation_forms { ReservationDialog }
import ./table_parts { all_rows }
import ./week_parts { span_dates }

data StaffingRow { id: Text, name: Text, job: Text, first: time.Date, hours: Int, total: Int }

StaffingRow is fields.Fields

fn StaffingRow.new(staffing: Staffing, line: Line) -> StaffingRow {
  Line { id, reservation } = line
  profile = staffing.team.first_where(it => it.id == reservation.person_id)?.profile
  StaffingRow {
    id,
    name: profile?.name else "",
    job: profile?.job else "",
    first: monday_of(reservation.span.first),
    hours: reservation.hours,
    total: reservation.hours * reservation.span.weeks,
  }
}

type OpenDialog = adding | changing(Text) | moving

pub view StaffingSection(staffing: Staffing, on.cover: CoverStart) {
  live rows = staffing.lines.map(line => StaffingRow(staffing, line))
  live columns = [
    data_table.column("name", "Person"),
    data_table.column("first", "Weeks"),
    data_table.column("hours", "Hours a week"),
    data_table.column("total", "In all"),
    data_table.actions_column("Change", width: 200),
  ]
  var query = all_rows
  live table = data_table.table(@rows, row => row.id, @columns, @query, on.query: @query = value)
  var open: OpenDialog? = none

  <section id="staffing">
    <header>
      <hgroup>
        <h2>"Reserved hours"</h2>
        <p>"{@rows.sum(row => row.total).with_commas()} h in all"</p>
      </hgroup>
      if staffing.may_change {
        if not @rows.is_empty() {
          <button class="ghost" on.click={@open = :moving}>"Move dates"</button>
        }
        <button on.click={@open = :adding}><Icon name={icons.plus}/>"Reserve hours"</button>
      }
    </header>
    <data_table.Table
      table={@table}
      label="Reserved hours"
      empty="Nobody's hours are reserved yet."
    >
      view cell(row, field) {
        line = staffing.lines.first_where(it => it.id == row.id) else return
        match field {
          "name" => <Who id={line.reservation.person_id} name={row.name} job={row.job}/>
          "first" => <Timeline line={line} all={staffing.lines}/>
          "actions" => if staffing.may_change {
            <LineButtons
              proposal_id={staffing.proposal_id}
              line={line}
              name={row.name}
              cover={whole_of(staffing, line)}
              on.cover={on.cover(value)}
              on.edit={@open = :changing(row.id)}
            />
          }
          else => "{@table.cell_text(row, field)}"
        }
      }
    </data_table.Table>
    match @open {
      some(:adding) => <ReservationDialog staffing={staffing} line={none} on.close={@open = none}/>
      some(:changing(id)) => if staffing.lines.first_where(it => it.id == id) is some(line) {
        <ReservationDialog staffing={staffing} line={line} on.close={@open = none}/>
      }
      some(:moving) => <MoveDialog staffing={staffing} on.close={@open = none}/>
      none => {}
    }
  </section>
}

// A reservation's dates, and a bar that shows where they fall among the whole proposal's.
view Timeline(line: Line, all: [Line]) {
  span = line.reservation.span
  first = all.map(it => it.reservation.span.first).min() else span.first
  last = all.map(it => it.reservation.span.last()).max() else span.last()
  percent_before = (span.first - first) * 100 / (last - first + 1)
  percent_after = (last - span.last()) * 100 / (last - first + 1)

  <span class="timeline">
    {span_dates(span)}
    <span class="track">
      <span style.margin-inline="{percent_before}% {percent_after}%"></span>
    </span>
  </span>
}

view LineButtons(
  proposal_id: Text,
  line: Line,
  name: Str,
  cover: CoverStart?,
  on.cover: CoverStart,
  on.edit,
) {
  live decision = calls.deciding_on(line)
  live whose = "{name}'s hours, {span_dates(line.reservation.span)}"

  <span class="line-buttons">
    if cover is some(start) {
      <button class="ghost" aria-label="Find cover for {@whose}" on.click={on.cover(start)}>
        "Find cover"
      </button>
    }
    <button class="ghost icon" aria-label="Change {@whose}" data-tip="Change" on.click={on.edit()}>
      <Icon name={icons.pencil}/>
    </button>
    <button
      class="ghost icon"
      aria-label="Release {@whose}"
      data-tip="Release"
      on.click={
        if await dialog.confirm("Release {@whose}?", accept: "Release", is_destructive: true) {
          await Server.reservations.release(proposal_id, @decision.seen)
        }
      }
    >
      <Icon name={icons.trash}/>
    </button>
  </span>
}
