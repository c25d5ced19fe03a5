// The list of who could take some hours, from which one is chosen.
import calls
import extra/data_table
import ../../src/substitutes { Mark, Need, Substitute }
import ./table_parts { all_rows }

// The name is kept so that the choice can still be shown once they're no longer listed.
pub data Chosen { id: Text, name: Text }

pub view SubstituteList(label: Str, need: Need, edit chosen: Chosen?) {
  live fresh = Server.substitutes.list(need)
  live latest = calls.keep_previous(@fresh)

  <div class="substitutes" aria-busy={@latest.is_stale and @fresh.failure is none}>
    if @fresh.failure is some(refusal) {
      <p class="alert warning" role="status">{refusal.message}</p>
    } else if @latest.value is some(listed) {
      <SubstituteTable
        label={label}
        listed={listed}
        is_stale={@latest.is_stale}
        chosen={edit @chosen}
      />
    }
    if @chosen is some(person) {
      <p class="chosen" role="status">
        "{person.name} is chosen"
        if @fresh?.all(it => it.id != person.id) == true {
          ", but can't take hours in these weeks."
        } else {
          "."
        }
      </p>
    }
  </div>
}

// A stale list is for the hours or weeks that were typed earlier, so its marks may be wrong.
view SubstituteTable(label: Str, listed: List<Substitute>, is_stale: Bool, edit chosen: Chosen?) {
  live columns = [
    data_table.column("name", "Person", sortable: false),
    data_table.column("spare_for_certain", "Spare for certain", sortable: false),
    data_table.column("spare_at_worst", "Spare at worst", sortable: false),
    data_table.column("mark", "Room", sortable: false),
  ]
  var query = all_rows
  live table = data_table.table(listed, it => it.id, @columns, @query, on.query: @query = value)

  <data_table.Table
    table={@table}
    label={label}
    cards={false}
    empty="Nobody else has any hours in these weeks."
  >
    view cell(row, field) {
      match field {
        "name" => <label>
          <input
            type="radio"
            name="cover-{@table.id}"
            aria-label="{label}: {row.name}"
            checked={@chosen?.id == row.id}
            on.change={@chosen = Chosen { id: row.id, name: row.name }}
          />
          <span class="titled">{row.name}<small>{row.job}</small></span>
        </label>
        "mark" => if is_stale {
          <span class="badge">"Checking…"</span>
        } else {
          <MarkBadge mark={row.mark}/>
        }
        else => "{@table.cell_text(row, field)}"
      }
    }
  </data_table.Table>
}

view MarkBadge(mark: Mark) {
  match mark {
    :free => <span class="badge success">"Free"</span>
    :at_risk => <span class="badge warning">"At risk"</span>
    :no_room => <span class="badge danger">"No room"</span>
  }
}
