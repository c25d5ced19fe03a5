// A row of bars for each person, with a column for each week.
import fields
import extra/data_table
import ../../src/workload { PersonLoad }
import ./layout { Who }
import ./load_bar { Legend, LoadBar, excess, in_words, scale_of }
import ./table_parts { all_rows, week_columns }

data ChartRow { id: Text, name: Text, job: Text, weeks_over: Int }

ChartRow is fields.Fields

fn ChartRow.new(person: PersonLoad) -> ChartRow {
  PersonLoad { id, name, job, weeks } = person
  ChartRow { id, name, job, weeks_over: weeks.count(week => excess(week) > 0) }
}

// `on.pick` is given the person's id and the week of the bar that was pressed.
pub view TeamChart(
  people: [PersonLoad],
  first: Int,
  weeks: Int,
  has_search: Bool = false,
  on.pick: (Text, Int),
) {
  var query = all_rows
  live scale = scale_of(people)
  live columns = [data_table.column("name", "Person", also_shows: ["job"])]
    + week_columns(first, weeks)
    + [data_table.column("weeks_over", "Weeks over", searchable: false)]
  live table = data_table.table(
    people.map(person => ChartRow(person)),
    row => row.id,
    @columns,
    @query,
    default_sort: "name",
    on.query: @query = value,
  )

  <div class="row chart-tools">
    if has_search {
      <data_table.Search table={@table} label="Find a name or job"/>
    }
    <Legend/>
  </div>
  <data_table.Table
    table={@table}
    label="Workload"
    cards={false}
    class="chart pin-first"
    empty="Nobody has any hours in these weeks."
  >
    view cell(row, field) {
      match field {
        "name" => <Who id={row.id} name={row.name} job={row.job}/>
        "weeks_over" => if row.weeks_over > 0 {
          <span class="badge danger">"{row.weeks_over}"</span>
        } else {
          <span class="muted">"0"</span>
        }
        else => {
          person = people.first_where(it => it.id == row.id) else return
          load = person.weeks.first_where(it => it.week == field.to_int()) else return
          <button
            class="plain"
            aria-label="{row.name}. {in_words(load)}"
            data-tip={in_words(load)}
            on.click={on.pick((row.id, load.week))}
          >
            <LoadBar load={load} scale={@scale}/>
          </button>
        }
      }
    }
  </data_table.Table>
}
