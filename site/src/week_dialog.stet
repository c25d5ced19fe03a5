// Explains one person's week: what's signed, what the worst case adds, and what it leaves out.
import widgets/dialog
import ../../share/weeks { Week, chart_weeks }
import ../../src/forecast { Weight }
import ../../src/what_if { WhatIf }
import ../../src/workload { Breakdown, WeekLoad }
import ./week_parts { full_date }

pub view WeekDialog(person_id: Text, week: Int, what_if: WhatIf, on.close) {
  // The very last charts run past the last Week, so one of those is asked for by its end.
  live from = if Week.of(week) is none { week - chart_weeks + 1 } else { week }
  live found = Server.workload.of(person_id, @from, what_if)

  <dialog.Dialog aria-label="One week" on.close={on.close()}>
    if @found is some(breakdown)
        and breakdown.load.weeks.first_where(it => it.week == week) is some(load) {
      <hgroup>
        <h2>{breakdown.load.name}</h2>
        <p>
          "Week of {full_date(week)}" if what_if != WhatIf {} { ", as supposed" }
        </p>
      </hgroup>
      <p class="alert" class.danger={load.worst > load.available}>{sum_up_week(load)}</p>
      for weight in Weight.all {
        <Shares breakdown={breakdown} week={week} weight={weight}/>
      }
    }
    <footer><button on.click={on.close()} autofocus>"Close"</button></footer>
  </dialog.Dialog>
}

fn sum_up_week(load: WeekLoad) -> Text {
  spare = load.available - load.worst
  ending = if spare < 0 {
    "That's {-spare} h over their {load.available}."
  } else {
    "That leaves {spare} h of their {load.available}."
  }

  "{load.certain} h certain, and {load.worst} h at worst. {ending}"
}

table heading(weight: Weight) -> Str {
  :certain       => "Signed"
  :in_worst_case => "Added in the worst case"
  :left_out      => "Not added, since it can't be signed along with those"
}

view Shares(breakdown: Breakdown, week: Int, weight: Weight) {
  live shown = breakdown.engagements.filter_map(engagement => {
    share = try engagement.shares.first_where(it => it.week == week and it.weight == weight)
    (engagement, share.hours)
  })

  if @shown.is_empty() { return }
  <div class="shares {weight.name}">
    <h3>{heading(weight)}</h3>
    <ul class="list">
      for (engagement, hours) in @shown key engagement.id {
        <li>
          <div>
            <a href="/proposals/{engagement.id}">{engagement.title}</a>
            <small>{engagement.client}</small>
          </div>
          <b>"{hours} h"</b>
        </li>
      }
    </ul>
  </div>
}
