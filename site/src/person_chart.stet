// One person's bars, and under them the hours of each project and proposal that they're made of.
import fields
import extra/data_table
import ../../src/workload { Breakdown, Engagement, Share }
import ./load_bar { Legend, LoadBar, in_words, scale_of }
import ./table_parts { all_rows, week_columns }

// The first row has the bars, and no id.
data WorkRow { id: Text = "", title: Text }

WorkRow is fields.Fields

pub view PersonChart(breakdown: Breakdown) {
  live rows = [WorkRow { title: "Hours each week" }]
    + breakdown.engagements.map(it => WorkRow { id: it.id, title: it.title })
  live columns = [data_table.column("title", "Work", sortable: false)]
    + week_columns(breakdown.span.first, breakdown.span.weeks)
  live scale = scale_of([copy breakdown.load])
  var query = all_rows
  live table = data_table.table(@rows, row => row.id, @columns, @query, on.query: @query = value)

  <div class="row chart-tools"><Legend/></div>
  <data_table.Table table={@table} label="Workload" cards={false} class="chart tall pin-first">
    view cell(row, field) {
      if breakdown.engagements.first_where(it => it.id == row.id) is some(engagement) {
        if field == "title" {
          <EngagementName engagement={engagement} is_link={breakdown.may_open}/>
        } else if engagement.shares.first_where(it => it.week == field.to_int()) is some(share) {
          <ShareChip share={share}/>
        }
      } else if breakdown.load.weeks.first_where(it => it.week == field.to_int()) is some(load) {
        <span role="img" tabindex="0" aria-label={in_words(load)} data-tip={in_words(load)}>
          <LoadBar load={load} scale={@scale}/>
        </span>
      } else {
        <span class="titled">{row.title}<small>"Certain – at worst"</small></span>
      }
    }
  </data_table.Table>
  if breakdown.engagements.is_empty() {
    <p class="muted">"Nothing is reserved in these weeks."</p>
  } else if breakdown.engagements.any(it => it.shares.any(share => share.weight is :left_out)) {
    <p class="muted">
      "Hours that are struck out aren't added to that week's worst case, since they can't be signed along with the rest."
    </p>
  }
}

view EngagementName(engagement: Engagement, is_link: Bool) {
  status = if engagement.shares.any(share => share.weight is :certain) {
    "Signed"
  } else {
    "Not signed"
  }

  <span class="titled">
    if is_link {
      <a href="/proposals/{engagement.id}">{engagement.title}</a>
    } else {
      <span>{engagement.title}</span>
    }
    <small>"{engagement.client} · {status}"</small>
  </span>
}

view ShareChip(share: Share) {
  if share.weight is :left_out {
    <del class="share">"{share.hours}"</del>
  } else {
    <span class="share {share.weight.name}">"{share.hours}"</span>
  }
}
