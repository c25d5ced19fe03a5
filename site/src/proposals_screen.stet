// The list of every proposal, for leads and directors.
import fields
import icons { Icon }
import time
import extra/data_table { DataTable, Query }
import ../../share/weeks { monday_of }
import ../../src/pipeline { Standing }
import ../../src/proposals { Summary }
import ./layout { Shell }
import ./proposal_forms { NewProposalDialog }
import ./standing_badge { StandingBadge }
import ./week_parts { date_range }

data ProposalRow {
  id: Text,
  title: Text,
  client: Text,
  lead: Text,
  standing: Standing,
  link: Text,
  first: time.Date?,
  dates: Text,
  total_hours: Int,
}

ProposalRow is fields.Fields

fn ProposalRow.new(summary: Summary) -> ProposalRow {
  Summary { id, title, client, lead, standing, link, weeks, total_hours } = summary
  dates = if weeks is some((first, last)) { date_range(first, last) } else { "" }
  ProposalRow {
    id,
    title,
    client,
    lead,
    standing,
    link,
    first: weeks.map(((first, _)) => monday_of(first)),
    dates,
    total_hours,
  }
}

// The search, the filters and the order are in the address, so Back returns to the same rows.
view ProposalsScreen(
  edit search: Text = "",
  edit filter: Text = "",
  edit sort: Text = "",
  edit page: Int = 1,
  edit page_size: Int = 25,
) at "/proposals" in Shell {
  live all = await Server.proposals.list()
  live query = Query {
    search: @search,
    filter: @filter,
    sort: @sort,
    page: @page,
    page_size: @page_size,
  }

  live columns = [
    data_table.column("title", "Proposal", also_shows: ["link"]),
    data_table.column("client", "Client", filter: true),
    data_table.column("standing", "Status", filter: true),
    data_table.column("lead", "Lead", filter: true),
    data_table.column("first", "Dates", searchable: false),
    data_table.column("total_hours", "Hours"),
  ]
  live table = data_table.table(
    @all.map(it => ProposalRow(it)),
    row => row.id,
    @columns,
    @query,
    on.query: (@search, @filter, @sort, @page, @page_size) = value.parts(),
  )
  var is_adding = false

  <title>"Proposals"</title>
  <header>
    <hgroup><h1>"Proposals"</h1><p>"What's been pitched, and how it turned out."</p></hgroup>
    <button class="primary" on.click={@is_adding = true}>
      <Icon name={icons.plus}/>"New proposal"
    </button>
  </header>
  <DataTable table={@table} label="Proposals" empty="Nothing has been pitched yet.">
    view cell(row, field) {
      match field {
        "title" => <span class="titled">
          <a class="row-link" href="/proposals/{row.id}">{row.title}</a>
          if not row.link.is_empty() { <small>{row.link}</small> }
        </span>
        "standing" => <StandingBadge standing={row.standing}/>
        "first" => "{row.dates}"
        else => "{@table.cell_text(row, field)}"
      }
    }
  </DataTable>
  if @is_adding { <NewProposalDialog on.close={@is_adding = false}/> }
}
