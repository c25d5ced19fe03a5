// What the tables and charts share.
import extra/data_table
import extra/data_table { Column, Query }
import ./week_parts { short_date }

// A chart, or a list in a form, is read as a whole and not a page at a time. So it starts with the
// largest page that a table takes, which is 1,000 rows.
pub const all_rows = Query { page_size: data_table.max_server_page_size }

// A week's column has the week's number for its field.
pub fn week_columns(first: Int, weeks: Int) -> List<Column> {
  List.filled_by(weeks, offset => {
    week = first + offset
    data_table.column("{week}", short_date(week), cell_class: "week", has_data: false)
  })
}
