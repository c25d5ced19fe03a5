// How weeks are written and chosen.
import icons { Icon }
import locale
import ../../share/weeks { Span, Week, friday_of, horizon, monday_of }

pub fn short_date(week: Int) -> Text { locale.date(monday_of(week), :month_and_day) }

pub fn full_date(week: Int) -> Text { locale.date(monday_of(week)) }

// From the first week's Monday to the last one's Friday.
pub fn date_range(first: Int, last: Int) -> Text {
  is_one_year = monday_of(first).year == friday_of(last).year
  start = if is_one_year { short_date(first) } else { full_date(first) }
  "{start} – {locale.date(friday_of(last))}"
}

pub fn span_dates(span: Span) -> Text { date_range(span.first, span.last()) }

// The weeks in which something may start. What has already begun may also keep its `saved` week.
pub view WeekOptions(this_week: Int, saved: Int? = none) {
  if saved is some(week) and week < this_week { <option value={week}>{full_date(week)}</option> }
  for week in this_week..=this_week + horizon { <option value={week}>{full_date(week)}</option> }
}

// Moves a chart through time. `from` is its first week, or none to follow the calendar.
pub view WeekPager(edit from: Week?, this_week: Week) {
  fn move(by: Int) {
    week = (@from else this_week) + by
    @from = if week == this_week { none } else { Week.of(week) }
  }

  <div class="row pager">
    <button class="icon" aria-label="Four weeks earlier" on.click={move(-4)}>
      <Icon name={icons.chevron_left}/>
    </button>
    <button disabled={@from is none} on.click={@from = none}>"This week"</button>
    <button class="icon" aria-label="Four weeks later" on.click={move(4)}>
      <Icon name={icons.chevron_right}/>
    </button>
  </div>
}
