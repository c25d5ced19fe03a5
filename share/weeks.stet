// Plans are made in whole weeks, which start on Monday. A week is known by its number, counted from
// the first Monday of 1970.
import time

// How far ahead anything may start, and how long it may last.
pub const horizon = 104

// A chart shows a quarter of a year.
pub const chart_weeks = 13

pub type Week = Int where 0 <= it <= 9_999, "Choose a week."
pub type Length = Int where 1 <= it <= horizon, "Enter a number of weeks, from 1 to 104."

pub data Span { first: Week, weeks: Length }

pub fn Span.last(self) -> Int { @first + @weeks - 1 }

pub fn Span.covers(self, week: Int) -> Bool {
  claim result == (0 <= week - @first < @weeks)

  @first <= week <= @last()
}

// The weeks that are in both, if any are.
pub fn Span.shared_with(self, other: Span) -> Span? {
  claim every week: Int {
    (result is some(shared) and shared.covers(week)) == (@covers(week) and other.covers(week))
  }

  first = max(@first, other.first)
  Span { first, weeks: try Length.of(min(@last(), other.last()) - first + 1) }
}

// January 1, 1970 was a Thursday, so the first Monday was four days later.
const first_monday = 4

// Everyone shares one plan, so the week turns at midnight UTC wherever they are.
pub fn week_at(now: Moment) -> Week {
  (Int(time.date(now).day_number()) - first_monday).floor_div(7)
}

pub fn monday_of(week: Int) -> time.Date { time.Date.from_day_number(first_monday + week * 7) }

pub fn friday_of(week: Int) -> time.Date { time.Date.from_day_number(first_monday + week * 7 + 4) }

test "a week runs from Monday to the end of Sunday" {
  monday = time.parse("2027-03-01T00:00:00Z") else never
  week = week_at(monday)
  expect "{monday_of(week)} {friday_of(week)}" == "2027-03-01 2027-03-05"
  expect week_at(monday - 1s) == week - 1 and week_at(monday + 168h - 1s) == week
}

test "a span covers its first and last weeks, and no others" {
  expect [9, 10, 12, 13].map(week => Span { first: 10, weeks: 3 }.covers(week))
    == [false, true, true, false]
}
