// Which weeks can be planned, and how a refusal names one.
import calls
import zone
import ../share/weeks { horizon, monday_of }

pub fn check_has_not_passed(week: Int, this_week: Int) {
  if week < this_week {
    fail calls.invalid("That week has passed. Choose this week or a later one.")
  }
}

pub fn check_can_start(week: Int, this_week: Int) {
  check_has_not_passed(week, this_week)
  if week > this_week + horizon {
    fail calls.invalid("Everything has to start in the next two years.")
  }
}

pub fn describe(week: Int) -> Text {
  "the week of {zone.format("%b %-d, %Y", monday_of(week).start_of_day())}"
}

expect describe(0) == "the week of Jan 5, 1970"
