// Someone whose hours can be reserved, as they're saved.
import ../share/weeks { Span, Week }

// A form shows the message that follows each `where`.
pub type Name = Text
  where not it.is_blank() and it.char_count() <= 100, "Enter a name of up to 100 characters."

pub type Job = Text where it.char_count() <= 60, "Keep the job to 60 characters."
pub type WeeklyHours = Int where 0 <= it <= 168, "Enter a whole number of hours, from 0 to 168."

pub data Profile { name: Name, job: Job = "" }

// Each change has a date, so that going part-time doesn't conflict with work that's already done.
pub data Contract { starting_hours: WeeklyHours = 0, changes: List<HoursChange> = [] }
pub data HoursChange { from: Week, hours: WeeklyHours }

// A holiday, or some short weeks. `hours` is the most that the person works in each.
pub data TimeOff { span: Span, hours: WeeklyHours }

pub data Person { profile: Profile, contract: Contract = Contract {}, time_off: List<TimeOff> = [] }

// Whether the changes go by date, with no two in one week. Every saved contract's do (state.stet).
pub fn Contract.is_in_order(self) -> Bool {
  claim result == every later in 0..@changes.size {
    every earlier in 0..later { @changes[earlier].from < @changes[later].from }
  }

  every at in 1..@changes.size { @changes[at - 1].from < @changes[at].from }
}

pub fn Contract.hours_in(self, week: Int) -> WeeklyHours {
  // The starting hours hold until the first change, and then those of the latest that has begun.
  claim if every change in @changes { week < change.from } { result == @starting_hours }
  claim every change in @changes {
    is_replaced = any other in @changes { change.from < other.from <= week }
    if @is_in_order() and change.from <= week and not is_replaced { result == change.hours }
  }

  @changes.last_where(change => change.from <= week)?.hours else @starting_hours
}

// This replaces any changes that were planned for that week or later.
pub fn Contract.change(edit self, from: Week, hours: WeeklyHours) {
  claim if (old self).is_in_order() { @is_in_order() }
  claim every week: Int {
    @hours_in(week) == (if week < from { (old self).hours_in(week) } else { hours })
  }

  @changes.retain(change => change.from < from)
  if @hours_in(from) != hours { @changes.push(HoursChange { from, hours }) }
}

// The person's weekly hours, which signed work has to fit in.
pub fn Person.hours_in(self, week: Int) -> WeeklyHours {
  claim result <= @contract.hours_in(week)
  claim every off in @time_off {
    if off.span.covers(week) { result <= off.hours }
  }

  claim result == @contract.hours_in(week)
    or any off in @time_off { off.span.covers(week) and result == off.hours }

  var hours = @contract.hours_in(week)
  for off in @time_off {
    if off.span.covers(week) { hours = min(hours, off.hours) }
  }

  hours
}

test "a change holds from its week on, and replaces later ones" {
  var contract = Contract { starting_hours: 40 }
  contract.change(10, 32)
  contract.change(20, 8)
  expect [9, 10, 19, 20].map(week => contract.hours_in(week)) == [40, 32, 32, 8]
  contract.change(15, 24)
  expect [14, 15, 20].map(week => contract.hours_in(week)) == [32, 24, 24]
  contract.change(10, 40)
  expect contract.changes.is_empty()
}

test "time off only ever lowers someone's hours" {
  person = Person {
    profile: Profile { name: "Mia" },
    contract: Contract { starting_hours: 32 },
    time_off: [
      TimeOff { span: Span { first: 2, weeks: 1 }, hours: 0 },
      TimeOff { span: Span { first: 1, weeks: 3 }, hours: 16 },
      TimeOff { span: Span { first: 4, weeks: 1 }, hours: 40 },
    ],
  }

  expect [0, 1, 2, 3, 4].map(week => person.hours_in(week)) == [32, 16, 0, 16, 32]
}
