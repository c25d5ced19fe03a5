// A proposal, as it's saved. A signed one is also called a project.
import ../share/weeks { Span, Week }

pub type Title = Text
  where not it.is_blank() and it.char_count() <= 100, "Enter a title of up to 100 characters."

pub type Client = Text
  where not it.is_blank() and it.char_count() <= 100, "Enter a client of up to 100 characters."

pub type Notes = Text where it.char_count() <= 4_000, "Keep the notes to 4,000 characters."

// What's being pitched, and to whom. It's saved apart from the rest, in a private table.
pub data Brief { title: Title, client: Client, notes: Notes = "" }

pub type Hours = Int where 1 <= it <= 168, "Enter a whole number of hours, from 1 to 168."

// So many hours of one person, in each week of a span.
pub data Reservation { person_id: Text, span: Span, hours: Hours }

pub fn Reservation.hours_in(self, week: Int) -> Int {
  if @span.covers(week) { @hours } else { 0 }
}

// Every change adds up the signed reservations, so one proposal mustn't bring in too many.
pub const max_reservations = 200

// Nor may one lead fill the server. Only a director's decisions make room for more than this.
pub const max_open_per_lead = 200

// What a director has recorded, and who did so when. Reopening a deal is a decision too.
pub type Status = open | signed | lost
pub data Decision { director_id: Text, at: Moment }

pub data Proposal {
  lead_id: Text,

  // Proposals that share this id are alternatives, of which at most one is signed.
  choice: Text,
  follows: Text? = none,  // the id of the phase before it, which its alternatives follow too
  status: Status = :open,
  decision: Decision? = none,  // the latest
  reservations: Map<Text, Reservation> = Map(),
}

pub fn Proposal.first_week(self) -> Week? { @reservations.map((_, it) => it.span.first).min() }

pub fn Proposal.last_week(self) -> Int? { @reservations.map((_, it) => it.span.last()).max() }

pub fn Proposal.total_hours(self) -> Int {
  @reservations.values().sum(it => it.hours * it.span.weeks)
}

pub fn Proposal.reserves(self, person_id: Str) -> Bool {
  @reservations.any((_, it) => it.person_id == person_id)
}
