// Who can be chosen for a reservation, as cover or as a proposal's lead. A form's list and the
// change that it sends both ask here. What the user who is choosing may do is in access.stet.
import calls { CallError }
import server/members { Member, Members }
import ../share/weeks { Span }
import ./account
import ./person { Person }
import ./proposal { Reservation }
import ./roles

// Why someone can't be given some hours.
pub table Exclusion | words: Str {
  same_person       | "already has these hours"
  disabled          | "has been disabled"
  no_hours          | "has no hours in those weeks"
}

pub fn Exclusion.refusal(self, person: Person) -> CallError {
  calls.invalid("{person.profile.name} {@words}. Choose someone else.")
}

// Like the next, this is none if they can be chosen.
pub fn exclusion_from_reserving(accounts: Members, id: Str) -> Exclusion? {
  if account.is_disabled(accounts, id) { :disabled } else { none }
}

// `source` is the reservation whose hours they would take in `span`.
pub fn exclusion_from_cover(
  accounts: Members,
  source: Reservation,
  id: Str,
  person: Person,
  span: Span,
) -> Exclusion? {
  if id == source.person_id { return :same_person }
  if exclusion_from_reserving(accounts, id) is some(exclusion) { return exclusion }
  if every week in span.first..=span.last() { person.hours_in(week) == 0 } { return :no_hours }
  none
}

// They needn't have accepted their invitation yet.
pub fn can_lead(member: Member) -> Bool { roles.is_planner(member.role) and not member.disabled }
