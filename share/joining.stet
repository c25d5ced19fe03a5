// Whether people can create their own accounts. An agency's plans aren't public, so a director
// invites each of them.
pub const anyone_may_join = false
