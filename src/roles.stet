// Each account has one role, which is saved as its rank (`user.role`). An export that takes `Staff`
// in place of `User` refuses anyone but a director.

pub type Role = member | lead | director

// The gap is for roles that are added later, since a saved rank can't change its meaning.
pub table Role.rank(self) -> Int {
  :member   => 0
  :lead     => 1
  :director => 5
}

pub fn with_rank(rank: Int) -> Role {
  if is_director(rank) { :director } else if is_planner(rank) { :lead } else { :member }
}

// Planners are leads and directors, who see the whole agency's plan.
pub fn is_planner(rank: Int) -> Bool {
  // The rules and the code both call this and the next, so only their claims would notice a slip.
  claim every role: Role {
    if rank == role.rank() { result == (role is :lead | :director) }
  }

  rank >= Role.lead.rank()
}

pub fn is_director(rank: Int) -> Bool {
  claim every role: Role {
    if rank == role.rank() { result == (role is :director) }
  }

  rank >= Role.director.rank()
}
