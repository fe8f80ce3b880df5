// Each account has one role, which is saved as its rank (`user.role`). An export that takes `Staff`
// in place of `User` is only for leads.

pub type Role = worker | lead

// The gap is for roles that are added later, since a saved rank can't change its meaning.
pub table Role.rank(self) -> Int {
  :worker => 0
  :lead   => 5
}

pub fn is_lead(rank: Int) -> Bool { rank >= Role.lead.rank() }

// The rules and the mutations both ask `is_lead`, so only this would notice a mistake in it.
claim every role: Role { is_lead(role.rank()) == (role == :lead) }

pub fn with_rank(rank: Int) -> Role {
  if is_lead(rank) { :lead } else { :worker }
}
