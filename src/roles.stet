// Each account has one role, which is saved as its rank. The board tells when the building is empty
// and what's been left open, so those who join have to wait for a manager to let them in.

pub type Role = waiting | member | manager

// The gap is for roles that are added later, since a saved rank can't change its meaning.
pub table Role.rank(self) -> Int {
  :waiting => 0
  :member  => 1
  :manager => 5
}

// Stet gives rank 0 to whoever joins, and the claims about access rest on this order.
claim 0 == Role.waiting.rank() and 0 < Role.member.rank() < Role.manager.rank()

pub fn with_rank(rank: Int) -> Role {
  Role.all.filter(role => role.rank() <= rank).max_by(role => role.rank()) else :waiting
}

pub fn is_member(rank: Int) -> Bool { rank >= Role.member.rank() }
pub fn is_manager(rank: Int) -> Bool { rank >= Role.manager.rank() }
