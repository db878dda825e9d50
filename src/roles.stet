// Each account has one role, which is saved as its rank (`user.role`). An export that takes `Staff`
// in place of `User` refuses anyone but an admin.

pub type Role = contestant | host | admin

// The gap leaves room for other roles, since a saved rank can't change its meaning.
pub table Role.rank(self) -> Int {
  :contestant => 0
  :host       => 1
  :admin      => 5
}

pub fn with_rank(rank: Int) -> Role {
  Role.all.filter(role => role.rank() <= rank).max_by(role => role.rank()) else :contestant
}
