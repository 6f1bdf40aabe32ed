// Each account has one role, which is saved as its rank (`user.role`). A role may do all that the
// lower ones may.

pub type Role = reader | translator | editor | admin

// The gap is for later roles, since a saved rank can't change its meaning.
pub table Role.rank(self) -> Int {
  :reader     => 0
  :translator => 1
  :editor     => 2
  :admin      => 5
}

pub fn with_rank(rank: Int) -> Role {
  Role.all.filter(role => role.rank() <= rank).max_by(role => role.rank()) else :reader
}
