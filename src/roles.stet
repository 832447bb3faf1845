// Each account has one role, which is saved as its rank (`user.role`). An export that takes `Staff`
// in place of `User` refuses anyone whose rank is below the staff's.
import calls

pub type Role = guest | staff | manager

// The gap is for roles that are added later, since a saved rank can't change its meaning.
pub table Role.rank(self) -> Int {
  :guest   => 0
  :staff   => 1
  :manager => 5
}

pub fn with_rank(rank: Int) -> Role {
  claim (result is :guest) == (rank < Role.staff.rank())
  claim (result is :manager) == (rank >= Role.manager.rank())

  Role.all.filter(role => role.rank() <= rank).max_by(role => role.rank()) else :guest
}

pub fn check_at_least(rank: Int, least: Role) {
  if rank < least.rank() { fail calls.forbidden("You aren't allowed to do that.") }
}
