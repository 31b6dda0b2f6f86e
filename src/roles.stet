// Each account has one role, which is saved as its rank (`user.role`). An export that takes `Staff`
// in place of `User` refuses anyone whose rank is below a keeper's.
import calls

pub type Role = member | keeper | admin

// The gap is for roles that you add later, since a saved rank can't change its meaning.
pub table Role.rank(self) -> Int {
  :member => 0
  :keeper => 1
  :admin  => 5
}

// The rules go by these ranks, and everyone who joins starts at 0. So they'd all still be proved if
// a newcomer ranked as a keeper.
claim 0 == Role.member.rank() < Role.keeper.rank() < Role.admin.rank()

pub fn with_rank(rank: Int) -> Role {
  Role.all.filter(role => role.rank() <= rank).max_by(role => role.rank()) else :member
}

pub fn check_at_least(rank: Int, least: Role) {
  if rank < least.rank() { fail calls.forbidden("You aren't allowed to do that.") }
}
