// Who may see and do what. An export that takes `Staff` is only for keepers, and every other test
// of who the user is goes here.
import server/backend { User }
import ./roles { Role }

pub fn is_keeper(user: User) -> Bool { user.role >= Role.keeper.rank() }
pub fn is_admin(user: User) -> Bool { user.role >= Role.admin.rank() }
