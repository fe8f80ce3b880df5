// Who may see and do what. Everyone who has an account is on the team, and an export that's only
// for leads takes `Staff`. Every other test of who the user is belongs here.
import server/backend { User }
import ./roles

pub fn is_lead(user: User) -> Bool { roles.is_lead(user.role) }
