// Who may see and do what. Queries and mutations get their rows from these functions, and don't
// test the user themselves.
import server/backend { User }
import ./state { Profile, State }

// This is none until the user has said whether they're an author or a librarian.
pub fn own_profile(db: State, user: User) -> Profile? { db.profiles.get(user.id) }
