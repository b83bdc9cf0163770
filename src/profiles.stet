// Who an account stands for: a school or an author.
import calls { Edit }
import server/backend { User }
import ./access
import ./state { Profile, State, UserName }
import ./tour { Place }

pub type Kind = state.Kind

pub data Details { kind: Kind = :school, name: UserName, town: Place }

fn saved_details(db: State, user: User) -> Details? {
  Profile { kind, name, town } = try access.own_profile(db, user)
  Details { kind, name, town }
}

export query mine(user: User, db: State) -> Details? { saved_details(db, user) }

export mutation save(user: User, edit db: State, change: Edit<Details?>) -> Details? {
  details = change.over(saved_details(db, user)) else fail calls.invalid("Fill in your profile.")
  Details { kind, name, town } = details
  db.profiles.put(user.id, Profile { kind, name, town })
  details
}
