// Who an account stands for, a school or an author, and how to reach them.
import calls { Edit }
import server/backend { Tx, User }
import server/private_rows { Private }
import ./access
import ./announcing { Payee, announce_payee }
import ./state { Contact, Profile, ShortText, State, UserName }
import ./tour { Paragraph, Place }

pub type Kind = state.Kind

pub data Details {
  kind: Kind = :school,
  name: UserName,
  town: Place,
  phone: ShortText = "",
  address: ShortText = "",
  notes: Paragraph = "",
}

fn Details.payee(self) -> Payee {
  // A new field won't compile until it's listed here.
  Details { name, address, notes, kind: _, town: _, phone: _ } = self
  Payee { name, address, notes }
}

fn saved_details(db: State, user_id: Str) -> Details? {
  Profile { kind, name, town } = try access.own_profile(db, user_id)
  Contact { phone, address, notes, .. } = try access.own_contact(db, user_id)
  Details { kind, name, town, phone, address, notes }
}

export query mine(user: User, db: State) -> Details? { saved_details(db, user.id) }

export mutation save(edit db: State, edit tx: Tx, change: Edit<Details?>) -> Details? {
  id = tx.user_id
  saved = saved_details(db, id)
  details = change.over(saved) else fail calls.invalid("Fill in your profile.")
  Details { kind, name, town, phone, address, notes } = details
  if saved?.kind != kind and not access.tours_of(db, id).is_empty() {
    fail calls.invalid("You've been part of a tour, so you can't switch between school and author.")
  }

  email = tx.members.get(id)?.name else panic("whoever is signed in has an account")
  db.profiles.put(id, Profile { kind, name, town })
  db.contacts.put(id, Private(id, Contact { email, phone, address, notes }))
  if saved is some(earlier) {
    announce_payee(edit db, edit tx, earlier.payee(), details.payee())
  }

  details
}
