// How an author and the schools on their tour reach each other.
import server/backend { User }
import ./access
import ./account
import ./state { Contact, State }
import ./tour { Tour }

pub data Card {
  key id: Text,
  name: Text,
  librarian: Text?,  // An author's own name isn't shown, since they may write under another.
  email: Text,
  phone: Text,
  address: Text,
  notes: Text,
}

// An author gets their schools' cards in the order of the visits, and a school gets the author's.
export query on_tour(user: User, db: State, tour_id: Text) -> List<Card> {
  claim if succeeds and db.tours.row(tour_id) is some(row) and db.disabled.has(row.author_id) {
    user.id == row.author_id or result.is_empty()
  }

  saved = access.find_tour_to_show(db, user.id, tour_id) else return []
  cards_for(db, user, saved)
}

fn cards_for(db: State, user: User, saved: Tour) -> List<Card> {
  in_order = saved.plan.visits.sorted_by(visit => (visit.slot.day, Int(visit.slot.session)))
  var ids = in_order.map(visit => visit.school_id)
  ids.push(saved.author_id)
  ids.filter_map(id => {
    stored = try db.contacts.get(id)
    Contact { email, phone, address, notes } = try access.contact(db, saved, user.id, stored)
    name = access.profile_of(db, id).name
    librarian = if id == saved.author_id { none } else { some(account.name_of(db, id)) }
    some(Card { id, name, librarian, email, phone, address, notes })
  })
}
