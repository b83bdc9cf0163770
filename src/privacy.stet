// Proves that the queries about a tour tell nobody a school's price or ceiling, apart from that
// school and the tour's author, and tell nobody but its school a pledge's limit. Each proof asks,
// changes the secret, and asks again. Nothing calls this code, so add a proof for each new query
// that reads one tour.
import calls { Edit }
import server/backend { Now, User }
import ../share/money { Usd }
import ./access
import ./contacts
import ./ledger
import ./plan { Visit }
import ./pledging
import ./posting { Terms }
import ./schedule
import ./state { State }
import ./visits

pub type Source = visits | held | pledges

// Any other ceiling and price for the visit at `index`, among the booked or the held ones. For
// a pledge, `ceiling` is any other limit.
pub data Secret { tour_id: Text, source: Source, index: Size, ceiling: Usd, price: Usd }
  where 0 <= price <= ceiling

// This does nothing if the viewer may know the secret.
fn swap_in(edit db: State, secret: Secret, viewer_id: Str) {
  claim identical(db, State { ..old db, tours: db.tours })
  claim every id: Text {
    match ((old db).tours.row(id), db.tours.row(id)) {
      (some(was), some(now)) =>
        identical(access.seen_by(was, viewer_id), access.seen_by(now, viewer_id))
      (none, none) => true
      else => false
    }
  }

  Secret { tour_id, source, index, ceiling, price } = secret
  var saved = db.tours.get(tour_id) else return
  if source is :pledges {
    if index >= saved.pledges.size or viewer_id == saved.pledges[index].school_id { return }
    saved.pledges[index].limit = ceiling
    db.tours.put(tour_id, saved)
    return
  }

  if viewer_id == saved.author_id { return }
  edit listed = if source is :held { saved.plan.held } else { saved.plan.visits }
  visit = copy listed.get(index) else return
  if viewer_id == visit.school_id { return }
  listed[index] = Visit { ..visit, ceiling, price }
  db.tours.put(tour_id, saved)
}

type Outcome<T, E> = replied(T) | refused(E)

fn outcome<T, E>(ask: fn() -> T fails E) -> Outcome<T, E> {
  :replied(ask() catch refusal { return :refused(refusal) })
}

pub fn hidden_by_schedule(
  edit db: State,
  secret: Secret,
  user: User,
  now: Now,
  id: Text,
) -> ProofOnly<Bool> fails nothing {
  claim result

  before = outcome(() => schedule.of_tour(user, db, now, id))
  swap_in(edit db, secret, user.id)
  after = outcome(() => schedule.of_tour(user, db, now, id))
  proof_only(identical(before, after))
}

pub fn hidden_by_visits(
  edit db: State,
  secret: Secret,
  user: User,
  now: Now,
  id: Text,
) -> ProofOnly<Bool> fails nothing {
  claim result

  before = outcome(() => visits.mine_on(user, db, now, id))
  swap_in(edit db, secret, user.id)
  after = outcome(() => visits.mine_on(user, db, now, id))
  proof_only(identical(before, after))
}

pub fn hidden_by_pledging(
  edit db: State,
  secret: Secret,
  user: User,
  now: Now,
  id: Text,
) -> ProofOnly<Bool> fails nothing {
  claim result

  before = outcome(() => pledging.mine_on(user, db, now, id))
  swap_in(edit db, secret, user.id)
  after = outcome(() => pledging.mine_on(user, db, now, id))
  proof_only(identical(before, after))
}

pub fn hidden_by_ledger(
  edit db: State,
  secret: Secret,
  user: User,
  now: Now,
  id: Text,
) -> ProofOnly<Bool> fails nothing {
  claim result

  before = outcome(() => ledger.of_tour(user, db, now, id))
  swap_in(edit db, secret, user.id)
  after = outcome(() => ledger.of_tour(user, db, now, id))
  proof_only(identical(before, after))
}

pub fn hidden_by_posting(edit db: State, secret: Secret, user: User, id: Text) -> ProofOnly<Bool>
    fails nothing {
  claim result

  before = outcome(() => posting.terms_of(user, db, id))
  swap_in(edit db, secret, user.id)
  after = outcome(() => posting.terms_of(user, db, id))
  proof_only(identical(before, after))
}

pub fn hidden_by_preview(
  edit db: State,
  secret: Secret,
  user: User,
  now: Now,
  id: Text,
  change: Edit<Terms>,
) -> ProofOnly<Bool> fails nothing {
  claim result

  before = outcome(() => posting.preview_edit(user, db, now, id, change))
  swap_in(edit db, secret, user.id)
  after = outcome(() => posting.preview_edit(user, db, now, id, change))
  proof_only(identical(before, after))
}

pub fn hidden_by_contacts(edit db: State, secret: Secret, user: User, id: Text) -> ProofOnly<Bool>
    fails nothing {
  claim result

  before = outcome(() => contacts.on_tour(user, db, id))
  swap_in(edit db, secret, user.id)
  after = outcome(() => contacts.on_tour(user, db, id))
  proof_only(identical(before, after))
}
