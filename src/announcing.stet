// Works out who needs to hear what when a tour changes, or its author's profile does. telling.stet
// then delivers it.
import time { Date }
import server/backend { Tx }
import ../share/money { Usd, dollars }
import ./access
import ./plan { Visit }
import ./state { State }
import ./telling { Message, has_sure_mail, tell }
import ./tour { Listing, Tour }

// ## A changed tour

// All that people are told of a change that `actor_id` made, in the order in which they read it.
pub fn messages(db: State, actor_id: Str, before: Tour, after: Tour, today: Date) -> List<Message> {
  claim every visit in before.plan.visits {
    after.plan.has_school(visit.school_id)
      or visit.school_id == actor_id
      or has_sure_mail(result, visit.school_id)
  }

  joined = after.plan.visits.filter(visit => not before.plan.has_school(visit.school_id))
  left = before.plan.visits.filter(visit => not after.plan.has_school(visit.school_id))
  endings = left.flat_map(visit => on_leaving(db, actor_id, after, visit))
  prove every visit in left {
    visit.school_id == actor_id or has_sure_mail(endings, visit.school_id)
  }

  spec due = endings
  news = on_new_listing(before, after.listing, today)
    + joined.flat_map(visit => on_joining(db, after, visit))
    + endings
    + on_falling_prices(db, before, after)
    + on_higher_costs(before, after)
    + on_lapsing(before, after)
    + on_takedown(actor_id, before, after)
  prove every it in due { news.has(it) }
  news
}

fn on_new_listing(before: Tour, listing: Listing, today: Date) -> List<Message> {
  // A new field won't compile until it's listed here.
  Listing { title, region, about, cover: _ } = listing
  changed = list_changes([
    ("the title", title != before.listing.title),
    ("the area", region != before.listing.region),
    ("what a visit is like", about != before.listing.about),
  ]) else return []

  text = "The author changed {changed}. Please check that the tour still suits your school."
  readers =
    before.plan.visits.map(it => it.school_id) + before.waiting(today).map(it => it.school_id)
  readers.map(reader_id => Message { reader_id, text, limit: :max_changed_deals })
}

// Names the parts that have changed, as in "a, b and c", if any has.
fn list_changes(parts: [(Str, Bool)]) -> Text? {
  var names = parts.filter(it => it.1).map(it => it.0)
  last = try names.pop()
  if names.is_empty() { Text(last) } else { "{names.join(", ")} and {last}" }
}

fn school_name(db: State, visit: Visit) -> Text { access.profile_of(db, visit.school_id).name }

fn on_joining(db: State, after: Tour, visit: Visit) -> List<Message> {
  booking = "committed at {dollars(visit.ceiling)} ({visit.slot.label_with_year()})."
  [
    Message { reader_id: visit.school_id, text: "You {booking}", price: visit.ceiling },
    Message { reader_id: after.author_id, text: "{school_name(db, visit)} {booking}" },
  ]
}

fn on_leaving(db: State, actor_id: Str, after: Tour, visit: Visit) -> List<Message> {
  claim visit.school_id == actor_id or has_sure_mail(result, visit.school_id)

  (school, when) = (school_name(db, visit), visit.slot.label_with_year())
  gap = "That leaves {dollars(after.coverage().uncovered)} uncovered in all."

  // A librarian who is also staff can end their own visit by canceling the tour.
  (to_school, to_author) = if actor_id == visit.school_id and not after.is_canceled {
    ("You withdrew ({when}).", "{school} withdrew ({when}). {gap}")
  } else {
    ("Your visit was canceled ({when}).", "The visit to {school} was canceled ({when}).")
  }

  is_held = after.plan.held.has(visit) and not access.is_barred(after, visit.school_id)
  promise = if is_held {
    " Your price is held: if you rejoin this tour for a visit that isn't longer, you'll pay {dollars(visit.price)} at most."
  } else {
    ""
  }

  [
    Message {
      reader_id: visit.school_id,
      text: "{to_school} You owe nothing.{promise}",
      is_mailed: actor_id != visit.school_id,
    },
    Message { reader_id: after.author_id, text: to_author, is_mailed: actor_id != after.author_id },
  ]
}

// A school that has only just joined can fall from its ceiling too, if a group follows it in.
fn on_falling_prices(db: State, before: Tour, after: Tour) -> List<Message> {
  var news = List<Message>()
  for index, visit in after.plan.visits {
    earlier = before.plan.visits.first_where(it => it.id == visit.id)
    fall = (earlier?.price else visit.ceiling) - visit.price
    if fall == 0 { continue }
    joined = after.plan.visits[index + 1..].filter(it => not before.plan.has_school(it.school_id))
    cause = cause_of_fall(db, joined, earlier is not none and after.plan.costs != before.plan.costs)
    news.push(Message {
      reader_id: visit.school_id,
      text: "{cause}, so your price fell by {dollars(fall)}.",
      price: visit.price,
      is_mailed: false,
      limit: :max_notices,
    })
  }

  news
}

fn cause_of_fall(db: State, joined: [Visit], has_new_costs: Bool) -> Text {
  schools = match joined {
    [] => return "The author changed the costs"
    [only] => school_name(db, only)
    [first, second] => "{school_name(db, first)} and {school_name(db, second)}"
    else => "{joined.size} schools"
  }

  if has_new_costs {
    "The author changed the costs and {schools} joined"
  } else {
    "{schools} joined"
  }
}

fn on_higher_costs(before: Tour, after: Tour) -> List<Message> {
  (was, now) = (before.plan.costs, after.plan.costs)
  rises = [
    rise_text("the fee", was.fee, now.fee),
    rise_text("travel", was.travel, now.travel),
    rise_text("each night's lodging", was.night, now.night),
  ].filter_map(it => it)

  if rises.is_empty() { return [] }
  text = "The author raised {rises.join(", and ")}. Your price won't rise, but it may fall less as others join."
  before.plan.visits.map(visit => Message {
    reader_id: visit.school_id,
    text,
    is_mailed: false,
    limit: :max_notices,
  })
}

fn rise_text(cost: Str, was: Usd, now: Usd) -> Text? {
  if now > was { "{cost} from {dollars(was)} to {dollars(now)}" } else { none }
}

fn on_lapsing(before: Tour, after: Tour) -> List<Message> {
  before.pledges.filter_map(it => {
    lapse = try after.lapses.get(it.school_id)
    if lapse.cause is :ran_out | :school_disabled { return none }
    some(Message { reader_id: it.school_id, text: lapse.explain(), limit: :max_notices })
  })
}

fn on_takedown(actor_id: Str, before: Tour, after: Tour) -> List<Message> {
  if after.is_canceled == before.is_canceled or actor_id == after.author_id { return [] }
  [Message { reader_id: after.author_id, text: "This site's staff canceled your tour." }]
}

// ## A changed profile

// A school may pay this long after a tour's last day.
const days_to_pay = 90

// The parts of an author's profile that a school goes by when it pays.
pub data Payee { name: Text, address: Text, notes: Text }

// Tells the schools that may still have to pay the user, if their profile now says to pay
// otherwise.
pub fn announce_payee(edit db: State, edit tx: Tx, before: Payee, after: Payee) {
  // A new field won't compile until it's listed here.
  Payee { name, address, notes } = after
  changed = list_changes([
    ("their name", name != before.name),
    ("their mailing address", address != before.address),
    ("how to pay them", notes != before.notes),
  ]) else return

  text = "The author changed {changed}. Check with the author before you pay."
  for (tour_id, saved) in access.tours_of(db, tx.user_id) {
    is_recent = saved.today(tx.now).day_number() - saved.last_day().day_number() <= days_to_pay
    if not (access.is_author_of(saved, tx.user_id) and is_recent) { continue }
    news = saved.plan.visits.map(it => Message {
      reader_id: it.school_id,
      text,
      limit: :max_changed_deals,
    })

    tell(edit db, edit tx, tour_id, news)
  }
}
