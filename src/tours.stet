// What everyone who is signed in may see of tours.
import text_search
import time { Date }
import server/backend { Now, User }
import ../share/money { Usd }
import ./access
import ./state { State }
import ./tour { Listing, Status, Tour }

pub data Summary {
  key id: Text,
  listing: Listing,
  author: Text,
  first_day: Date,
  last_day: Date,
  status: Status,
  school_count: Int,
  pledge_count: Int,
  open_half_days: Int,
  lowest_price: Usd?,  // For the user, whose school may have a price held for it.
  lowest_share: Usd?,  // For any other school.
}

pub fn summary(db: State, user_id: Str, id: Str, saved: Tour, now: Moment) -> Summary {
  today = saved.today(now)
  open = access.offered_slots(db, saved, today).filter(slot => slot.session is not :full_day)
  Summary {
    id,
    listing: saved.listing,
    author: access.profile_of(db, saved.author_id).name,
    first_day: saved.first_day(),
    last_day: saved.last_day(),
    status: access.status_of(db, saved, today),
    school_count: saved.plan.visits.size,
    pledge_count: saved.waiting(today).size,
    open_half_days: open.size,
    lowest_price: open.map(slot => access.price_to_show(saved, user_id, slot)).min(),
    lowest_share: open.map(slot => saved.plan.quote(slot).total).min(),
  }
}

// `total` counts every tour that matches, even if only the soonest are listed.
pub data Found { tours: List<Summary>, total: Int }

const most_listed = 60

export query upcoming(user: User, db: State, now: Now, search: Text) -> Found {
  var found =
    access.unfinished_tours(db, user.id, now).filter(((_, saved)) => matches(db, saved, search))
  found.sort_by(((_, saved)) => saved.first_day())
  total = found.size
  found.truncate(most_listed)
  Found { tours: found.map(((id, saved)) => summary(db, user.id, id, saved, now)), total }
}

fn matches(db: State, saved: Tour, search: Str) -> Bool {
  Listing { title, region, .. } = saved.listing
  text = "{title} {region} {access.profile_of(db, saved.author_id).name}"
  search.first_bytes(200).split(' ').list().all(word => text_search.contains(text, word))
}
