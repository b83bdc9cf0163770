// One tour's days: who has booked or pledged to them, and what the free times would cost.
import time { Date }
import server/backend { Now, User }
import ../share/money { Usd }
import ../share/slots { Session, Slot }
import ../share/zones { Zone }
import ./access
import ./canceling { Stakes }
import ./fair
import ./plan { Costs, Share }
import ./pledge { Pledge }
import ./state { State }
import ./tour { Tour }
import ./tours { Summary, summary }

// A visit or a pledge as every school sees it, which is without its price, limit or last day.
pub data Booking { session: Session, school: Text, town: Text, is_mine: Bool }

// `price` is less than the share's total when a lower one is held for the user's school.
pub data Offer { slot: Slot, share: Share, price: Usd }

pub data Day {
  key date: Date,
  bookings: List<Booking>,
  pledges: List<Booking>,
  offers: List<Offer>,
}

pub data Schedule {
  summary: Summary,
  author_town: Text,
  is_author_disabled: Bool,
  costs: Costs,
  zone: Zone,
  days: List<Day>,
  may_edit: Bool,
  if_canceled: Stakes?,  // This is none unless the user may cancel the tour.
  join_refusal: Text?,
}

export query of_tour(user: User, db: State, now: Now, id: Text) -> Schedule {
  claim if succeeds and db.tours.row(id) is some(row) {
    every day in result.days {
      every offer in day.offers { offer.share.total.units == fair.quote(row.plan, offer.slot) }
    }
  }

  claim if succeeds and db.tours.row(id) is some(row) {
    is_out = row.plan.has_school(user.id) or row.leavers.count(it => it == user.id) >= 2
    every day in result.days {
      every offer in day.offers {
        if is_out {
          offer.price == offer.share.total
        } else {
          fair.is_joining_price(row.plan, user.id, offer.slot, offer.price.units)
        }
      }
    }
  }

  saved = access.tour_to_show(db, user.id, id)
  prove if db.tours.row(id) is some(row) {
    every day: Date {
      fair.count_on(saved.plan.visits, day) == fair.count_on(row.plan.visits, day)
    }
  }

  prove if db.tours.row(id) is some(row) {
    saved.plan.has_school(user.id) == row.plan.has_school(user.id)
      and identical(saved.leavers, row.leavers)
  }

  prove if db.tours.row(id) is some(row) {
    every slot: Slot {
      fair.is_joining_price(row.plan, user.id, slot, saved.plan.price_for(user.id, slot).units)
    }
  }

  today = saved.today(now)
  offers = access.offered_slots(db, saved, today).map(slot => Offer {
    slot,
    share: saved.plan.quote(slot),
    price: access.price_to_show(saved, user.id, slot),
  })

  may_cancel = access.may_cancel(saved, user.id, user.role) and not saved.is_over(today)
  Schedule {
    summary: summary(db, user.id, id, saved, now),
    author_town: access.profile_of(db, saved.author_id).town,
    is_author_disabled: access.has_disabled_author(db, saved),
    costs: saved.plan.costs,
    zone: saved.zone,
    days: saved.plan.days.map(date => Day {
      date,
      bookings: bookings_on(db, user, saved, date),
      pledges: pledges_on(db, user, saved.waiting(today), date),
      offers: offers.filter(offer => offer.slot.day == date),
    }),
    may_edit: access.is_author_of(saved, user.id) and not saved.is_over(today),
    if_canceled: if may_cancel { Stakes(id, saved) } else { none },
    join_refusal: access.join_refusal(db, user.id, saved),
  }
}

fn bookings_on(db: State, user: User, saved: Tour, day: Date) -> List<Booking> {
  saved.plan.visits
    .filter(visit => visit.slot.day == day)
    .map(visit => booking(db, user, visit.school_id, visit.slot))
}

fn pledges_on(db: State, user: User, pledges: [Pledge], day: Date) -> List<Booking> {
  pledges.filter(it => it.slot.day == day).map(it => booking(db, user, it.school_id, it.slot))
}

fn booking(db: State, user: User, school_id: Str, slot: Slot) -> Booking {
  school = access.profile_of(db, school_id)
  is_mine = school_id == user.id
  Booking { session: slot.session, school: school.name, town: school.town, is_mine }
}
