// How a change to a posted tour is saved.
import time { Date }
import server/backend { Tx }
import ./announcing
import ./fair
import ./notice_mail
import ./preview { Preview }
import ./sound
import ./state { State }
import ./telling { tell }
import ./tour { Tour }
import ./tour_rules

// Every change to a posted tour is saved through this, so that none goes unannounced, and no new
// costs or days go unconfirmed.
pub fn save_tour(
  edit db: State,
  edit tx: Tx,
  tour_id: Str,
  before: Tour,
  after: Tour,
  confirmed: Preview? = none,
) {
  proved require preview.is_confirmed(before.plan, after.plan, confirmed)

  // A school is mailed whenever someone else calls off its visit.
  claim if succeeds {
    every visit in before.plan.visits {
      after.plan.has_school(visit.school_id)
        or visit.school_id == old tx.user_id
        or any notice_mail.send_later(_, key) returned _ {
          key.reader_id == visit.school_id and key.tour_id == tour_id
        }
    }
  }

  news = announcing.messages(db, tx.user_id, before, after, before.today(tx.now))
  tell(edit db, edit tx, tour_id, news)
  db.tours.put(tour_id, after)
}

// Saves a commitment, a pledge or an edit, any of which can lapse a pledge or bring it within its
// limit. So this settles the pledges first, and leaves `changed` as it's saved.
pub fn settle_and_save(
  edit db: State,
  edit tx: Tx,
  tour_id: Str,
  before: Tour,
  edit changed: Tour,
  today: Date,
  confirmed: Preview? = none,
) {
  proved require preview.is_confirmed(before.plan, changed.plan, confirmed)
  proved require is_own_change(before, changed, tx.user_id, today)
  claim if succeeds {
    db.tours.row(tour_id) is some(row) and identical(row, changed)
  }

  // The store's rules need these.
  claim if succeeds {
    tour_rules.joins_fairly(before, changed.plan, tx.user_id, today)
      and tour_rules.keeps_promises(before.plan, changed.plan)
      and every visit in before.plan.visits { changed.plan.has_school(visit.school_id) }
  }

  claim if succeeds and before.is_valid() and fair.has_fallen(before.plan, old changed.plan) {
    tour_rules.follows_shares(before.plan, changed.plan)
  }

  spec unsettled = changed.plan
  changed.settle_pledges(today)
  proof if sound.is_within_shares(unsettled) {
    fair.grows_again(before.plan, unsettled, changed.plan)
  }

  proof tour_rules.growing_keeps_rules(before.plan, changed.plan)
  prove tour_rules.joins_fairly(before, changed.plan, tx.user_id, today)
  save_tour(edit db, edit tx, tour_id, before, changed, confirmed)
}

// Whether a change to a tour that isn't canceled keeps its schools, and books or pledges for none
// but the user's.
spec fn is_own_change(before: Tour, changed: Tour, user_id: Str, today: Date) -> Bool {
  not before.is_canceled
    and fair.has_grown(before.plan, changed.plan)
    and (identical(changed.plan, before.plan) or sound.is_within_shares(changed.plan))
    and (every i in before.plan.visits.size..changed.plan.visits.size {
      changed.plan.visits[i].school_id == user_id and changed.plan.visits[i].slot.day > today
    })
    and tour_rules.adds_only_own_pledge(before, changed, user_id)
}
