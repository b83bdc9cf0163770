// How a change to a posted tour is saved.
import server/backend { Tx }
import ./announcing
import ./notice_mail
import ./preview { Preview }
import ./state { State }
import ./telling { tell }
import ./tour { Tour }

// Every change to a posted tour is saved through this, so that none goes unannounced, and no new
// costs or days go unconfirmed.
pub fn save_tour(
  edit db: State,
  edit tx: Tx,
  tour_id: Str,
  before: Tour,
  after: Tour,
  confirmed: Preview? = none,
) {
  proved require preview.is_confirmed(before.plan, after.plan, confirmed)

  // A school is mailed whenever someone else calls off its visit.
  claim if succeeds {
    every visit in before.plan.visits {
      after.plan.has_school(visit.school_id)
        or visit.school_id == old tx.user_id
        or any notice_mail.send_later(_, key) returned _ {
          key.reader_id == visit.school_id and key.tour_id == tour_id
        }
    }
  }

  news = announcing.messages(db, tx.user_id, before, after, before.today(tx.now))
  tell(edit db, edit tx, tour_id, news)
  db.tours.put(tour_id, after)
}
