// Saves each message as a notice and queues its mail, unless its reader has had too many.
import server/backend { Tx }
import server/private_rows { Private }
import ../share/money { Usd }
import ./notice_mail { NoticeKey }
import ./state { Notice, State }

// Costs and titles can be changed again and again, and so can a pledge lapse, and no notice is ever
// erased. Without these limits for each school on a tour, one author could fill the store.
const max_notices = 100
const max_changed_deals = 50

// The limit that can stop a message. Every notice counts toward `max_notices`, whichever limit it
// has itself. So a changed deal, which is about what a school is buying or whom it pays, counts
// toward both.
pub type Limit = unlimited | max_notices | max_changed_deals

pub data Message {
  reader_id: Text,
  text: Text,
  price: Usd? = none,
  is_mailed: Bool = true,
  limit: Limit = :unlimited,
}

// No limit can stop such a mail.
spec fn Message.is_sure_mail(self) -> Bool { @is_mailed and @limit is :unlimited }

pub spec fn has_sure_mail(news: [Message], reader_id: Str) -> Bool {
  any it in news { it.reader_id == reader_id and it.is_sure_mail() }
}

pub fn tell(edit db: State, edit tx: Tx, tour_id: Str, news: [Message]) {
  claim if succeeds {
    every it in news {
      not it.is_sure_mail() or any notice_mail.send_later(_, key) returned _ {
        key.reader_id == it.reader_id and key.tour_id == tour_id
      }
    }
  }

  for Message { reader_id, text, price, is_mailed, limit } in news {
    if has_reached(db, reader_id, tour_id, limit) { continue }
    if limit is :max_changed_deals {
      db.changed_deals.put((reader_id, tour_id), changed_deal_count(db, reader_id, tour_id) + 1)
    }

    (id, notice) = (tx.new_id(), Notice { at: tx.now, text, price })
    db.notices.insert((reader_id, tour_id, id), Private(reader_id, notice))
    if is_mailed {
      notice_mail.send_later(edit tx, NoticeKey { reader_id, tour_id, id })
    }
  }
}

fn has_reached(db: State, reader_id: Str, tour_id: Str, limit: Limit) -> Bool {
  match limit {
    :unlimited => false
    :max_notices => notice_count(db, reader_id, tour_id) >= max_notices
    :max_changed_deals => changed_deal_count(db, reader_id, tour_id) >= max_changed_deals
  }
}

fn notice_count(db: State, reader_id: Str, tour_id: Str) -> Int {
  db.notices.all().under((reader_id, tour_id)).count()
}

fn changed_deal_count(db: State, reader_id: Str, tour_id: Str) -> Int {
  db.changed_deals.get((reader_id, tour_id)) else 0
}
