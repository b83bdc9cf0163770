// Mails the notices that someone mustn't miss, such as that a visit has been called off.
import error
import json { Json }
import smtp
import server/backend { Tx }
import server/jobs
import server/mail
import ./access
import ./mail_settings { Mailer }
import ./state { database }

pub data NoticeKey { reader_id: Text, tour_id: Text, id: Text }
pub NoticeKey is Json { is_saved = true }

data Outbox {}

Outbox is jobs.Queue {
  name = "notice_mail"
  Value = NoticeKey
}

// The job is saved in the same change as its notice, so a crash can't lose the mail.
pub fn send_later(edit tx: Tx, key: NoticeKey) { Outbox {}.add(edit tx, key.tour_id, key) }

// Sends mail until the server stops. `account_mail.send_links` logs what's wrong with the settings.
pub fn send_queued() {
  (mailer, site_url) = (mail_settings.mailer(), mail_settings.site_url()) catch _ { return }

  // A tour's mails go one at a time, or one could be overtaken after it was written.
  options = jobs.Options { max_concurrent_per_owner: 1 }
  Outbox {}.run_calls(database, :one_peer, job => send(mailer, site_url, job.value), options)
}

// If the relay fails, this is called again later. A disabled account gets its mail too, since it
// can't sign in to read its notices.
fn send(mailer: Mailer, site_url: Href, key: NoticeKey) {
  // No mail is dropped without a word, whoever it's for.
  claim if succeeds { mail.try_send returned :done(_) }

  NoticeKey { reader_id, tour_id, id } = key
  reader = database.members().get(reader_id) else fail unsendable("no such account")
  address = smtp.Address.parse_international(reader.name) else fail unsendable("bad address")

  notice = access.own_notice(database.state(), reader_id, tour_id, id)
    else fail unsendable("no such notice")
  title =
    access.find_tour(database.state(), tour_id)?.listing.title else fail unsendable("no such tour")
  link: Href = "{site_url}/tours/{tour_id}"
  message = smtp.Mail {
    sender: smtp.Mailbox { name: "Share an Author", address: mailer.sender },
    to: [smtp.Mailbox { name: "", address }],
    subject: "News about an author visit",
    text: "{title}\n\n{notice.text}\n\n{news_since(key)}{link}\n",
  }

  with mail.Transport = mailer.relay { jobs.require_sent(mail.try_send("", message)) }
}

// The job is logged and kept, and isn't tried again.
fn unsendable(reason: LogLine) -> error.Error { jobs.give_up(error.other(reason)) }

// A mail that was held up can arrive after a newer one, so it ends with what has happened since.
fn news_since(key: NoticeKey) -> Text {
  notices = access.own_notices(database.state(), key.reader_id, key.tour_id).reversed()
  later = notices.filter(((id, _)) => id > key.id).map(((_, notice)) => notice.text)
  if later.is_empty() { "" } else { "Since then:\n{later.join("\n")}\n\n" }
}
