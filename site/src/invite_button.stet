// Each new school lowers the others' prices, so anyone can ask one along.
import browser
import icons { Icon }
import widgets/toasts
import ../../share/days { span_text }
import ../../share/money { Usd, dollars }
import ../../src/tours { Summary }

pub view InviteButton(tour: Summary, price: Usd) {
  <button
    on.click={
      link = "{window.origin}/tours/{tour.id}"
      if await Clipboard.write("{invitation(tour, price)} {link}") {
        toasts.show("An invitation is copied. Paste it into an email.", kind: :success)
      } else {
        toasts.show("Your browser wouldn't copy it. Send them {link}", kind: :warning, duration: 0s)
      }
    }
  >
    <Icon name={icons.link}/>"Invite a school"
  </button>
}

fn invitation(tour: Summary, price: Usd) -> Text {
  when = span_text(tour.first_day, tour.last_day)
  "{tour.author} is visiting schools in {tour.listing.region}, {when}. "
    + "Today yours could join from {dollars(price)}, and once you commit, your price can only fall."
}
