// A tour's days, each with its schools, the prices of its free times, and their pledges.
import icons { Icon }
import ../../share/days { day_text, month_and_day, weekday }
import ../../share/money { dollars }
import ../../share/slots { Session }
import ../../src/schedule { Booking, Day, Offer }

// Whether the user's school is on the tour.
pub fn has_own_booking(days: [Day]) -> Bool {
  days.any(day => day.bookings.any(booking => booking.is_mine))
}

pub view DayList(days: [Day], may_join: Bool, on.choose: Offer) {
  <ol class="days">
    for day in days {
      <li>
        <p class="date"><strong>{weekday(day.date)}</strong>" "{month_and_day(day.date)}</p>
        for session in Session.all {
          if day.bookings.first_where(it => it.session == session) is some(booking) {
            <BookedTile booking={booking}/>
          } else if day.offers.first_where(it => it.slot.session == session) is some(offer) {
            <OfferTile offer={offer} disabled={not may_join} on.click={on.choose(offer)}/>
          } else if session is not :full_day
              and day.bookings.all(it => it.session is not :full_day) {
            <div class="tile closed {session.name}"><small>{session.label}</small>" Closed"</div>
          }
        }
        for pledge in day.pledges.sorted_by(it => Int(it.session)) key pledge.session.name {
          <PledgeTag pledge={pledge}/>
        }
      </li>
    }
  </ol>
}

view BookedTile(booking: Booking) {
  <div class="tile booked {booking.session.name}" class.mine={booking.is_mine}>
    <small>"{booking.session.label} "</small>
    <strong>"{booking.school} "</strong>
    <small>
      if booking.is_mine { "Your school" } else { {booking.town} }
    </small>
  </div>
}

// It goes under the day's tiles, since its time is still free.
view PledgeTag(pledge: Booking) {
  live school = if pledge.is_mine { "Your school" } else { pledge.school }

  <p class="pledged {pledge.session.name}">
    <Icon name={icons.hourglass}/>
    <small>"{pledge.session.label} pledged, not booked: " <strong>{@school}</strong></small>
  </p>
}

view OfferTile(offer: Offer, ...button) {
  live session = offer.slot.session
  live price = dollars(offer.price)

  <button class="plain tile offer {@session.name}" aria-label="{offer.slot.label()}, {@price}" ...>
    <small>"{@session.label} "</small>
    <strong>{@price}</strong>
    if offer.share.on_day > 1 { <small class="success">" Shares the night"</small> }
  </button>
}
