// Where a librarian accepts a price.
import widgets/dialog
import widgets/toasts
import ../../share/money { dollars }
import ../../share/slots { Slot }
import ../../src/pledging { Standing }
import ../../src/schedule { Offer, Schedule }
import ../../src/visits
import ./breakdown { Breakdown }
import ./day_list { has_own_booking }

// `tour` follows other people's changes, but `offer` stays as it was chosen. So a price can't rise
// under someone's finger: they have to ask for the new one, which `on.review` then gives.
pub view CommitDialog(
  tour: Schedule,
  standing: Standing,
  offer: Offer,
  on.review: Offer,
  on.pledge,
  on.close,
) {
  live shown = offer.price
  live current = tour.days.flat_map(day => day.offers).first_where(it => it.slot == offer.slot)

  live is_pledged = tour.days.any(day => day.pledges.any(it => {
    not it.is_mine and offer.slot.overlaps(Slot { day: day.date, session: it.session })
  }))

  // If a reply is lost, the schedule can show the commitment before this hears of it.
  live has_joined = has_own_booking(tour.days)

  <dialog.Dialog aria-label="Commit your school" on.close={on.close()}>
    <form
      on.submit={
        price = await Server.visits.commit(tour.summary.id, offer.slot, @shown)
        toasts.show("You're on the tour, at {dollars(price)} or less.", kind: :success)
        on.close()
      }
    >
      <hgroup>
        <h2>{offer.slot.label_with_year()}</h2>
        <p>"with {tour.summary.author}"</p>
      </hgroup>
      <Breakdown share={offer.share} price={@shown} total_label="The most you'll pay"/>
      <p class="muted">
        "Your price falls as more schools join, and never rises. You can withdraw at no charge until that day begins, {tour.zone.label} time."
      </p>
      if standing.waiting is not none { <p class="muted">"Committing replaces your pledge."</p> }
      if @is_pledged {
        <p class="muted">
          "Another school has pledged to this time, so you can commit to it, but not pledge."
        </p>
      }
      match @current {
        none if @has_joined => <p class="alert success">"Your school is on this tour."</p>
        none if tour.summary.status is :suspended => {
          <p class="alert warning" role="status">"This tour has been suspended."</p>
        }
        none => <p class="alert warning" role="status">"This time is no longer free."</p>
        some(now) if now.price > @shown => {
          <p class="alert warning" role="status">"The price is now {dollars(now.price)}."</p>
        }
        else => {}
      }
      <footer>
        <button type="button" on.click={on.close()}>"Not now"</button>
        if standing.choices.any(it => it.slot == offer.slot) {
          <button type="button" on.click={on.pledge()}>
            if standing.waiting is none { "Pledge instead" } else { "Pledge to this time" }
          </button>
        }
        match @current {
          none => {}
          some(now) if now.price > @shown => {
            <button type="button" on.click={on.review(now)}>"See the new price"</button>
          }
          else => <button class="primary">"Commit at {dollars(@shown)}"</button>
        }
      </footer>
    </form>
  </dialog.Dialog>
}
