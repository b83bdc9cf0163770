// Where a librarian makes a pledge, or changes one.
import time { Date }
import widgets/dialog
import widgets/toasts
import ../../share/money { Usd, dollars }
import ../../share/slots { Slot }
import ../../src/pledging { OwnPledge, Standing }
import ../../src/schedule { Schedule }
import ./breakdown { Line }
import ./day_list { has_own_booking }
import ./layout { DollarField }

// `earlier` is the pledge that this would change, as it was when the dialog opened.
pub data Pledging { slot: Slot, earlier: OwnPledge? }

pub view PledgeDialog(tour: Schedule, standing: Standing, chosen: Pledging, on.close) {
  live choice = standing.choices.first_where(it => it.slot == chosen.slot)
  live eve = chosen.slot.day.plus_days(-1) else chosen.slot.day
  live title = if chosen.earlier is none { "Pledge your school" } else { "Change your pledge" }

  fn save(limit: Usd, last_day: Date) {
    (tour_id, slot) = (tour.summary.id, chosen.slot)
    ceiling = match chosen.earlier {
      none => await Server.pledging.make(tour_id, slot, limit, last_day)
      some(earlier) => await Server.pledging.change(tour_id, earlier.id, slot, limit, last_day)
    }

    message = match ceiling {
      some(price) => "You're on the tour, at {dollars(price)} or less."
      none => "You've pledged at {dollars(limit)} or less. We'll email you if you're booked."
    }

    toasts.show(message, kind: :success)
  }

  <dialog.Dialog aria-label={@title} on.close={on.close()}>
    // allow(unchecked-edit): each change gives a pledge a new id, and the server refuses an old one.
    <form
      on.submit={
        await save(form)
        on.close()
      }
    >
      <hgroup>
        <h2>{@title}</h2>
        <p>"{chosen.slot.label_with_year()}, with {tour.summary.author}"</p>
      </hgroup>
      if @choice is some(choice) {
        <dl class="sum">
          <Line label="Today's price" amount={choice.price}/>
          <Line label="If all the other pledges are committed first" amount={choice.after_pledges}/>
          <Line label="The least, if each other free half-day is taken" amount={choice.least}/>
        </dl>
      }
      <DollarField label="The most you'll pay" name="limit" value={chosen.earlier?.limit}/>
      <div>
        <label>
          "Last day to wait, {tour.zone.label} time"
          <input
            name="last_day"
            type="date"
            min="{standing.today}"
            max="{@eve}"
            value={min(chosen.earlier?.last_day else @eve, @eve)}
            required
          />
        </label>
      </div>
      <p>
        <strong>"A pledge can book your school without asking you again,"</strong>
        " as soon as its price is within your limit. Until then you owe nothing, and can change it or take it back. Others see that you've pledged, but not your limit or last day."
      </p>
      if @choice is none { <Obstacle tour={tour}/> }
      <footer>
        <button type="button" on.click={on.close()}>"Not now"</button>
        if @choice is not none {
          <button class="primary">
            if chosen.earlier is none { "Pledge" } else { "Save pledge" }
          </button>
        }
      </footer>
    </form>
  </dialog.Dialog>
}

view Obstacle(tour: Schedule) {
  if has_own_booking(tour.days) {
    <p class="alert success" role="status">"Your school is on this tour."</p>
  } else {
    <p class="alert warning" role="status">
      {tour.join_refusal else "This time is no longer free to pledge to."}
    </p>
  }
}
