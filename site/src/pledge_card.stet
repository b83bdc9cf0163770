// A school's own waiting pledge.
import widgets/toasts
import ../../share/days { day_and_year }
import ../../share/money { dollars }
import ../../src/pledging { OwnPledge }
import ../../src/tours { Summary }

pub view PledgeCard(tour: Summary, pledge: OwnPledge, on.edit) {
  <section class="card stack pledge-card">
    <hgroup>
      <h2>"Your pledge"</h2>
      <p>{pledge.slot.label()}</p>
    </hgroup>
    <p><strong class="figure">{dollars(pledge.limit)}</strong>" or less"</p>
    <p class="muted">
      "You aren't booked yet, and owe nothing. Its last day is {day_and_year(pledge.last_day)}. Only your school is shown that and your limit."
    </p>
    if tour.status is :suspended {
      <p class="alert warning">"It can't be changed or committed while the tour is suspended."</p>
    }
    <div class="row">
      if tour.status is not :suspended { <button on.click={on.edit()}>"Change pledge"</button> }
      <button
        class="ghost end"
        on.click={
          await Server.pledging.take_back(tour.id, pledge.id)
          toasts.show("Your pledge is taken back.")
        }
      >
        "Take it back"
      </button>
    </div>
  </section>
}
