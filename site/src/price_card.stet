// What a school that's on a tour owes now, and how far that has fallen.
import icons { Icon }
import widgets/dialog
import widgets/toasts
import ../../share/money { Usd, dollars }
import ../../src/tours { Summary }
import ../../src/visits { OwnVisit }
import ./breakdown { Breakdown }

pub view PriceCard(tour: Summary, visit: OwnVisit) {
  <section class="card stack price-card">
    <hgroup>
      <h2>
        if tour.status is :finished | :canceled { "Your final price" } else { "Your price" }
      </h2>
      <p>{visit.slot.label()}</p>
    </hgroup>
    <div class="row">
      <strong class="figure" role="status">{dollars(visit.price)}</strong>
      if visit.price < visit.ceiling {
        <span class="badge success">
          <Icon name={icons.trending_down}/>"Down {dollars(visit.ceiling - visit.price)}"
        </span>
      }
    </div>
    <Gauge part={visit.price} whole={visit.ceiling}/>
    <p class="outlook muted">
      "You committed at {dollars(visit.ceiling)}."
      if visit.price_if_full < visit.price {
        " If a school takes each free half-day, you'll pay {dollars(visit.price_if_full)}."
      }
    </p>
    <Breakdown share={visit.share} price={visit.price} total_label="You owe"/>
    <div class="row">
      <a class="button" href="/tours/{tour.id}/statement">
        <Icon name={icons.file_text}/>"Statement"
      </a>
      if visit.may_withdraw {
        <WithdrawButton tour={tour} visit={visit} key={visit.id}/>
      }
    </div>
  </section>
}

view WithdrawButton(tour: Summary, visit: OwnVisit) {
  <button
    class="ghost end"
    on.click={
      afterward = if visit.may_rejoin {
        "A school can rejoin a tour once, at whatever the price is then."
      } else {
        "Your school has been on this tour before, so it won't be able to join again."
      }

      detail = "This calls off your visit ({visit.slot.label_with_year()}). You'll owe nothing, and {tour.author} will cover your share of the trip. {afterward}"
      if await dialog.confirm(
        "Withdraw from {tour.listing.title}?",
        detail: detail,
        accept: "Withdraw",
        decline: "Stay",
        is_destructive: true,
      ) {
        await Server.visits.withdraw(tour.id, visit.id)
        toasts.show("Your school has withdrawn, and owes nothing.")
      }
    }
  >
    "Withdraw from this tour"
  </button>
}

// A bar that's filled as far as `part`. The words beside it give the same figures.
pub view Gauge(part: Usd, whole: Usd) {
  live percent = if whole > 0 { part.units * 100 / whole.units } else { 100 }

  <div class="gauge" aria-hidden="true"><div style.width="{@percent}%"></div></div>
}
