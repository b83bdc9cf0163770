// The refusals that committing and pledging have in common.
import calls
import time { Date }
import ../share/days { day_and_year }
import ../share/money { dollars }
import ../share/slots { Slot }
import ./plan { Refusal }

pub fn check_not_begun(slot: Slot, today: Date) {
  if slot.day <= today {
    fail calls.invalid("It's too late to book {day_and_year(slot.day)}.")
  }
}

pub fn explain(refusal: Refusal) -> Text {
  match refusal {
    :no_such_day => "The author isn't offering that day any more."
    :already_on_tour => "Your school is already on this tour."
    :taken => "Another school has just booked that time."
    :price_rose(price) =>
      "The price has gone up to {dollars(price)}, so you haven't been committed."
  }
}
