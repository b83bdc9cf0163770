// The buttons that call off a visit or a tour. Each asks first.
import calls
import icons { Icon }
import widgets/dialog
import ../../share/money { dollars }
import ../../src/canceling { Stakes }
import ../../src/ledger { Entry }

pub view CancelVisitButton(tour_id: Str, entry: Entry) {
  <button
    class="icon ghost"
    aria-label="Cancel the visit to {entry.school}"
    title="Cancel this visit"
    on.click={
      afterward = if entry.may_rejoin {
        "Its price, now {dollars(entry.price)}, will be held for it: if it rejoins this tour for a visit that isn't longer, it will pay no more, and you'll cover any gap."
      } else {
        "It has been on this tour before, so it won't be able to join again."
      }

      detail = "The school will be told, and will owe nothing. {afterward} No other school's price will rise."
      if await ask("Cancel your visit to {entry.school}?", detail, "Cancel the visit") {
        await Server.canceling.cancel_visit(tour_id, entry.visit_id)
      }
    }
  >
    <Icon name={icons.calendar_x}/>
  </button>
}

pub view CancelTourButton(stakes: Stakes) {
  live decision = calls.deciding_on(stakes)

  <button
    class="ghost"
    on.click={
      detail = "Each school with a visit today or later will be told, and will owe nothing. This can't be undone."
      if await ask("Cancel this tour?", detail, "Cancel the tour") {
        await Server.canceling.cancel_tour(@decision.seen)
      }
    }
  >
    <Icon name={icons.calendar_x}/>"Cancel tour"
  </button>
}

fn ask(question: Str, detail: Str, accept: Str) -> Bool {
  await dialog.confirm(question, detail, accept, decline: "Keep it", is_destructive: true)
}
