import test_tabs { css }
import server/saved_state
import server/scenarios { TestClient, wait }
import ../share/slots { Slot }
import ./main { play }
import ./people { invited }
import ./plan { april }
import ./posting { edit_tour, march, post_tour_for_tomorrow }
import ./profiles { author, librarian }
import ./state { adas_tour }
import ./visits { SharedMonday, book, shared_monday, visit_of }
import ./schedule
import ./tours
import ./ledger

with scenarios

pub fn cancellation(owner: TestClient, id: Str) -> calls.ExportCall<()> {
  stakes = owner.send(Server.schedule.of_tour(id)).if_canceled else panic("they can't cancel it")
  Server.canceling.cancel_tour(Seen.of(stakes))
}

test "an author cancels a visit, and then the tour" with test_tabs {
  play(() => {
    SharedMonday { id, ada, oak, elm } = shared_monday()
    tab = ada.open_tab("/tours/{id}")
    tab.click("Cancel the visit to Elm School")
    tab.click("Cancel the visit")
    expect elm.send(Server.visits.mine_on(id)) is none and visit_of(oak, id).price == 775
    expect tab.texts(css(".figure")) == ["$525"]

    tab.click("Cancel tour")
    tab.click("Cancel the tour")
    expect tab.is_visible("Canceled") and not tab.is_visible("Edit tour")
    expect tab.texts(css(".figure")) == ["$600"] and tab.count(css(".offer")) == 0
    expect oak.send(Server.visits.mine_on(id)) is none
    expect oak.send(book(id, 6, :morning)) fails e and e.message == "This tour has been canceled."
    expect edit_tour(ada, id, _ => {}) fails e and e.message.contains("has been canceled")
  })
}

test "staff can cancel a tour, but other people can cancel nothing" {
  play(() => {
    SharedMonday { id, ada, oak, elm } = shared_monday()
    elms_visit = Server.canceling.cancel_visit(id, visit_of(elm, id).id)
    for other in [oak, author("Bea")] {
      shown = other.send(Server.schedule.of_tour(id))
      expect shown.if_canceled is none and not shown.may_edit
      expect other.send(cancellation(ada, id)) fails e and e.kind is :forbidden
      expect other.send(elms_visit) fails e and e.kind is :forbidden
    }

    (clerk, _) = invited("clerk", :staff)
    clerk.send(cancellation(clerk, id))
    expect ada.send(Server.tours.upcoming("")).total == 0
    expect ada.send(elms_visit) fails e and e.message == "That visit has already been called off."
  })
}

test "a tour isn't canceled from a screen that hasn't shown its newest school" {
  play(() => {
    SharedMonday { id, ada, .. } = shared_monday()
    from_old_screen = cancellation(ada, id)
    _ = librarian("Ash").send(book(id, 6, :morning))
    expect ada.send(from_old_screen) fails e and e.message.starts_with("A school has just joined")
  })
}

test "canceling partway through calls off today's visit, but yesterday's is still owed" {
  play(() => {
    (ada, oak, elm) = (author(), librarian("Oak"), librarian("Elm"))
    id = post_tour_for_tomorrow(ada)
    _ = oak.send(Server.visits.commit(id, Slot { day: march(2), session: :morning }, 1150))
    _ = elm.send(Server.visits.commit(id, Slot { day: march(3), session: :morning }, 850))
    wait(44h)
    entries = ada.send(Server.ledger.of_tour(id))?.entries else []
    expect entries.map(entry => entry.may_cancel) == [false, true]
    expect ada.send(Server.canceling.cancel_visit(id, visit_of(oak, id).id)) fails e
      and e.message.contains("has passed")

    ada.send(cancellation(ada, id))
    expect visit_of(oak, id).price == 850 and elm.send(Server.visits.mine_on(id)) is none
  })
}

test "a canceled tour's visits are still owed if the clock is set back" {
  var saved = adas_tour(), db = State {}
  saved.cancel_from(april(6))
  db.tours.insert("1", saved)
  earlier = april(2).start_of_day()
  var ada = saved_state.fake_tx("ada", earlier), oak = saved_state.fake_tx("oak", earlier)
  expect cancel_visit(edit db, edit ada, "1", "1") fails calls.CallError(e)
    and e.message.contains("has passed")
  expect visits.withdraw(edit db, edit oak, "1", "1") fails calls.CallError(e)
    and e.message.contains("too late")
}
