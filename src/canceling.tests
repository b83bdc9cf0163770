import test_tabs { css }
import server/saved_state
import server/scenarios { TestClient, checkpoint, kill, start, wait }
import ./ledger
import ./main { play }
import ./schedule
import ./testing/samples { adas_tour, april, march, slot_on }
import ./testing/scenes {
  SharedMonday, book, cancel_school, cancellation, edit_tour, leave, mail_to,
  post_tour_for_tomorrow, shared_monday, story, visit_cancellation, visit_of,
}
import ./testing/users { author, invited, librarian }
import ./tours
import ./visits

with scenarios

test "an author cancels a visit, and then the tour" with test_tabs {
  play(() => {
    SharedMonday { id, ada, oak, elm } = shared_monday()
    tab = ada.open_tab("/tours/{id}")
    tab.click("Cancel the visit to Elm School")
    tab.click("Cancel the visit")
    expect elm.send(Server.visits.mine_on(id)) is none and visit_of(oak, id).price == 775
    expect tab.texts(css(".figure")) == ["$525"]

    tab.click("Cancel tour")
    tab.click("Cancel the tour")
    expect tab.is_visible("Canceled") and not tab.is_visible("Edit tour")
    expect tab.texts(css(".figure")) == ["$600"] and tab.count(css(".offer")) == 0
    expect oak.send(Server.visits.mine_on(id)) is none
    expect oak.send(book(id, april(6), :morning)) fails e
      and e.message == "This tour has been canceled."
    expect edit_tour(ada, id, _ => {}) fails e and e.message.contains("has been canceled")
  })
}

test "staff can cancel a tour, but other people can cancel nothing" {
  play(() => {
    SharedMonday { id, ada, oak, elm } = shared_monday()
    elms_visit = visit_cancellation(elm, id)
    for other in [oak, author("Bea")] {
      shown = other.send(Server.schedule.of_tour(id))
      expect shown.if_canceled is none and not shown.may_edit
      expect other.send(cancellation(ada, id)) fails e and e.kind is :forbidden
      expect other.send(elms_visit) fails e and e.kind is :forbidden
    }

    (clerk, _) = invited("clerk", :staff)
    clerk.send(cancellation(clerk, id))
    expect ada.send(Server.tours.upcoming("")).total == 0
    expect ada.send(elms_visit) fails e and e.message == "That visit has already been called off."
  })
}

test "a tour isn't canceled from a screen that hasn't shown its newest school" {
  play(() => {
    SharedMonday { id, ada, .. } = shared_monday()
    from_old_screen = cancellation(ada, id)
    _ = librarian("Ash").send(book(id, april(6), :morning))
    expect ada.send(from_old_screen) fails e and e.message.starts_with("A school has just joined")
  })
}

test "canceling partway through calls off today's visit, but yesterday's is still owed" {
  play(() => {
    (ada, oak, elm) = (author(), librarian("Oak"), librarian("Elm"))
    id = post_tour_for_tomorrow(ada)
    expect oak.send(book(id, march(2), :morning)) == 1150
    expect elm.send(book(id, march(3), :morning)) == 850
    wait(44h)
    entries = ada.send(Server.ledger.of_tour(id))?.entries else []
    expect entries.map(entry => entry.may_cancel) == [false, true]
    expect cancel_school(ada, oak, id) fails e and e.message.contains("has passed")

    ada.send(cancellation(ada, id))
    expect visit_of(oak, id).price == 850 and elm.send(Server.visits.mine_on(id)) is none
  })
}

test "a canceled tour's visits are still owed if the clock is set back" {
  var saved = adas_tour(), db = State {}
  saved.cancel_from(april(6))
  db.tours.insert("1", saved)
  earlier = april(2).start_of_day()
  var ada = saved_state.fake_tx("ada", earlier), oak = saved_state.fake_tx("oak", earlier)
  expect cancel_visit(edit db, edit ada, "1", "1") fails calls.CallError(e)
    and e.message.contains("has passed")
  expect visits.withdraw(edit db, edit oak, "1", "1") fails calls.CallError(e)
    and e.message.contains("too late")
}

// ## Held prices

// The price on each free time, in order.
fn offers_to(school: TestClient, id: Str) -> List<Text> {
  school.open_tab("/tours/{id}").texts(css(".offer strong"))
}

test "a school whose visit was canceled comes back at its price, though the fee rose"
    with test_tabs {
  play(() => {
    SharedMonday { id, ada, oak, elm } = shared_monday()
    edit_tour(ada, id, terms => { terms.costs.fee = 700 })
    since = checkpoint()
    cancel_school(ada, oak, id)
    expect offers_to(oak, id) == ["$775", "$775", "$775", "$1,850"]
    newcomers: List<Text> = ["$1,075", "$1,150", "$1,150", "$1,850"]
    expect offers_to(librarian("Ash"), id) == newcomers

    notice = copy story(oak, id).last() else ""
    expect notice.ends_with(
      "You owe nothing. Your price is held: if you rejoin this tour for a visit that isn't longer, you'll pay $775 at most."
    )
    expect mail_to("Oak", since).has(notice)

    kill()
    start([])
    tab = oak.open_tab("/tours/{id}")
    tab.click("Morning on Mon, Apr 5, $775")
    expect tab.texts(css("dialog .sum dd")) == ["$700", "$300", "$75", "-$300", "$775"]
    tab.click("Commit at $775")
    expect tab.is_visible("You're on the tour, at $775 or less.")
    expect tab.texts(css(".price-card .success")) == ["Covered by the author -$300"]
    expect (visit_of(oak, id).ceiling, visit_of(oak, id).price) == (775, 775)
    expect visit_of(elm, id).price == 775
    expect ada.send(Server.ledger.of_tour(id))?.coverage.uncovered == 750

    // Oak can't take a second time, so it's shown what the next school would pay.
    expect offers_to(oak, id) == ["$1,050", "$1,050", "$1,750"]

    cancel_school(ada, oak, id)
    expect oak.send(book(id, april(5), :morning)) fails e
      and e.message.contains("left this tour twice")
    expect (story(oak, id).last() else "").ends_with("You owe nothing.")
    expect offers_to(oak, id) == newcomers
  })
}

test "a school whose price is held pays a newcomer's share if that's lower" with test_tabs {
  play(() => {
    SharedMonday { id, ada, oak, elm } = shared_monday()
    cancel_school(ada, oak, id)
    edit_tour(ada, id, terms => { terms.costs.fee = 300 })
    expect offers_to(oak, id) == ["$675", "$750", "$750", "$1,050"]
    expect oak.send(Server.visits.commit(id, slot_on(5, :morning), 675)) == 675
    expect visit_of(oak, id).ceiling == 675 and visit_of(elm, id).price == 675
  })
}

test "a school's own withdrawal holds no price" with test_tabs {
  play(() => {
    SharedMonday { id, ada, oak, .. } = shared_monday()
    edit_tour(ada, id, terms => { terms.costs.fee = 700 })
    leave(oak, id)
    expect offers_to(oak, id)[0] == "$1,075"
    expect oak.send(Server.visits.commit(id, slot_on(5, :morning), 775)) fails e
      and e.message == "The price has gone up to $1,075, so you haven't been committed."
  })
}

test "the first screen has a school's held price, but its invitation doesn't" with test_tabs {
  play(() => {
    SharedMonday { id, ada, oak, elm } = shared_monday()
    edit_tour(ada, id, terms => { terms.costs.fee = 700 })
    cancel_school(ada, oak, id)
    expect elm.open_tab("/").is_visible("Join from $1,075")
    tab = oak.open_tab("/")
    expect tab.is_visible("Join from $775")
    tab.click("Moon Soup")
    tab.click("Invite a school")
    expect (tab.copied() else "").contains("join from $1,075,")
  })
}

test "an author is warned that a price will be held, or that the school can't return"
    with test_tabs {
  play(() => {
    SharedMonday { id, ada, oak, .. } = shared_monday()
    tab = ada.open_tab("/tours/{id}")
    tab.click("Cancel the visit to Oak School")
    expect tab.has_text(css("dialog"), "Its price, now $775, will be held for it")
    tab.click("Cancel the visit")

    _ = oak.send(book(id, april(6), :morning))
    tab.reload()
    tab.click("Cancel the visit to Oak School")
    expect tab.has_text(css("dialog"), "it won't be able to join again")
    expect not tab.has_text(css("dialog"), "held")
  })
}
