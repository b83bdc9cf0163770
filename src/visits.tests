import tasks
import test_tabs { css }
import server/scenarios { anonymous, becomes_true, kill, start, wait }
import ../share/slots { Session }
import ./main { play }
import ./testing/samples { april, march, slot_on }
import ./testing/scenes {
  Ending, SharedMonday, book, cancel_school, edit_tour, end_visit, leave, post_tour,
  post_tour_for_tomorrow, shared_monday, visit_of, withdrawal,
}
import ./testing/users { author, joined, librarian }
import ./tour { Title }

with scenarios

test "a price stays down through a withdrawal, higher costs and a restart" {
  play(() => {
    SharedMonday { id, ada, oak, elm } = shared_monday()
    leave(elm, id)
    edit_tour(ada, id, terms => { terms.costs.fee = 900 })
    kill()
    start([])
    visit = visit_of(oak, id)
    expect (visit.ceiling, visit.price, visit.share.total) == (1150, 775, 1650)
    expect elm.send(Server.visits.mine_on(id)) is none
  })
}

test "a commitment from an old screen goes through only at the same price or a lower one" {
  play(() => {
    SharedMonday { id, elm, .. } = shared_monday()
    ash = librarian("Ash")
    leave(elm, id)
    expect ash.send(Server.visits.commit(id, slot_on(6, :morning), 750)) fails e
      and e.message == "The price has gone up to $850, so you haven't been committed."
    expect ash.send(Server.visits.mine_on(id)) is none

    _ = elm.send(book(id, april(5), :afternoon))
    expect ash.send(Server.visits.commit(id, slot_on(6, :morning), 850)) == 750
  })
}

test "of four schools that race for one morning, exactly one gets it" {
  set_time_limit(5m)
  play(() => {
    id = post_tour(author())
    schools = ["Oak", "Elm", "Ash", "Fir"].map(name => librarian(name))
    simulate(only: [], () => {
      replies = tasks.map_index(4, i => schools[i].post_call(book(id, april(5), :morning)))
      expect replies.count(reply => reply.status() == 200) == 1
      expect replies.count(reply => reply.contains("Another school has just booked")) == 3
    })
  })
}

test "four schools that commit at once to different times end up with the same price" {
  set_time_limit(5m)
  play(() => {
    id = post_tour(author())
    schools = ["Oak", "Elm", "Ash", "Fir"].map(name => librarian(name))
    simulate(only: [], () => {
      _ = tasks.map_index(4, i => {
        schools[i].send(Server.visits.commit(id, slot_on(5 + i / 2, Session.all[i % 2]), 1150))
      })
    })

    expect schools.all(school => visit_of(school, id).price == 625)
  })
}

test "a commitment is saved once, even if the server crashes or its disk fails" {
  set_time_limit(5m)
  play(() => {
    SharedMonday { id, oak, .. } = shared_monday()
    ash = librarian("Ash").with_header("idempotency-key", "one-press")
    _ = simulate(() => ash.post_call(book(id, april(6), :morning)))
    expect ash.send(book(id, april(6), :morning)) == 750
    expect visit_of(oak, id).price == 675
  })
}

test "only a school commits, and only once to a tour" {
  play(() => {
    SharedMonday { id, ada, oak, .. } = shared_monday()
    tuesday = book(id, april(6), :morning)
    expect anonymous().send(tuesday) fails e and e.kind is :signed_out
    for other in [ada, joined("new")] {
      expect other.send(tuesday) fails e and e.message == "Only a school can commit to a tour."
    }

    expect oak.send(tuesday) fails e and e.message == "Your school is already on this tour."
  })
}

test "a withdrawal reaches only the caller's own visit, and only the one that they saw" {
  play(() => {
    SharedMonday { id, oak, elm, .. } = shared_monday()
    leaving = withdrawal(elm, id)
    expect oak.send(leaving) fails e and e.kind is :invalid
    elm.send(leaving)
    expect elm.send(leaving) fails e and e.message == "Your school isn't on this tour."
    _ = elm.send(book(id, april(6), :morning))
    expect elm.send(leaving) fails e and e.message.contains("has booked again")
    expect visit_of(oak, id).share.on_tour == 2
  })
}

test "a school can't keep hopping from day to day" {
  play(() => {
    SharedMonday { id, elm, .. } = shared_monday()
    leave(elm, id)
    _ = elm.send(book(id, april(6), :morning))
    leave(elm, id)
    expect elm.send(book(id, april(5), :afternoon)) fails e
      and e.message.contains("left this tour twice")
  })
}

test "an author can drop an empty day, but not one that a school has booked" {
  play(() => {
    SharedMonday { id, ada, .. } = shared_monday()
    expect edit_tour(ada, id, terms => { terms.days = [april(6)] }) fails e
      and e.message == "A school has booked Mon, Apr 5, so that day has to stay."
    edit_tour(ada, id, terms => { terms.days = [april(5)] })
    expect librarian("Ash").send(book(id, april(6), :morning)) fails e
      and e.message == "The author isn't offering that day any more."
  })
}

test "committing and withdrawing stop at midnight where the schools are" {
  play(() => {
    (id, oak, elm) = (post_tour_for_tomorrow(author()), librarian("Oak"), librarian("Elm"))
    wait(19h)
    expect oak.send(book(id, march(2), :morning)) == 1150
    expect visit_of(oak, id).may_withdraw

    wait(1h)
    too_late = book(id, march(2), :afternoon)
    expect elm.send(too_late) fails e and e.message == "It's too late to book Tue, Mar 2, 2027."
    expect not visit_of(oak, id).may_withdraw
    expect leave(oak, id) fails e and e.message.starts_with("It's too late to withdraw.")

    // Nobody can share Oak's night now, but two schools could still share its travel.
    expect visit_of(oak, id).price_if_full == 750
  })
}

// ## Through the page

test "a librarian watches their price fall, and then hold when a neighbor leaves" with test_tabs {
  play(() => {
    (id, oak, elm) = (post_tour(author()), librarian("Oak"), librarian("Elm"))
    _ = oak.send(book(id, april(5), :morning))
    tab = oak.open_tab("/tours/{id}")
    expect tab.texts(css(".figure")) == ["$1,150"] and tab.count(css(".price-card .badge")) == 0

    _ = elm.send(book(id, april(5), :afternoon))
    expect becomes_true(15s, () => tab.texts(css(".figure")) == ["$775"])
    expect tab.is_visible("Down $375")
    expect (tab.attribute(css(".price-card .gauge div"), "style") else "").contains("67%")
    expect tab.texts(css(".outlook"))
      == ["You committed at $1,150. If a school takes each free half-day, you'll pay $625."]

    leave(elm, id)
    wait(15s)
    expect tab.texts(css(".price-card .sum div")) == [
      "Author's fee $400",
      "Travel, not shared $600",
      "The night, not shared $150",
      "Covered by the author -$375",
      "You owe $775",
    ]
  })
}

test "a librarian is asked before withdrawing" with test_tabs {
  play(() => {
    SharedMonday { id, elm, .. } = shared_monday()
    tab = elm.open_tab("/tours/{id}")
    tab.click("Withdraw from this tour")
    tab.click("Stay")
    expect tab.is_visible("Your price")
    tab.click("Withdraw from this tour")
    tab.click("Withdraw")
    expect tab.is_visible("Your school has withdrawn, and owes nothing.")
    expect tab.is_visible("Pick a time") and not tab.is_visible("Your price")
  })
}

test "a librarian is warned before a withdrawal that bars their school" with test_tabs {
  play(() => {
    SharedMonday { id, ada, elm, .. } = shared_monday()
    cancel_school(ada, elm, id)
    _ = elm.send(book(id, april(6), :morning))
    tab = elm.open_tab("/tours/{id}")
    tab.click("Withdraw from this tour")
    expect tab.has_text(css("dialog"), "it won't be able to join again")
  })
}

test "a school is told that it can rejoin exactly when it then can" with test_tabs {
  earlier: Ending? = each(none, some(:withdrawal), some(:visit_canceled))
  play(() => {
    SharedMonday { id, ada, oak, elm } = shared_monday()
    leave(oak, id)  // Another school's leaving doesn't count.
    if earlier is some(ending) {
      end_visit(ending, ada, elm, id)
      _ = elm.send(book(id, april(6), :morning))
    }

    tab = elm.open_tab("/tours/{id}")
    tab.click("Withdraw from this tour")
    was_promised = tab.has_text(css("dialog"), "can rejoin")
    tab.click("Withdraw")
    expect tab.is_visible("Your school has withdrawn, and owes nothing.")
    has_rejoined = elm.post_call(book(id, april(6), :afternoon)).status() == 200
    expect was_promised == has_rejoined
  })
}

test "once a tour has ended, its price is final" with test_tabs {
  play(() => {
    (id, oak) = (post_tour_for_tomorrow(author()), librarian("Oak"))
    expect oak.send(book(id, march(2), :morning)) == 1150
    wait(68h)
    tab = oak.open_tab("/tours/{id}")
    expect tab.is_visible("Your final price") and tab.is_visible("You committed at $1,150.")
    expect not tab.is_visible("Withdraw from this tour")
    tab.click("Statement")
    expect tab.is_visible("This price is final.")
  })
}

test "a librarian invites a neighbor, and opens a statement for the office" with test_tabs {
  play(() => {
    SharedMonday { id, oak, .. } = shared_monday()
    tab = oak.open_tab("/tours/{id}")
    tab.click("Invite a school")
    invitation = tab.copied() else ""
    expect invitation.contains("join from $750,") and invitation.ends_with("/tours/{id}")

    tab.click("Statement")
    expect tab.is_visible("Morning on Mon, Apr 5, 2027")
    expect tab.texts(css(".sum dd")) == ["$400", "$300", "$75", "$775"]
    expect tab.has_text(css(".alert"), "A purchase order for $775 will cover this visit.")
    leave(oak, id)
    wait(15s)
    expect tab.is_visible("You have no visit on this tour, so you owe nothing.")
  })
}

test "a statement has its own school's fee and night, and not the first school's" with test_tabs {
  play(() => {
    (id, ash) = (shared_monday().id, librarian("Ash"))
    _ = ash.send(book(id, april(6), :full_day))
    expect ash.open_tab("/tours/{id}/statement").texts(css(".sum div")) == [
      "Author's fee $800",
      "Travel, split 3 ways $200",
      "The night, not shared $150",
      "Owed to the author $1,150",
    ]
  })
}

test "a title of 80 letters with no space stays inside the statement on a phone" with test_tabs {
  play(() => {
    SharedMonday { id, ada, oak, .. } = shared_monday()
    title = Title.of("W".repeat(80)) else panic("that's the longest title")
    edit_tour(ada, id, terms => { terms.listing.title = title })
    tab = oak.open_tab("/tours/{id}/statement")
    tab.resize(390, 800)
    expect tab.is_visible("{title}, with Ada Quill")
    expect not tab.overflows_horizontally(css("html, .card, .card h2"))
  })
}
