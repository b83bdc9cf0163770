import test_tabs { css }
import server/scenarios { wait }
import ./main { play }
import ./posting { Terms }
import ./testing/samples { april, march, usual_terms }
import ./testing/scenes {
  SharedMonday, book, cancellation, leave, pledge, post_tour_for_tomorrow, shared_monday,
  taking_back,
}
import ./testing/users { author, librarian }

with scenarios, test_tabs

test "each person's own screen has their tours, soonest first, and their amounts" {
  play(() => {
    SharedMonday { id, ada, oak, elm } = shared_monday()
    sooner = ada.send(Server.posting.post(Terms { ..usual_terms(), days: [april(1)] }, :eastern))
    _ = oak.send(book(sooner, april(1), :full_day))
    leave(elm, id)

    amounts = css(".tour-card footer p")
    expect oak.open_tab("/mine").texts(amounts)
      == ["$1,550", "Full day on Thu, Apr 1", "$775 down from $1,150", "Morning on Mon, Apr 5"]
    expect ada.open_tab("/mine").texts(amounts)
      == ["You're owed $1,550", "$0 uncovered", "You're owed $775", "$525 uncovered"]

    tab = elm.open_tab("/mine")
    expect tab.is_visible("Your school has no visit coming up.")
    expect tab.texts(css(".past footer p")) == ["Called off. You owe nothing."]
  })
}

test "a tour is listed once for a school that rejoined it, even after it's canceled" {
  play(() => {
    SharedMonday { id, ada, oak, elm } = shared_monday()
    leave(elm, id)
    _ = elm.send(book(id, april(6), :morning))
    expect elm.send(Server.my_tours.list()).current.size == 1

    ada.send(cancellation(ada, id))
    for person in [ada, oak, elm] {
      mine = person.send(Server.my_tours.list())
      expect (mine.current.size, mine.past.size) == (0, 1)
    }
  })
}

test "a tour moves to the past when it ends" {
  play(() => {
    ada = author()
    _ = post_tour_for_tomorrow(ada)
    wait(68h)
    tab = ada.open_tab("/mine")
    expect tab.texts(css(".past .badge")) == ["Ended"] and tab.count(css(".tour-card")) == 1
  })
}

test "a pledge is among a school's visits while it waits, and not in the author's totals" {
  is_taken_back = each(false, true)
  play(() => {
    (SharedMonday { id, ada, elm, .. }, ash) = (shared_monday(), librarian("Ash"))
    leave(elm, id)
    _ = elm.send(pledge(id, april(5), :afternoon, 625, until: march(2)))
    _ = ash.send(pledge(id, april(6), :morning, 700, until: march(2)))
    amounts = css(".tour-card footer p")
    expect ash.open_tab("/mine").texts(amounts) == [
      "Pledged at $700 or less",
      "Morning on Tue, Apr 6",
      "Not booked yet. Waits through Tue, Mar 2.",
    ]
    expect elm.open_tab("/mine").texts(amounts)[0] == "Pledged at $625 or less"
    expect ada.open_tab("/mine").texts(amounts) == ["You're owed $775", "$525 uncovered"]

    if is_taken_back {
      for school in [elm, ash] { school.send(taking_back(school, id)) }
    } else {
      wait(44h)
    }

    expect ash.open_tab("/mine").count(css(".tour-card")) == 0
    expect elm.open_tab("/mine").texts(amounts) == ["Called off. You owe nothing."]
  })
}
