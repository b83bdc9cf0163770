import test_tabs { css, open_tab }
import server/scenarios { anonymous, becomes_true, wait }
import ./account { join_by_form, signed_in }
import ./main { play }
import ./people { set_ada_disabled }
import ./pledging { EmptyTour, empty_tour, pledge }
import ./posting { march, post_tour, post_tour_for_tomorrow }
import ./profiles { author, librarian }
import ./visits { SharedMonday, book, leave, shared_monday, visit_of }

with scenarios, test_tabs

test "a librarian sees who is coming and what each time costs, and commits" {
  play(() => {
    id = post_tour(author())
    _ = librarian("Oak").send(book(id, 5, :morning))
    tab = librarian("Elm").open_tab("/")
    expect tab.is_visible("Join from $775")
    tab.click("Moon Soup")
    expect tab.is_visible("with Ada Quill, traveling from Portland, ME")
    expect tab.texts(css(".date")) == ["Mon Apr 5", "Tue Apr 6"]
    expect tab.texts(css(".sharing strong")) == ["$400", "$600", "$150"]
    expect tab.texts(css(".tile")) == [
      "Morning Oak School Hudson, NY",
      "Afternoon $775 Shares the night",
      "Morning $850",
      "Afternoon $850",
      "Full day $1,250",
    ]

    tab.click("Full day on Tue, Apr 6, $1,250")
    expect tab.texts(css("dialog .sum div")) == [
      "Author's fee $800",
      "Travel, split 2 ways $300",
      "The night, not shared $150",
      "The most you'll pay $1,250",
    ]

    tab.click("Commit at $1,250")
    expect tab.texts(css(".tile.mine")) == ["Full day Elm School Your school"]
    expect tab.is_disabled("Afternoon on Mon, Apr 5, $675") and not tab.is_visible("Not now")
  })
}

test "a price that rises while the dialog is open has to be accepted again" {
  play(() => {
    SharedMonday { id, elm, .. } = shared_monday()
    tab = librarian("Ash").open_tab("/tours/{id}")
    tab.click("Morning on Tue, Apr 6, $750")
    leave(elm, id)
    expect becomes_true(15s, () => tab.is_visible("The price is now $850."))
    expect not tab.is_visible("Commit at $850")
    tab.click("See the new price")
    tab.click("Commit at $850")
    expect tab.is_visible("You're on the tour, at $850 or less.")
  })
}

test "a slow commitment is refused if the price rises on the way" {
  play(() => {
    SharedMonday { id, elm, .. } = shared_monday()
    tab = librarian("Ash").open_tab("/tours/{id}")
    tab.click("Morning on Tue, Apr 6, $750")
    tab.set_network(:late_request(2s))
    tab.click("Commit at $750")
    leave(elm, id)
    wait(15s)
    expect tab.is_visible("The price has gone up to $850, so you haven't been committed.")
    expect tab.count(css(".tile.mine")) == 0
  })
}

test "a commitment from an old screen gets the lower price, once, whatever the network does" {
  play(() => {
    SharedMonday { id, .. } = shared_monday()
    ash = librarian("Ash")
    tab = ash.open_tab("/tours/{id}")
    tab.click("Morning on Tue, Apr 6, $750")
    _ = librarian("Fir").send(book(id, 6, :afternoon))
    tab.set_network(each(:ok, :lost_request(1), :lost_reply(1), :repeat(5s)))
    tab.click("Commit at $750")
    expect becomes_true(45s, () => {
      expect not tab.is_visible("This time is no longer free.")
      tab.is_visible("You're on the tour, at $625 or less.")
    })

    wait(45s)
    expect visit_of(ash, id).ceiling == 625 and tab.count(css(".tile.booked")) == 4
  })
}

test "a day that has begun isn't offered, and an author can't pick a time" {
  play(() => {
    ada = author()
    id = post_tour_for_tomorrow(ada)
    wait(20h)
    tab = ada.open_tab("/tours/{id}")
    expect tab.texts(css(".tile.closed")) == ["Morning Closed", "Afternoon Closed"]
    expect tab.is_disabled("Morning on Wed, Mar 3, $1,150")

    tab.visit("/tours/nowhere")
    expect tab.is_visible("There's no tour at this address.")
    expect anonymous().send(Server.schedule.of_tour(id)) fails e and e.kind is :signed_out
  })
}

test "a librarian is told if a time is taken while they decide" {
  play(() => {
    id = post_tour(author())
    tab = librarian("Oak").open_tab("/tours/{id}")
    tab.click("Full day on Mon, Apr 5, $1,550")
    _ = librarian("Elm").send(book(id, 5, :afternoon))
    expect becomes_true(15s, () => tab.is_visible("This time is no longer free."))
    expect tab.texts(css("dialog button")) == ["Not now"]
  })
}

test "someone who follows an invitation joins, names their school, and is back at that tour" {
  play(() => {
    tab = open_tab("/tours/{post_tour(author())}")
    join_by_form(tab, "oak")
    expect tab.is_disabled("Morning on Mon, Apr 5, $1,150")
    tab.click("Tell us who you are")
    tab.type("School name", "Oak School")
    tab.type("Town", "Hudson, NY")
    tab.click("Save profile")
    tab.click("Morning on Mon, Apr 5, $1,150")
    tab.click("Commit at $1,150")
    expect tab.is_visible("Your price")
  })
}

// ## Pledges

test "everyone sees who has pledged to which time, and only its school sees its terms" {
  play(() => {
    (EmptyTour { id, ada, oak, elm, ash, fir }, admin) = (empty_tour(), signed_in("admin"))
    _ = elm.send(pledge(id, 5, :afternoon, 650))
    _ = oak.send(pledge(id, 5, :morning, 812.34, until: march(17)))
    _ = ash.send(pledge(id, 6, :full_day, 1150, until: march(1)))
    for person in [fir, ada, admin] {
      tab = person.open_tab("/")
      expect tab.texts(css(".facts li"))[2..] == ["0 schools", "3 pledges waiting"]
      tab.click("Moon Soup")
      expect tab.texts(css(".pledged")) == [
        "Morning pledged, not booked: Oak School",
        "Afternoon pledged, not booked: Elm School",
        "Full day pledged, not booked: Ash School",
      ]

      expect tab.count(css(".booked, .pledge-card")) == 0 and tab.count(css(".offer")) == 6
      expect not ["812.34", "81234", "2027-03-17"].any(it => tab.received_text().contains(it))
    }

    tab = oak.open_tab("/tours/{id}")
    expect tab.texts(css(".pledged strong")) == ["Your school", "Elm School", "Ash School"]
    expect tab.texts(css(".pledge-card p")) == [
      "Morning on Mon, Apr 5",
      "$812.34 or less",
      "You aren't booked yet, and owe nothing. Its last day is Wed, Mar 17, 2027. Only your school is shown that and your limit.",
    ]

    expect ["812.34", "2027-03-17"].all(it => tab.received_text().contains(it))

    wait(20h)
    later = ash.open_tab("/tours/{id}")
    expect later.count(css(".pledged")) == 2 and later.is_visible("2 pledges waiting")
    expect later.count(css(".pledge-card")) == 0
      and later.texts(css(".lapse"))
        == ["Your pledge (Full day on Tue, Apr 6, 2027) has lapsed, because its last day ended."]
  })
}

test "a suspended tour still shows its pledges, and a librarian can take one back" {
  play(() => {
    EmptyTour { id, oak, .. } = empty_tour()
    _ = oak.send(pledge(id, 5, :morning, 700))
    set_ada_disabled(signed_in("admin"), true)
    tab = oak.open_tab("/tours/{id}")
    expect tab.is_visible("1 pledge waiting") and tab.count(css(".pledged")) == 1
    expect tab.texts(css(".pledge-card button")) == ["Take it back"]
    tab.click("Take it back")
    expect tab.is_visible("Your pledge is taken back.")
    expect tab.count(css(".pledged, .pledge-card, .lapse")) == 0
  })
}
