import test_tabs { css, open_tab }
import server/scenarios { anonymous, becomes_true, wait }
import ./main { play }
import ./testing/samples { april, march, slot_on }
import ./testing/scenes {
  SharedMonday, UsualTour, book, empty_tour, figures, leave, pledge, pledge_of, post_tour,
  post_tour_for_tomorrow, shared_monday, standing, visit_of,
}
import ./testing/users { author, join_by_form, librarian, set_ada_disabled, signed_in }

with scenarios, test_tabs

test "a librarian sees who is coming and what each time costs, and commits" {
  play(() => {
    id = post_tour(author())
    _ = librarian("Oak").send(book(id, april(5), :morning))
    tab = librarian("Elm").open_tab("/")
    expect tab.is_visible("Join from $775")
    tab.click("Moon Soup")
    expect tab.is_visible("with Ada Quill, traveling from Portland, ME")
    expect tab.texts(css(".date")) == ["Mon Apr 5", "Tue Apr 6"]
    expect tab.texts(css(".sharing strong")) == ["$400", "$600", "$150"]
    expect tab.texts(css(".tile")) == [
      "Morning Oak School Hudson, NY",
      "Afternoon $775 Shares the night",
      "Morning $850",
      "Afternoon $850",
      "Full day $1,250",
    ]

    tab.click("Full day on Tue, Apr 6, $1,250")
    expect tab.texts(css("dialog .sum div")) == [
      "Author's fee $800",
      "Travel, split 2 ways $300",
      "The night, not shared $150",
      "The most you'll pay $1,250",
    ]

    tab.click("Commit at $1,250")
    expect tab.texts(css(".tile.mine")) == ["Full day Elm School Your school"]
    expect tab.is_disabled("Afternoon on Mon, Apr 5, $675") and not tab.is_visible("Not now")
  })
}

test "a price that rises while the dialog is open has to be accepted again" {
  play(() => {
    SharedMonday { id, elm, .. } = shared_monday()
    tab = librarian("Ash").open_tab("/tours/{id}")
    tab.click("Morning on Tue, Apr 6, $750")
    leave(elm, id)
    expect becomes_true(15s, () => tab.is_visible("The price is now $850."))
    expect not tab.is_visible("Commit at $850")
    tab.click("See the new price")
    tab.click("Commit at $850")
    expect tab.is_visible("You're on the tour, at $850 or less.")
  })
}

test "a slow commitment is refused if the price rises on the way" {
  play(() => {
    SharedMonday { id, elm, .. } = shared_monday()
    tab = librarian("Ash").open_tab("/tours/{id}")
    tab.click("Morning on Tue, Apr 6, $750")
    tab.set_network(:late_request(2s))
    tab.click("Commit at $750")
    leave(elm, id)
    wait(15s)
    expect tab.is_visible("The price has gone up to $850, so you haven't been committed.")
    expect tab.count(css(".tile.mine")) == 0
  })
}

test "a commitment from an old screen gets the lower price, once, whatever the network does" {
  play(() => {
    SharedMonday { id, .. } = shared_monday()
    ash = librarian("Ash")
    tab = ash.open_tab("/tours/{id}")
    tab.click("Morning on Tue, Apr 6, $750")
    _ = librarian("Fir").send(book(id, april(6), :afternoon))
    tab.set_network(each(:ok, :lost_request(1), :lost_reply(1), :repeat(5s)))
    tab.click("Commit at $750")
    expect becomes_true(45s, () => {
      expect not tab.is_visible("This time is no longer free.")
      tab.is_visible("You're on the tour, at $625 or less.")
    })

    wait(45s)
    expect visit_of(ash, id).ceiling == 625 and tab.count(css(".tile.booked")) == 4
  })
}

test "a day that has begun isn't offered, and an author can't pick a time" {
  play(() => {
    ada = author()
    id = post_tour_for_tomorrow(ada)
    wait(20h)
    tab = ada.open_tab("/tours/{id}")
    expect tab.texts(css(".tile.closed")) == ["Morning Closed", "Afternoon Closed"]
    expect tab.is_disabled("Morning on Wed, Mar 3, $1,150")

    tab.visit("/tours/nowhere")
    expect tab.is_visible("There's no tour at this address.")
    expect anonymous().send(Server.schedule.of_tour(id)) fails e and e.kind is :signed_out
  })
}

test "a librarian is told if a time is taken while they decide" {
  play(() => {
    id = post_tour(author())
    tab = librarian("Oak").open_tab("/tours/{id}")
    tab.click("Full day on Mon, Apr 5, $1,550")
    _ = librarian("Elm").send(book(id, april(5), :afternoon))
    expect becomes_true(15s, () => tab.is_visible("This time is no longer free."))
    expect tab.texts(css("dialog button")) == ["Not now"]
  })
}

test "someone who follows an invitation joins, names their school, and is back at that tour" {
  play(() => {
    tab = open_tab("/tours/{post_tour(author())}")
    join_by_form(tab, "oak")
    expect tab.is_disabled("Morning on Mon, Apr 5, $1,150")
    tab.click("Tell us who you are")
    tab.type("School name", "Oak School")
    tab.type("Town", "Hudson, NY")
    tab.click("Save profile")
    tab.click("Morning on Mon, Apr 5, $1,150")
    tab.click("Commit at $1,150")
    expect tab.is_visible("Your price")
  })
}

// ## Pledges

test "everyone sees who has pledged to which time, and only its school sees its terms" {
  set_time_limit(2m)
  play(() => {
    (UsualTour { id, ada, oak, elm, ash, fir }, admin) = (empty_tour(), signed_in("admin"))
    _ = elm.send(pledge(id, april(5), :afternoon, 650))
    _ = oak.send(pledge(id, april(5), :morning, 812.34, until: march(17)))
    _ = ash.send(pledge(id, april(6), :full_day, 1150, until: march(1)))
    for person in [fir, ada, admin] {
      tab = person.open_tab("/")
      expect tab.texts(css(".facts li"))[2..] == ["0 schools", "3 pledges waiting"]
      tab.click("Moon Soup")
      expect tab.texts(css(".pledged")) == [
        "Morning pledged, not booked: Oak School",
        "Afternoon pledged, not booked: Elm School",
        "Full day pledged, not booked: Ash School",
      ]

      expect tab.count(css(".booked, .pledge-card")) == 0 and tab.count(css(".offer")) == 6
      expect not ["812.34", "81234", "2027-03-17"].any(it => tab.received_text().contains(it))
    }

    tab = oak.open_tab("/tours/{id}")
    expect tab.texts(css(".pledged strong")) == ["Your school", "Elm School", "Ash School"]
    expect tab.texts(css(".pledge-card p")) == [
      "Morning on Mon, Apr 5",
      "$812.34 or less",
      "You aren't booked yet, and owe nothing. Its last day is Wed, Mar 17, 2027. Only your school is shown that and your limit.",
    ]

    expect ["812.34", "2027-03-17"].all(it => tab.received_text().contains(it))

    wait(20h)
    later = ash.open_tab("/tours/{id}")
    expect later.count(css(".pledged")) == 2 and later.is_visible("2 pledges waiting")
    expect later.count(css(".pledge-card")) == 0
      and later.texts(css(".lapse"))
        == ["Your pledge (Full day on Tue, Apr 6, 2027) has lapsed, because its last day ended."]
  })
}

test "a suspended tour still shows its pledges, and a librarian can take one back" {
  play(() => {
    UsualTour { id, oak, .. } = empty_tour()
    _ = oak.send(pledge(id, april(5), :morning, 700))
    set_ada_disabled(signed_in("admin"), true)
    tab = oak.open_tab("/tours/{id}")
    expect tab.is_visible("1 pledge waiting") and tab.count(css(".pledged")) == 1
    expect tab.texts(css(".pledge-card button")) == ["Take it back"]
    tab.click("Take it back")
    expect tab.is_visible("Your pledge is taken back.")
    expect tab.count(css(".pledged, .pledge-card, .lapse")) == 0
  })
}

const limit_field = "The most you'll pay"
const last_day_field = "Last day to wait, Eastern time"

test "a librarian sees three prices, is refused too low a limit, and completes a group" {
  play(() => {
    UsualTour { id, oak, elm, ash, fir, .. } = empty_tour()
    _ = oak.send(pledge(id, april(5), :morning, 700))
    _ = elm.send(pledge(id, april(5), :afternoon, 700))
    (tab, oaks) = (fir.open_tab("/tours/{id}"), oak.open_tab("/tours/{id}"))
    tab.click("Afternoon on Tue, Apr 6, $1,150")
    tab.click("Pledge instead")
    expect tab.texts(css("dialog .sum div")) == [
      "Today's price $1,150",
      "If all the other pledges are committed first $750",
      "The least, if each other free half-day is taken $625",
    ]

    _ = ash.send(pledge(id, april(6), :morning, 700))
    expect becomes_true(15s, () => tab.texts(css("dialog dd")) == ["$1,150", "$625", "$625"])
    expect tab.has_text(css("dialog"), "Afternoon on Tue, Apr 6, 2027")
    expect tab.has_text(css("dialog"), "can book your school without asking you again")
    tab.type(limit_field, "624.99")
    tab.click("Pledge")
    expect tab.is_visible("The least that you can pledge for that time is $625.")
    tab.type(limit_field, "700")
    tab.click("Pledge")
    expect tab.is_visible("You're on the tour, at $625 or less.") and not tab.is_visible("Not now")
    expect tab.count(css(".booked")) == 4 and tab.count(css(".pledged")) == 0
    expect becomes_true(15s, () => oaks.texts(css(".figure")) == ["$625"])
  })
}

test "a librarian pledges once, whatever the network does, and then changes and moves it" {
  play(() => {
    UsualTour { id, oak, .. } = empty_tour()
    tab = oak.open_tab("/tours/{id}")
    tab.click("Morning on Tue, Apr 6, $1,150")
    tab.click("Pledge instead")
    tab.type(limit_field, "1,012.34")
    expect tab.value(last_day_field) == "2027-04-05"
    tab.set_network(each(:ok, :lost_request(1), :lost_reply(1), :repeat(5s)))
    tab.click("Pledge")
    expect becomes_true(45s, () => not tab.is_visible("Not now"))
    tab.set_network(:ok)
    wait(45s)
    expect tab.texts(css(".figure")) == ["$1,012.34"] and pledge_of(oak, id).last_day == april(5)

    tab.click("Full day on Mon, Apr 5, $1,550")
    expect tab.is_visible("Committing replaces your pledge.")
    tab.click("Pledge to this time")
    expect (tab.value(limit_field), tab.value(last_day_field)) == ("1012.34", "2027-04-04")
    tab.type(limit_field, "1200")
    tab.click("Save pledge")
    expect tab.texts(css(".pledged")) == ["Full day pledged, not booked: Your school"]

    tab.click("Change pledge")
    tab.type(last_day_field, "2027-03-30")
    tab.click("Save pledge")
    saved = pledge_of(oak, id)
    expect (saved.slot, saved.limit, saved.last_day) == (slot_on(5, :full_day), 1200, march(30))
  })
}

test "a time that another school has pledged to can be booked, but not pledged to" {
  play(() => {
    UsualTour { id, oak, elm, .. } = empty_tour()
    tab = elm.open_tab("/tours/{id}")
    tab.click("Full day on Mon, Apr 5, $1,550")
    tab.click("Pledge instead")
    _ = oak.send(pledge(id, april(5), :morning, 700))
    expect becomes_true(15s, () => tab.is_visible("This time is no longer free to pledge to."))
    expect tab.texts(css("dialog button")) == ["Not now"]
    tab.click("Not now")

    tab.click("Full day on Mon, Apr 5, $1,550")
    expect tab.has_text(css("dialog"), "Another school has pledged to this time")
    expect tab.texts(css("dialog button")) == ["Not now", "Commit at $1,550"]
    tab.click("Commit at $1,550")
    expect tab.count(css(".pledged")) == 0 and standing(oak, id).lapse is not none
  })
}

test "a pledge's dialog says so if its school is booked meanwhile" {
  play(() => {
    UsualTour { id, oak, elm, .. } = empty_tour()
    _ = oak.send(pledge(id, april(5), :morning, 775))
    tab = oak.open_tab("/tours/{id}")
    tab.click("Change pledge")
    _ = elm.send(book(id, april(5), :afternoon))
    expect becomes_true(15s, () => tab.is_visible("Your school is on this tour."))
    expect tab.texts(css("dialog button")) == ["Not now"]
  })
}

test "a slow change or taking back is refused if the pledge is committed on the way" {
  is_change = each(false, true)
  play(() => {
    UsualTour { id, oak, elm, .. } = empty_tour()
    _ = oak.send(pledge(id, april(5), :morning, 812.34))
    tab = oak.open_tab("/tours/{id}")
    if is_change { tab.click("Change pledge") }
    tab.set_network(:late_request(2s))
    tab.click(if is_change { "Save pledge" } else { "Take it back" })
    _ = elm.send(pledge(id, april(5), :afternoon, 775))
    wait(15s)
    expect tab.screen()
      .contains("Your school has been committed to this tour, and its visit stays.")
    expect figures(oak, id) == (775, 775)
  })
}
