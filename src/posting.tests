import test_tabs { BrowserTab, css, open_blank_tab, open_tab }
import server/scenarios { anonymous, wait }
import ./main { play }
import ./schedule
import ./testing/samples { april, march, usual_terms }
import ./testing/scenes {
  book, cancellation, edit_tour, post_tour, post_tour_for_tomorrow, visit_of,
}
import ./testing/users { author, joined, librarian, sign_in_by_form }
import ./tour { Cover }
import ./tours

with scenarios

test "only an author posts a tour, and only they can edit it" {
  play(() => {
    id = post_tour(author())
    for other in [librarian("Oak"), joined("new")] {
      expect post_tour(other) fails e and e.message == "Only an author can post a tour."
    }

    expect post_tour(anonymous()) fails e and e.kind is :signed_out
    rival = author("Bea")
    expect rival.send(Server.posting.terms_of(id)) fails e and e.kind is :forbidden
    expect rival.send(Server.posting.update(id, Edit.of(usual_terms(), usual_terms()))) fails e
      and e.message == "Only this tour's author can do that."
  })
}

test "days that make no sense are refused, with the reason" {
  play(() => {
    ada = author()
    cases: List<(List<Date>, Text)> = [
      ([], "Pick from 1 to 20 days."),
      (april(1).through(april(21)), "Pick from 1 to 20 days."),
      ([april(5), april(6), april(5)], "Pick each day only once."),
      ([march(1), march(2)], "Mon, Mar 1 has already begun. Pick a later day."),
      ([Date { year: 9999, month: 12, day: 31 }], "Pick days in the next two years."),
    ]

    for (days, reason) in cases {
      expect ada.send(Server.posting.post(Terms { ..usual_terms(), days }, :eastern)) fails e
        and e.message == reason
    }

    // In Hawaii it's still February.
    _ = ada.send(Server.posting.post(Terms { ..usual_terms(), days: [march(1)] }, :hawaii))
  })
}

test "an edit puts the days in order, and doesn't overwrite a newer edit" {
  play(() => {
    ada = author()
    id = post_tour(ada)
    edit_tour(ada, id, terms => { terms.days = [april(9), april(5)] })
    expect ada.send(Server.posting.update(id, Edit.of(usual_terms(), usual_terms()))) fails e
      and e.code == "changed_elsewhere"
    expect ada.send(Server.posting.terms_of(id)).days == [april(5), april(9)]
  })
}

test "a tour is listed, and can be edited, until its last day ends where the schools are" {
  play(() => {
    ada = author()
    id = post_tour_for_tomorrow(ada)
    wait(67h)
    edit_tour(ada, id, terms => { terms.costs.travel = 500 })
    expect ada.send(Server.tours.upcoming("")).tours.map(it => it.status) == [:closed]
    wait(1h)
    expect edit_tour(ada, id, terms => { terms.costs.travel = 400 }) fails e
      and e.message == "This tour has ended, so it can't be changed."
    expect ada.send(Server.tours.upcoming("")).total == 0
  })
}

test "an author can have 200 tours ahead, and has room again when one's last day has passed" {
  set_time_limit(2m)
  play(() => {
    ada = author()
    _ = post_tour_for_tomorrow(ada)
    for _ in 0..198 { _ = post_tour(ada) }
    ada.send(cancellation(ada, post_tour(ada)))
    wait(67h)
    expect post_tour(ada) fails e and e.message.starts_with("You can have at most 200 tours")
    _ = post_tour(author("Bea"))

    wait(1h)
    _ = post_tour(ada)
    expect post_tour(ada) fails e and e.message.starts_with("You can have at most 200 tours")
  })
}

// ## Through the page

test "an author posts a tour, after mending their mistakes" with test_tabs {
  play(() => {
    ada = author()
    tab = ada.open_tab("/")
    tab.click("Post a tour")
    tab.type("Title", "Moon Soup")
    tab.type("Area", "Hudson Valley")
    tab.click("turtle")
    tab.type("The schools' time zone", "Pacific")
    tab.type("Fee per half-day", "400")
    tab.type("Travel, round trip", "-1")
    tab.type("Lodging per night", "150.50")
    tab.click("Post tour")
    expect tab.is_visible("Enter an amount from $0 to $100,000.")
    tab.type("Travel, round trip", "600")
    tab.click("Post tour")
    expect tab.is_visible("Pick from 1 to 20 days.")

    expect tab.is_disabled("Mon, Mar 1")
    tab.click("Next month")
    tab.click("Thu, Apr 1")
    tab.click("Previous month")
    tab.click("Wed, Mar 31")
    expect tab.is_visible("2 days: Mar 31, Apr 1")
    expect tab.texts(css(".sum div"))
      == ["The first school commits at $1,150.50", "With all 4 half-days booked, each pays $625.25"]

    tab.click("Post tour")
    expect tab.texts(css(".date")) == ["Wed Mar 31", "Thu Apr 1"]
    expect tab.count(css(".book-turtle")) == 1
    id = copy ada.send(Server.tours.upcoming("")).tours[0].id
    expect ada.send(Server.schedule.of_tour(id)).zone is :pacific
  })
}

test "an author edits a tour, and is warned about changing its costs" with test_tabs {
  play(() => {
    ada = author()
    tab = ada.open_tab("/tours/{post_tour(ada)}/edit")
    tab.click("Tue, Apr 6")
    tab.click("Fri, Apr 2")
    expect tab.count(css(".alert")) == 0
    tab.type("Travel, round trip", "1,200")
    expect tab.has_text(css(".alert"), "a lower price for good")
    tab.click("Save changes")
    tab.click("Confirm and save")
    expect tab.texts(css(".date")) == ["Fri Apr 2", "Mon Apr 5"]
    expect tab.texts(css(".sharing strong")) == ["$400", "$1,200", "$150"]
  })
}

test "an author is told that higher costs also hold up committed prices" with test_tabs {
  play(() => {
    (ada, oak) = (author(), librarian("Oak"))
    id = post_tour(ada)
    _ = oak.send(book(id, april(5), :morning))
    tab = ada.open_tab("/tours/{id}/edit")
    tab.type("Fee per half-day", "500")
    warning = tab.texts(css(".alert")).join("")
    tab.click("Save changes")
    tab.click("Confirm and save")

    // At the old fee, this would have brought Oak down to $775.
    _ = librarian("Elm").send(book(id, april(5), :afternoon))
    expect visit_of(oak, id).price == 875
    expect warning.contains("fall less") and not warning.contains("only schools that join later")
  })
}

test "an author who unticks a booked day that has begun can tick it again" with test_tabs {
  play(() => {
    ada = author()
    id = post_tour_for_tomorrow(ada)
    expect librarian("Oak").send(book(id, march(2), :morning)) == 1150
    wait(28h)
    tab = ada.open_tab("/tours/{id}/edit")
    tab.type("Title", "Star Stew")
    tab.click("Tue, Mar 2")
    tab.click("Save changes")
    expect tab.is_visible("A school has booked Tue, Mar 2, so that day has to stay.")
    expect not tab.is_disabled("Tue, Mar 2")
    tab.click("Tue, Mar 2")
    tab.click("Save changes")
    expect tab.texts(css("h1")) == ["Star Stew"]
  })
}

test "a second click undoes any click on the calendar, at any point in a tour" with test_tabs {
  days_in = each(0..=3)
  play(() => {
    ada = author()
    terms = Terms { ..usual_terms(), days: [march(2), march(4)] }
    id = ada.send(Server.posting.post(terms, :eastern))
    wait(24h * days_in)
    tab = ada.open_tab("/tours/{id}/edit")
    for day in march(1).through(march(5)) {
      may_have = terms.days.has(day) or day > march(1 + days_in)
      expect tab.is_enabled(day_text(day)) == may_have
      if not may_have { continue }
      for _ in 0..2 {
        expect tab.is_enabled(day_text(day))
        tab.click(day_text(day))
      }

      expect tab.is_visible("2 days: Mar 2, Mar 4")
    }
  })
}

test "the calendar goes by the tour's zone, though the browser is on UTC" with test_tabs {
  play(() => {
    ada = author()
    id = post_tour(ada)
    wait(17h)  // until 9 p.m. Eastern on March 1
    tab = ada.open_tab("/tours/{id}/edit")
    tab.click("Previous month")
    expect tab.is_enabled("Tue, Mar 2")
    tab.click("Tue, Mar 2")
    tab.click("Save changes")
    tab.click("Confirm and save")
    expect ada.send(Server.posting.terms_of(id)).days == [march(2), april(5), april(6)]

    wait(4h)
    tab.visit("/post")
    expect tab.is_disabled("Tue, Mar 2")
    tab.type("The schools' time zone", "Pacific")
    expect tab.is_enabled("Tue, Mar 2")
    tab.type("Title", "Star Stew")
    tab.reload()
    expect tab.value("The schools' time zone") == "pacific" and tab.is_enabled("Tue, Mar 2")
    tab.click("The schools' time zone")  // Until a click or a key, a reloaded page keeps restoring.
    tab.type("The schools' time zone", "Eastern")
    expect tab.is_disabled("Tue, Mar 2")
  })
}

// The hours are just after midnight in UTC, New York, Los Angeles and Honolulu.
test "in any browser, the calendar offers just the days that the server takes" with test_tabs {
  set_time_limit(2m)
  (browser_zone, hours) = (each("UTC", "Asia/Tokyo", "Pacific/Honolulu"), each(15, 20, 23, 25))
  play(() => {
    ada = author()
    wait(1h * hours)
    tab = open_blank_tab()
    tab.set_time_zone(browser_zone)
    tab.visit("/")
    sign_in_by_form(tab, "Ada", "a-password")
    days = march(1).through(march(3))
    for zone in Zone.all {
      taken = days.map(day => {
        ada.post_call(Server.posting.post(Terms { ..usual_terms(), days: [day] }, zone)).status()
          == 200
      })

      tab.visit("/post")
      tab.type("The schools' time zone", zone.label)
      expect days.map(day => tab.is_enabled(day_text(day))) == taken

      id = ada.send(Server.posting.post(Terms { ..usual_terms(), days: [march(9)] }, zone))
      tab.visit("/tours/{id}/edit")
      expect days.map(day => tab.is_enabled(day_text(day))) == taken
    }
  })
}

test "a new tour starts in the browser's zone or else as Eastern, and an edit offers no zone"
    with test_tabs {
  (browser_zone, offered) = each(("America/Boise", "eastern"), ("America/Denver", "mountain"))
  play(() => {
    id = post_tour(author())
    tab = open_blank_tab()
    tab.set_time_zone(browser_zone)
    tab.visit("/post")
    sign_in_by_form(tab, "Ada", "a-password")
    expect tab.value(zone_field) == offered
    tab.visit("/tours/{id}/edit")
    expect tab.is_visible("Save changes") and tab.count(css("select")) == 0
  })
}

test "a librarian isn't given the form to post a tour" with test_tabs {
  play(() => {
    tab = librarian("Oak").open_tab("/post")
    expect tab.is_visible("Only an author can post a tour.") and not tab.is_visible("Post tour")
  })
}

// ## Keeping what was typed

const text_fields: List<Text> = [
  "Title",
  "Area",
  "What a visit is like",
  "Fee per half-day",
  "Travel, round trip",
  "Lodging per night",
]

// All that the tour form holds, but for its zone. The last is its line of days.
fn held_by(tab: BrowserTab) -> List<Text> {
  text_fields.map(it => tab.value(it))
    + Cover.all.filter(it => tab.is_checked(it.name)).map(it => Text(it.name))
    + tab.texts(css(".picked"))
}

const zone_field = "The schools' time zone"

test "a new tour's form comes back whole after a reload, and is blank once it's posted"
    with test_tabs {
  play(() => {
    ada = author()
    tab = ada.open_tab("/post")
    blank = held_by(tab)
    tab.type("Title", "Moon Soup")
    tab.type("Area", "Hudson Valley")
    tab.type("Fee per half-day", "400")
    tab.type("Travel, round trip", "600")
    tab.type("Lodging per night", "150")
    tab.click("turtle")
    tab.type(zone_field, "Pacific")
    for day in ["Mon, Apr 5", "Mon, May 3"] {
      tab.click("Next month")
      tab.click(day)
    }

    tab.reload()
    expect held_by(tab)
      == ["Moon Soup", "Hudson Valley", "", "400", "600", "150", "turtle", "2 days: Apr 5, May 3"]
    expect tab.value(zone_field) == "pacific" and ada.send(Server.tours.upcoming("")).total == 0
    expect tab.is_checked("Mon, Apr 5")

    tab.click("Post tour")
    [posted] = ada.send(Server.tours.upcoming("")).tours else panic("there's one tour")
    expect ada.send(Server.schedule.of_tour(posted.id)).zone is :pacific
    tab.visit("/post")
    expect held_by(tab) == blank and tab.value(zone_field) == "eastern"
  })
}

test "a draft waits through a sign-out, for its own author alone, until it's discarded"
    with test_tabs {
  play(() => {
    _ = (author(), author("Bea"))
    tab = open_tab("/post")
    sign_in_by_form(tab, "Ada", "a-password")
    blank = held_by(tab)
    tab.type("Title", "Star Stew")
    switch_author(tab, "Bea")
    expect held_by(tab) == blank
    switch_author(tab, "Ada")
    expect tab.value("Title") == "Star Stew"

    tab.click("Discard")
    expect held_by(tab) == blank
    tab.reload()
    expect held_by(tab) == blank
  })
}

fn switch_author(tab: BrowserTab, name: Str) {
  tab.click("Sign out")
  sign_in_by_form(tab, name, "a-password")
  tab.click("Post a tour")
}

test "a draft's day that has since begun is refused, and can be unticked" with test_tabs {
  play(() => {
    ada = author()
    tab = ada.open_tab("/post")
    for field in text_fields { tab.type(field, "400") }
    tab.click("Tue, Mar 2")
    tab.click("Next month")
    tab.click("Mon, Apr 5")
    tab.visit("/")
    wait(72h)

    tab.visit("/post")
    tab.click("Post tour")
    expect tab.is_visible("Tue, Mar 2 has already begun. Pick a later day.")
    tab.click("Tue, Mar 2")
    tab.click("Post tour")
    expect tab.texts(css(".date")) == ["Mon Apr 5"]
  })
}

test "an edit comes back after leaving its figures, until it's saved or canceled" with test_tabs {
  (is_reload, is_saved) = (each(true, false), each(false, true))
  play(() => {
    ada = author()
    id = post_tour(ada)
    _ = librarian("Oak").send(book(id, april(5), :morning))
    tab = ada.open_tab("/tours/{id}")
    tab.click("Edit tour")
    fresh = held_by(tab)
    tab.type("Fee per half-day", "375")
    tab.click("Wed, Apr 7")
    tab.click("Save changes")
    if is_reload {
      tab.reload()
    } else {
      tab.back()
      tab.forward()
    }

    expect tab.value("Fee per half-day") == "375" and tab.is_visible("3 days: Apr 5, Apr 6, Apr 7")
    tab.click("Save changes")
    expect tab.texts(css(".terms div"))
      == ["Fee per half-day $400 → $375", "Day added Wed, Apr 7, 2027"]
    expect ada.send(Server.posting.terms_of(id)) == usual_terms()
    if is_saved {
      tab.click("Confirm and save")
      edit_tour(ada, id, terms => { terms = usual_terms() })
      wait(15s)
    } else {
      tab.click("Go back")
      tab.click("Cancel")
    }

    tab.click("Edit tour")
    expect held_by(tab) == fresh
    tab.reload()
    expect held_by(tab) == fresh and ada.send(Server.posting.terms_of(id)) == usual_terms()
  })
}

test "a post whose reply is lost doesn't come back after a reload as one to post again"
    with test_tabs {
  play(() => {
    ada = author()
    tab = ada.open_tab("/post")
    for field in text_fields { tab.type(field, "400") }
    tab.click("Tue, Mar 9")
    tab.set_network(:lost_reply(9))
    tab.click("Post tour")
    tab.set_network(:ok)
    tab.reload()
    wait(1m)
    expect tab.screen().contains("This may already have been saved.") and tab.value("Title") == ""
    expect ada.send(Server.tours.upcoming("")).total == 1
  })
}

test "an edit comes back beside another tab's, even after its confirmation was refused"
    with test_tabs {
  play(() => {
    ada = author()
    id = post_tour(ada)
    tab = ada.open_tab("/tours/{id}/edit")
    tab.type("Fee per half-day", "375")
    tab.click("Save changes")
    _ = librarian("Oak").send(book(id, april(5), :morning))
    tab.click("Confirm and save")
    expect tab.count(css(".renewed")) == 1
    tab.visit("/")
    edit_tour(ada, id, terms => { terms.costs.travel = 300 })
    tab.visit("/tours/{id}/edit")
    expect (tab.value("Fee per half-day"), tab.value("Travel, round trip")) == ("375", "300.00")
    expect ada.send(Server.posting.terms_of(id)).costs.fee == 400
  })
}

test "unticking a month's only day leaves the calendar on that month" with test_tabs {
  play(() => {
    ada = author()
    id = ada.send(
      Server.posting.post(Terms { ..usual_terms(), days: [march(9), april(5)] }, :eastern)
    )
    tab = ada.open_tab("/tours/{id}/edit")
    tab.click("Tue, Mar 9")
    expect tab.is_visible("March 2027") and tab.is_visible("1 day: Apr 5")
  })
}

type FieldIndex = Int where 0 <= it < 6
type DayOfMonth = Int where 2 <= it <= 28
type Entry = amount | words | nothing

type Gesture =
  | enter(FieldIndex, Entry)
  | cover(Cover)
  | zone(Zone)
  | next_month
  | tick(DayOfMonth)
  | look

type Gestures = List<Gesture> where it.size <= 6
type Interruption = reload | back_and_forward | link_and_back

fn Gesture.make(self, tab: BrowserTab, is_new: Bool) {
  if tab.is_visible("Go back") { tab.click("Go back") }
  match self {
    :enter(index, :amount) => tab.type(text_fields[index], "1,2{index}0.5")
    :enter(index, :words) => tab.type(text_fields[index], " 3 hours ")
    :enter(index, :nothing) => tab.type(text_fields[index], "")
    :cover(cover) => tab.click(cover.name)
    :zone(zone) => if is_new { tab.type(zone_field, zone.label) }
    :next_month => tab.click("Next month")
    :tick(day) => tab.click(css(".month label:nth-of-type({day}) input"))
    :look => if not is_new {
      tab.type("Travel, round trip", "599")  // With the old costs and days, this would be saved.
      tab.click("Save changes")
    }
  }
}

test "whatever is done in a tour's form, leaving and coming back loses none of it, and saves none" (
  is_new: Bool,
  rounds: [(Gestures, Interruption); 2],
) with test_tabs {
  set_time_limit(5m)
  play(() => {
    ada = author()
    terms = Terms { ..usual_terms(), days: [march(9), april(5)] }  // So some days can't be picked.
    id = ada.send(Server.posting.post(terms, :eastern))
    tab = ada.open_tab(if is_new { "/" } else { "/tours/{id}" })
    tab.click(if is_new { "Post a tour" } else { "Edit tour" })
    for (gestures, interruption) in rounds {
      for gesture in gestures { gesture.make(tab, is_new) }
      (held, zone) = (held_by(tab), if is_new { tab.value(zone_field) } else { "" })
      match interruption {
        :reload => tab.reload()
        :back_and_forward => {
          tab.back()
          tab.forward()
        }
        :link_and_back => {
          if tab.is_visible("Go back") { tab.click("Go back") }
          tab.click("Profile")
          tab.back()
        }
      }

      expect held_by(tab) == held and (not is_new or tab.value(zone_field) == zone)
    }

    expect ada.send(Server.tours.upcoming("")).total == 1
    expect ada.send(Server.posting.terms_of(id)) == terms
  })
}
