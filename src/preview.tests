import tasks
import test_tabs { BrowserTab, css }
import server/scenarios {
  StoredRow, TestClient, anonymous, checkpoint, kill, start, stored_rows, wait,
}
import ./main { play }
import ./posting { Terms }
import ./state { UserName }
import ./testing/samples { april, march, slot_on, usual_terms }
import ./testing/scenes {
  UsualTour, book, cancellation, column, confirming, edit_of, edit_tour, empty_tour, leave,
  mail_count, new_last_day, pledge, post_tour, shares_of, standing, story, taking_back,
  three_schools, visit_of,
}
import ./testing/users { author, edit_profile, librarian, signed_in }
import ./visits

with scenarios

fn look(owner: TestClient, id: Str, change: fn(edit Terms)) -> Preview {
  owner.send(Server.posting.preview_edit(id, edit_of(owner, id, change)))
    else panic("that edit has no figures")
}

// The new prices, and then what would be owed, what would be uncovered, and the falls.
fn Preview.amounts(self) -> (List<Usd>, Usd, Usd, Usd) {
  (@prices.map(it => it.after), @after.coverage.owed, @after.coverage.uncovered, @falls)
}

test "an author is shown what new costs would do, to the cent" {
  play(() => {
    UsualTour { id, ada, .. } = three_schools()
    slip = look(ada, id, terms => { terms.costs.fee = 40 })
    expect slip.amounts() == ([315, 315, 390], 1020, 0, 1080)
    expect (slip.before.coverage.owed, slip.before.coverage.uncovered) == (2100, 0)
    expect slip.prices.map(it => (it.school, Slot { day: it.day, session: it.session }, it.before))
      == [
        ("Oak School", slot_on(5, :morning), 675),
        ("Elm School", slot_on(5, :afternoon), 675),
        ("Ash School", slot_on(6, :morning), 750),
      ]

    cases: List<(Costs, (List<Usd>, Usd, Usd, Usd))> = [
      (Costs { travel: 600, night: 150, fee: 375 }, ([650, 650, 725], 2025, 0, 75)),
      (Costs { travel: 600, night: 150, fee: 450 }, ([675, 675, 750], 2100, 150, 0)),
      (Costs { travel: 300, night: 300, fee: 400 }, ([650, 650, 750], 2050, 50, 50)),
      (Costs { travel: 599.99, night: 150, fee: 400 }, ([675, 675, 749.99], 2099.99, 0, 0.01)),
    ]

    for (costs, amounts) in cases {
      shown = look(ada, id, terms => { terms.costs = costs })
      expect (shown.before.costs, shown.after.costs) == (usual_terms().costs, costs)
      expect shown.amounts() == amounts
    }
  })
}

test "after a withdrawal, a cut that only closes the author's gap shows no falls" {
  play(() => {
    UsualTour { id, ada, elm, .. } = three_schools()
    leave(elm, id)
    shown = look(ada, id, terms => { terms.costs.fee = 300 })
    expect shown.before.coverage.uncovered == 275 and shown.amounts() == ([675, 750], 1425, 75, 0)
  })
}

test "dropping a day shows the pledges that it would lapse, but not one that has run out" {
  play(() => {
    UsualTour { id, ada, oak, elm, ash, fir } = empty_tour()
    _ = elm.send(pledge(id, april(6), :afternoon, 625))
    _ = fir.send(pledge(id, april(6), :morning, 625, until: march(1)))
    _ = oak.send(pledge(id, april(5), :morning, 625))
    wait(24h)
    shown = look(ada, id, terms => { terms.days = [april(9), april(5), april(2)] })
    expect (shown.added_days, shown.dropped_days) == ([april(2), april(9)], [april(6)])
    expect shown.lapsing == [Pledger { school: "Elm School", slot: slot_on(6, :afternoon) }]

    _ = ash.send(pledge(id, april(6), :morning, 625))
    expect look(ada, id, terms => { terms.days = [april(5)] }).lapsing.map(it => it.school)
      == ["Ash School", "Elm School"]
  })
}

test "any cut names the pledges that keep their day, and no other edit does" {
  play(() => {
    UsualTour { id, ada, oak, elm, .. } = empty_tour()
    _ = (
      elm.send(pledge(id, april(6), :morning, 625)),
      oak.send(pledge(id, april(5), :morning, 625)),
    )
    cuts = [
      look(ada, id, terms => { terms.costs.fee = 399.99 }),
      look(ada, id, terms => { terms.costs.travel = 599.99 }),
      look(ada, id, terms => { (terms.costs.night, terms.costs.fee) = (0, 410) }),
    ]

    expect cuts.all(cut => cut.may_join.map(it => it.school) == ["Oak School", "Elm School"])
    expect look(ada, id, terms => { terms.costs.fee = 450 }).may_join.is_empty()
    expect look(ada, id, terms => { terms.days = [april(5)] }).may_join.is_empty()
    both = look(ada, id, terms => { (terms.costs.fee, terms.days) = (40, [april(5)]) })
    expect both.may_join == [Pledger { school: "Oak School", slot: slot_on(5, :morning) }]
    expect both.lapsing == [Pledger { school: "Elm School", slot: slot_on(6, :morning) }]
  })
}

test "there are no figures for an edit that keeps the costs and days, or would be refused" {
  play(() => {
    UsualTour { id, ada, .. } = three_schools()
    retitled = edit_of(ada, id, terms => {
      (terms.listing.title, terms.days) = ("Star Stew", [april(6), april(5)])
    })

    expect ada.send(Server.posting.preview_edit(id, retitled)) is none
    expect look(ada, id, terms => { terms.days = [april(6)] }) fails e
      and e.message == "A school has booked Mon, Apr 5, so that day has to stay."

    cut = edit_of(ada, id, terms => { terms.costs.fee = 375 })
    _ = ada.send(Server.posting.update(id, retitled))
    expect ada.send(Server.posting.preview_edit(id, cut)) fails e and e.code == "changed_elsewhere"
    ada.send(cancellation(ada, id))
    expect look(ada, id, terms => { terms.costs.fee = 375 }) fails e
      and e.message == "This tour has been canceled, so it can't be changed."
  })
}

test "nobody but its author is shown the figures for an edit of a tour" {
  play(() => {
    UsualTour { id, ada, oak, .. } = three_schools()
    asking = Server.posting.preview_edit(id, edit_of(ada, id, terms => { terms.costs.fee = 375 }))
    for other in [oak, author("Bea"), signed_in("admin")] {
      expect other.send(asking) fails e and e.message == "Only this tour's author can do that."
    }

    expect anonymous().send(asking) fails e and e.kind is :signed_out
  })
}

// ## Confirming

fn saved_terms(owner: TestClient, id: Str) -> Terms { owner.send(Server.posting.terms_of(id)) }

test "new costs or days aren't saved with no figures, or with those of another edit" {
  play(() => {
    UsualTour { id, ada, .. } = empty_tour()
    changes = [
      edit_of(ada, id, terms => { terms.costs.fee = 40 }),
      edit_of(ada, id, terms => { terms.costs.travel = 600.01 }),
      edit_of(ada, id, terms => { terms.costs.night = 0 }),
      edit_of(ada, id, terms => { terms.days = [april(5), april(7)] }),
      edit_of(ada, id, terms => { terms.days = [april(5), april(8)] }),
    ]

    for i, change in changes {
      others = ada.send(Server.posting.preview_edit(id, changes[(i + 1) % changes.size]))
      for confirmed in [none, others] {
        expect ada.send(Server.posting.update(id, change, confirmed)) fails e
          and e.code == "unconfirmed"
      }
    }

    expect saved_terms(ada, id) == usual_terms()
  })
}

test "a confirmation is refused just when something that was shown has changed" {
  (event, is_saved): (Str, Bool) = each(
    ("withdrawal", false),
    ("another school at the same time and price", false),
    ("new pledge", false),
    ("pledge taken back", false),
    ("pledge run out", false),
    ("new last day", true),
    ("restart", true),
  )

  play(() => {
    UsualTour { id, ada, oak, elm, ash, fir } = empty_tour()
    _ = oak.send(book(id, april(5), :morning))
    _ = elm.send(pledge(id, april(6), :morning, 625, until: march(1)))
    dropping = confirming(ada, id, terms => { terms.days = [april(5)] })
    match event {
      "withdrawal" => leave(oak, id)
      "another school at the same time and price" => {
        leave(oak, id)
        _ = ash.send(book(id, april(5), :morning))
      }
      "new pledge" => _ = fir.send(pledge(id, april(6), :afternoon, 625))
      "pledge taken back" => elm.send(taking_back(elm, id))
      "pledge run out" => wait(24h)
      "new last day" => _ = elm.send(new_last_day(elm, id, march(9)))
      else => {
        kill()
        start([])
      }
    }

    reply = ada.post_call(dropping)
    expect if is_saved { reply.status() == 200 } else { reply.contains("unconfirmed") }
    expect (saved_terms(ada, id).days == [april(5)]) == is_saved
  })
}

test "when a school commits just as a cut is confirmed, the cut comes first or isn't saved" {
  set_time_limit(5m)
  play(() => {
    UsualTour { id, ada, fir, .. } = three_schools()
    cut = confirming(ada, id, terms => { terms.costs.fee = 375 })
    simulate(only: [], () => {
      replies = tasks.map_index(2, i => {
        if i == 0 { ada.post_call(cut) } else { fir.post_call(book(id, april(6), :afternoon)) }
      })

      is_saved = replies[0].status() == 200
      expect is_saved or replies[0].contains("unconfirmed")
      expect (saved_terms(ada, id).costs.fee, visit_of(fir, id).ceiling)
        == if is_saved { (375, 600) } else { (400, 625) }
    })
  })
}

// ## Through the page

// Opens the tour's form, types a fee, and presses Save.
fn try_fee(owner: TestClient, id: Str, fee: Str) -> BrowserTab {
  tab = owner.open_tab("/tours/{id}/edit")
  tab.type("Fee per half-day", fee)
  tab.click("Save changes")
  tab
}

fn totals(tab: BrowserTab) -> List<Text> { tab.texts(css(".totals div")) }

fn falls_of(amount: Str) -> List<Text> {
  ["Prices would fall by {amount} in all. Putting the costs back won't undo that."]
}

test "an author sees a slip in the fee, goes back, and confirms the right one" with test_tabs {
  play(() => {
    UsualTour { id, ada, oak, elm, ash, .. } = three_schools()
    wait(20s)
    (told, since) = ([oak, elm, ash].map(it => story(it, id)), checkpoint())
    tab = try_fee(ada, id, "40")
    expect tab.texts(css(".terms div")) == ["Fee per half-day $400 → $40"]
    expect column(tab, 1) == [
      "Oak School Morning on Mon, Apr 5, 2027",
      "Elm School Afternoon on Mon, Apr 5, 2027",
      "Ash School Morning on Tue, Apr 6, 2027",
    ]
    expect column(tab, 2) == ["$675", "$675", "$750"] and column(tab, 3) == ["$315", "$315", "$390"]
    expect totals(tab) == ["Schools owe you $2,100 → $1,020", "Left uncovered $0 → $0"]
    expect tab.texts(css(".falls")) == falls_of("$1,080")

    tab.click("Go back")
    expect tab.count(css(".preview")) == 0 and tab.value("Fee per half-day") == "40"
    expect [oak, elm, ash].map(it => visit_of(it, id).price) == [675, 675, 750]
    wait(20s)
    expect [oak, elm, ash].map(it => story(it, id)) == told and since.outgoing_calls("").is_empty()

    tab.type("Fee per half-day", "375")
    tab.click("Save changes")
    expect column(tab, 3) == ["$650", "$650", "$725"]
      and tab.texts(css(".falls")) == falls_of("$75")
    expect totals(tab).has("Schools owe you $2,100 → $2,025")
    tab.click("Confirm and save")
    expect tab.address() == "/tours/{id}" and column(tab, 4) == ["$650", "$650", "$725"]
    expect totals(tab).has("Schools owe you $2,025") and tab.texts(css(".figure")) == ["$0"]
    expect [oak, elm, ash].map(it => story(it, id))
      == told.map(it => it + ["The author changed the costs, so your price fell by $25."])
  })
}

test "looking at an edit changes nothing and sends nothing" with test_tabs {
  play(() => {
    UsualTour { id, ada, fir, .. } = three_schools()
    edit_tour(ada, id, terms => terms.days.push(april(7)))
    _ = fir.send(pledge(id, april(7), :morning, 600))
    wait(1m)
    (rows, since) = (rows_but_sessions(), checkpoint())
    tab = try_fee(ada, id, "40")
    tab.click("Go back")
    tab.type("Fee per half-day", "450")
    tab.click("Wed, Apr 7")
    tab.click("Save changes")
    wait(1m)
    expect tab.count(css(".lapsing li")) == 1
    expect rows_but_sessions() == rows and since.outgoing_calls("").is_empty()
  })
}

// Any request can update when its session was last used.
fn rows_but_sessions() -> List<StoredRow> {
  stored_rows().filter(row => not row.table.starts_with("kit_member_sessions"))
}

test "a higher fee has no warning of falls, and is only announced once confirmed" with test_tabs {
  play(() => {
    UsualTour { id, ada, oak, elm, ash, .. } = three_schools()
    tab = try_fee(ada, id, "450")
    expect column(tab, 3) == ["$675", "$675", "$750"]
      and tab.count(css(".falls, .pledge-warning")) == 0
    expect totals(tab) == ["Schools owe you $2,100 → $2,100", "Left uncovered $0 → $150"]
    expect [oak, elm, ash].all(it => not story(it, id).join("").contains("raised"))
    tab.click("Confirm and save")
    expect [oak, elm, ash].all(it => story(it, id).join("").contains("the fee from $400 to $450"))
  })
}

test "each cost that changes is shown, down to a cent" with test_tabs {
  play(() => {
    UsualTour { id, ada, .. } = three_schools()
    tab = ada.open_tab("/tours/{id}/edit")
    tab.type("Travel, round trip", "300")
    tab.type("Lodging per night", "300")
    tab.click("Save changes")
    expect tab.texts(css(".terms div"))
      == ["Travel, round trip $600 → $300", "Lodging per night $150 → $300"]
    expect totals(tab).has("Left uncovered $0 → $50")
      and tab.texts(css(".falls")) == falls_of("$50")

    tab.press("escape")
    tab.type("Travel, round trip", "599.99")
    tab.type("Lodging per night", "150")
    tab.click("Save changes")
    expect tab.texts(css(".terms div")) == ["Travel, round trip $600 → $599.99"]
    expect column(tab, 3) == ["$675", "$675", "$749.99"]
    expect tab.texts(css(".falls")) == falls_of("$0.01")
  })
}

test "a day is added, and a pledge to it only lapses once dropping it is confirmed" with test_tabs {
  play(() => {
    UsualTour { id, ada, fir, .. } = three_schools()
    tab = ada.open_tab("/tours/{id}/edit")
    tab.click("Wed, Apr 7")
    tab.click("Save changes")
    expect tab.texts(css(".terms div")) == ["Day added Wed, Apr 7, 2027"]
    expect column(tab, 3) == ["$675", "$675", "$750"]
      and totals(tab).has("Left uncovered $0 → $150")
    expect tab.count(css(".falls, .lapsing")) == 0
    tab.click("Confirm and save")

    expect fir.send(pledge(id, april(7), :morning, 600)) is none
    since = checkpoint()
    tab.click("Edit tour")
    tab.click("Wed, Apr 7")
    tab.click("Save changes")
    expect tab.texts(css(".terms div")) == ["Day dropped Wed, Apr 7, 2027"]
    expect tab.texts(css(".lapsing li")) == ["Fir School Morning on Wed, Apr 7, 2027"]
    expect totals(tab).has("Left uncovered $150 → $0")
    tab.click("Go back")
    expect standing(fir, id).waiting is not none and mail_count("Fir", since) == 0

    tab.click("Save changes")
    tab.click("Confirm and save")
    expect mail_count("Fir", since) == 1
      and story(fir, id) == [
        "Your pledge (Morning on Wed, Apr 7, 2027) has lapsed, because the author dropped that day.",
      ]
  })
}

// With a fee of $350, Fir would pay $700.
test "a cut reads the same whether or not it would commit a pledge" with test_tabs {
  limit: Usd = each(699.99, 700)
  play(() => {
    UsualTour { id, ada, oak, elm, fir, .. } = empty_tour()
    _ = (oak.send(book(id, april(5), :morning)), elm.send(book(id, april(5), :afternoon)))
    expect fir.send(pledge(id, april(6), :morning, limit)) is none
    tab = try_fee(ada, id, "350")
    expect column(tab, 3) == ["$725", "$725"] and tab.texts(css(".falls")) == falls_of("$100")
    expect tab.texts(css(".may-join li")) == ["Fir School Morning on Tue, Apr 6, 2027"]
    expect tab.has_text(css(".pledge-warning"), "prices could fall by up to $300 in all, for good.")
    tab.click("Confirm and save")
    expect column(tab, 4) == if limit == 700 { ["$625", "$625", "$700"] } else { ["$725", "$725"] }
  })
}

test "a slip in the fee shows what's at stake, though the schools have only pledged"
    with test_tabs {
  play(() => {
    UsualTour { id, ada, oak, elm, ash, .. } = empty_tour()
    _ = (
      oak.send(pledge(id, april(5), :morning, 625)),
      elm.send(pledge(id, april(5), :afternoon, 625)),
    )
    _ = ash.send(pledge(id, april(6), :morning, 700))
    tab = try_fee(ada, id, "40")
    expect tab.texts(css(".may-join li")) == [
      "Oak School Morning on Mon, Apr 5, 2027",
      "Elm School Afternoon on Mon, Apr 5, 2027",
      "Ash School Morning on Tue, Apr 6, 2027",
    ]
    expect tab.texts(css(".shares")) == shares_of("$2,100", "$1,020")
    expect tab.has_text(
      css(".pledge-warning"),
      "for good. Putting the costs back won't raise the price of a school that this books.",
    )
    expect totals(tab) == ["Schools owe you $0 → $0", "Left uncovered $900 → $900"]
    tab.click("Confirm and save")
    expect [oak, elm, ash].map(it => visit_of(it, id).price) == [315, 315, 390]
  })
}

test "a pledge's share reads the same whether or not the cut would commit it" with test_tabs {
  play(() => {
    UsualTour { ada, oak, elm, .. } = empty_tour()
    var dialogs = List<List<Text>>()
    cases: List<(Usd, Usd?)> = [(625, none), (760, 750)]
    for (limit, booked_at) in cases {
      id = post_tour(ada)
      expect oak.send(book(id, april(5), :morning)) == 1150
      expect elm.send(pledge(id, april(5), :afternoon, limit)) is none
      tab = try_fee(ada, id, "375")
      expect column(tab, 3) == ["$1,125"]
        and tab.has_text(css(".pledge-warning"), "by up to $400 in all")
      expect tab.texts(css(".shares")) == shares_of("$775", "$750")
      dialogs.push(tab.texts(css(".preview")))
      tab.click("Confirm and save")
      expect elm.send(Server.visits.mine_on(id))?.price == booked_at
      expect (standing(elm, id).waiting is none) == (booked_at is not none)
    }

    expect dialogs[0] == dialogs[1]
  })
}

test "with a full day among them, pledges at the least all wait, until a cut books them"
    with test_tabs {
  play(() => {
    UsualTour { id, ada, oak, elm, ash, .. } = empty_tour()
    pledges: List<(TestClient, Slot, Usd)> = [
      (oak, slot_on(5, :full_day), 1150),
      (elm, slot_on(6, :morning), 625),
      (ash, slot_on(6, :afternoon), 625),
    ]

    for (school, slot, limit) in pledges {
      expect standing(school, id).choices.first_where(it => it.slot == slot)?.least == limit
      expect school.send(pledge(id, slot.day, slot.session, limit)) is none
    }

    tab = try_fee(ada, id, "350")
    expect tab.texts(css(".shares")) == shares_of("$2,500", "$2,300")
    tab.click("Confirm and save")
    expect [oak, elm, ash].map(it => visit_of(it, id).price) == [1050, 625, 625]
  })
}

test "a title alone is saved at once, and a refusal comes at once" with test_tabs {
  play(() => {
    UsualTour { id, ada, .. } = three_schools()
    tab = ada.open_tab("/tours/{id}/edit")
    tab.click("Mon, Apr 5")
    tab.click("Save changes")
    expect tab.texts(css(".field-error"))
      == ["A school has booked Mon, Apr 5, so that day has to stay."]
    expect tab.count(css(".preview")) == 0
    tab.click("Mon, Apr 5")
    tab.type("Title", "Star Stew")
    tab.click("Save changes")
    expect tab.texts(css("h1")) == ["Star Stew"]
  })
}

test "a title waits with its fee, and neither is saved if the tour is canceled" with test_tabs {
  is_canceled = each(false, true)
  play(() => {
    (UsualTour { id, ada, .. }, admin) = (three_schools(), signed_in("admin"))
    tab = ada.open_tab("/tours/{id}/edit")
    tab.type("Title", "Star Stew")
    tab.type("Fee per half-day", "375")
    tab.click("Save changes")
    expect saved_terms(ada, id) == usual_terms()
    if is_canceled { admin.send(cancellation(admin, id)) }
    tab.click("Confirm and save")
    Terms { listing, costs, .. } = saved_terms(ada, id)
    expect (listing.title, costs.fee)
      == if is_canceled { ("Moon Soup", 400) } else { ("Star Stew", 375) }
    expect tab.is_visible("This tour has been canceled, so it can't be changed.") == is_canceled
  })
}

test "if a school commits meanwhile, nothing is saved, and the new figures are shown"
    with test_tabs {
  pause = each(0s, 15s)  // The longer one lets the page hear of the school first.
  play(() => {
    UsualTour { id, ada, fir, .. } = three_schools()
    tab = try_fee(ada, id, "375")
    expect fir.send(book(id, april(6), :afternoon)) == 625
    wait(pause)
    expect column(tab, 3) == ["$650", "$650", "$725"] and tab.count(css(".renewed")) == 0
    tab.double_click("Confirm and save")
    expect saved_terms(ada, id).costs.fee == 400
      and tab.has_text(css(".renewed"), "nothing was saved")
    expect column(tab, 2) == List.filled(4, "$625") and column(tab, 3) == List.filled(4, "$600")
    expect totals(tab).has("Schools owe you $2,500 → $2,400")
    expect tab.texts(css(".falls")) == falls_of("$100")

    wait(1s)
    tab.click("Confirm and save")
    expect tab.address() == "/tours/{id}" and saved_terms(ada, id).costs.fee == 375
  })
}

test "new figures are only marked as new until the author goes back" with test_tabs {
  play(() => {
    UsualTour { id, ada, fir, .. } = three_schools()
    tab = try_fee(ada, id, "375")
    _ = fir.send(book(id, april(6), :afternoon))
    tab.click("Confirm and save")
    expect tab.count(css(".renewed")) == 1
    tab.click("Go back")
    tab.click("Save changes")
    expect tab.is_visible("Confirm and save") and tab.count(css(".renewed")) == 0
  })
}

test "pressing Enter twice, or Save twice, confirms nothing" with test_tabs {
  play(() => {
    UsualTour { id, ada, .. } = three_schools()
    tab = ada.open_tab("/tours/{id}/edit")
    tab.type("Fee per half-day", "40")
    tab.press_in("Fee per half-day", "enter")
    wait(1s)
    tab.press("enter")
    tab.click("Go back")
    wait(1s)
    tab.double_click("Save changes")
    expect tab.is_visible("Confirm and save") and saved_terms(ada, id) == usual_terms()
  })
}

test "a confirmation whose reply is lost is saved once, and isn't asked for again" with test_tabs {
  play(() => {
    UsualTour { id, ada, ash, .. } = three_schools()
    tab = try_fee(ada, id, "375")
    tab.set_network(:lost_reply(1))
    tab.click("Confirm and save")
    wait(1m)
    expect tab.address() == "/tours/{id}"
    expect story(ash, id)[1..] == ["The author changed the costs, so your price fell by $25."]
  })
}

// With no pause, the page only learns of the other edit by being refused.
test "after an edit in another tab, saving again gives the figures with both" with test_tabs {
  (is_looking, pause) = (each(true, false), each(0s, 15s))
  play(() => {
    UsualTour { id, ada, .. } = three_schools()
    tab = try_fee(ada, id, "375")
    if not is_looking { tab.click("Go back") }
    edit_tour(ada, id, terms => { terms.costs.travel = 300 })
    wait(pause)
    tab.click(if is_looking { "Confirm and save" } else { "Save changes" })
    expect tab.value("Travel, round trip") == "300.00"
    expect saved_terms(ada, id).costs.fee == 400 and tab.count(css(".preview")) == 0
    expect tab.has_text(css(".form-error"), "this has changed")
    tab.click("Save changes")
    expect tab.texts(css(".terms div")) == ["Fee per half-day $400 → $375"]
    expect column(tab, 2) == ["$575", "$575", "$650"] and column(tab, 3) == ["$550", "$550", "$625"]
  })
}

test "the longest tour, the highest costs and the longest name fit a phone" with test_tabs {
  set_time_limit(5m)
  play(() => {
    (ada, costs) = (author(), Costs { travel: 100_000, night: 100_000, fee: 100_000 })
    terms = Terms { ..usual_terms(), costs, days: april(1).through(april(20)) }
    id = ada.send(Server.posting.post(terms, :eastern))
    name = UserName.of("W".repeat(100)) else panic("that's the longest name")
    for i in 0..39 {
      (school, day, session) = (librarian("s{i}"), 1 + i / 2, Session.all[i % 2])
      edit_profile(school, it => { it.name = name })
      if day < 19 {
        _ = school.send(Server.visits.commit(id, slot_on(day, session), 300_000))
      } else {
        expect school.send(pledge(id, april(day), session, 152_500)) is none
      }
    }

    tab = ada.open_tab("/tours/{id}/edit")
    tab.resize(360, 740)
    tab.type("Fee per half-day", "99,999.99")
    tab.click("Tue, Apr 20")
    tab.click("Save changes")
    expect column(tab, 3).size == 36 and tab.count(css(".lapsing li, .may-join li")) == 3
    expect not tab.overflows_horizontally(css("html, .preview, .preview :is(dl, li, td, .school)"))
    tab.click("Confirm and save")
    expect tab.address() == "/tours/{id}"
  })
}
