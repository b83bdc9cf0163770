import calls { Edit }
import server/scenarios { StoredRow, TestClient, anonymous, checkpoint, stored_rows, wait }
import ./account { signed_in }
import ./canceling { cancellation }
import ./main { play }
import ./plan { april, slot_on }
import ./pledging { EmptyTour, empty_tour, pledge }
import ./posting { Terms, edit_of, edit_tour, march, usual_terms }
import ./profiles { author }
import ./visits { book, leave }

with scenarios

// Ada's usual tour, on which Oak and Elm share Monday at $675, and Ash has Tuesday morning at $750.
fn three_schools() -> EmptyTour {
  scene = empty_tour()
  _ = scene.oak.send(book(scene.id, 5, :morning))
  _ = scene.elm.send(book(scene.id, 5, :afternoon))
  _ = scene.ash.send(book(scene.id, 6, :morning))
  scene
}

fn look(owner: TestClient, id: Str, change: fn(edit Terms)) -> Preview {
  owner.send(Server.posting.preview_edit(id, edit_of(owner, id, change)))
    else panic("that edit has no figures")
}

// The new prices, and then what would be owed, what would be uncovered, and the falls.
fn Preview.amounts(self) -> (List<Usd>, Usd, Usd, Usd) {
  (@prices.map(it => it.after), @after.coverage.owed, @after.coverage.uncovered, @falls)
}

test "an author is shown what new costs would do, to the cent" {
  play(() => {
    EmptyTour { id, ada, .. } = three_schools()
    slip = look(ada, id, terms => { terms.costs.fee = 40 })
    expect slip.amounts() == ([315, 315, 390], 1020, 0, 1080)
    expect (slip.before.coverage.owed, slip.before.coverage.uncovered) == (2100, 0)
    expect slip.prices.map(it => (it.school, Slot { day: it.day, session: it.session }, it.before))
      == [
        ("Oak School", slot_on(5, :morning), 675),
        ("Elm School", slot_on(5, :afternoon), 675),
        ("Ash School", slot_on(6, :morning), 750),
      ]

    cases: List<(Costs, (List<Usd>, Usd, Usd, Usd))> = [
      (Costs { travel: 600, night: 150, fee: 375 }, ([650, 650, 725], 2025, 0, 75)),
      (Costs { travel: 600, night: 150, fee: 450 }, ([675, 675, 750], 2100, 150, 0)),
      (Costs { travel: 300, night: 300, fee: 400 }, ([650, 650, 750], 2050, 50, 50)),
      (Costs { travel: 599.99, night: 150, fee: 400 }, ([675, 675, 749.99], 2099.99, 0, 0.01)),
    ]

    for (costs, amounts) in cases {
      shown = look(ada, id, terms => { terms.costs = costs })
      expect (shown.before.costs, shown.after.costs) == (usual_terms().costs, costs)
      expect shown.amounts() == amounts
    }
  })
}

test "after a withdrawal, a cut that only closes the author's gap shows no falls" {
  play(() => {
    EmptyTour { id, ada, elm, .. } = three_schools()
    leave(elm, id)
    shown = look(ada, id, terms => { terms.costs.fee = 300 })
    expect shown.before.coverage.uncovered == 275 and shown.amounts() == ([675, 750], 1425, 75, 0)
  })
}

test "dropping a day shows the pledges that it would lapse, but not one that has run out" {
  play(() => {
    EmptyTour { id, ada, oak, elm, ash, fir } = empty_tour()
    _ = elm.send(pledge(id, 6, :afternoon, 625))
    _ = fir.send(pledge(id, 6, :morning, 625, until: march(1)))
    _ = oak.send(pledge(id, 5, :morning, 625))
    wait(24h)
    shown = look(ada, id, terms => { terms.days = [april(9), april(5), april(2)] })
    expect (shown.added_days, shown.dropped_days) == ([april(2), april(9)], [april(6)])
    expect shown.lapsing == [Pledger { school: "Elm School", slot: slot_on(6, :afternoon) }]

    _ = ash.send(pledge(id, 6, :morning, 625))
    expect look(ada, id, terms => { terms.days = [april(5)] }).lapsing.map(it => it.school)
      == ["Ash School", "Elm School"]
  })
}

test "looking at an edit changes nothing and sends nothing" {
  play(() => {
    EmptyTour { id, ada, fir, .. } = three_schools()
    edit_tour(ada, id, terms => terms.days.push(april(7)))
    _ = fir.send(pledge(id, 7, :morning, 600))
    wait(1m)
    (rows, since) = (rows_but_sessions(), checkpoint())
    _ = look(ada, id, terms => { terms.costs.fee = 40 })
    _ = look(ada, id, terms => { terms.costs.fee = 450 })
    _ = look(ada, id, terms => { terms.days = [april(5), april(6)] })
    wait(1m)
    expect rows_but_sessions() == rows and since.outgoing_calls("").is_empty()
  })
}

// Any request can update when its session was last used.
fn rows_but_sessions() -> List<StoredRow> {
  stored_rows().filter(row => not row.table.starts_with("kit_member_sessions"))
}

test "there are no figures for an edit that keeps the costs and days, or would be refused" {
  play(() => {
    EmptyTour { id, ada, .. } = three_schools()
    retitled = edit_of(ada, id, terms => {
      (terms.listing.title, terms.days) = ("Star Stew", [april(6), april(5)])
    })

    expect ada.send(Server.posting.preview_edit(id, retitled)) is none
    expect look(ada, id, terms => { terms.days = [april(6)] }) fails e
      and e.message == "A school has booked Mon, Apr 5, so that day has to stay."

    cut = edit_of(ada, id, terms => { terms.costs.fee = 375 })
    _ = ada.send(Server.posting.update(id, retitled))
    expect ada.send(Server.posting.preview_edit(id, cut)) fails e and e.code == "changed_elsewhere"
    ada.send(cancellation(ada, id))
    expect look(ada, id, terms => { terms.costs.fee = 375 }) fails e
      and e.message == "This tour has been canceled, so it can't be changed."
  })
}

test "nobody but its author is shown the figures for an edit of a tour" {
  play(() => {
    EmptyTour { id, ada, oak, .. } = three_schools()
    asking = Server.posting.preview_edit(id, edit_of(ada, id, terms => { terms.costs.fee = 375 }))
    for other in [oak, author("Bea"), signed_in("admin")] {
      expect other.send(asking) fails e and e.message == "Only this tour's author can do that."
    }

    expect anonymous().send(asking) fails e and e.kind is :signed_out
  })
}
