import test_tabs { css }
import server/scenarios { wait }
import ../share/money { Cost }
import ./main { play }
import ./plan { Costs }
import ./posting { Terms }
import ./testing/samples { april, slot_on, usual_terms }
import ./testing/scenes {
  SharedMonday, UsualTour, book, column, leave, post_tour, shared_monday, three_schools, visit_of,
}
import ./testing/users { author, librarian, signed_in }
import ./visits

with scenarios, test_tabs

test "an author watches their costs get covered, and sees the gap that a withdrawal leaves" {
  play(() => {
    (ada, ash) = (author(), librarian("Ash"))
    id = post_tour(ada)
    tab = ada.open_tab("/tours/{id}")
    expect tab.texts(css(".figure")) == ["$900"] and tab.is_visible("No school is on this tour.")
    expect tab.texts(css(".reasons div"))
      == ["Travel with no school $600", "Nights with no school $300"]

    _ = ash.send(book(id, april(6), :morning))
    _ = librarian("Elm").send(book(id, april(5), :afternoon))
    _ = librarian("Oak").send(book(id, april(5), :morning))
    wait(15s)
    expect tab.texts(css(".figure")) == ["$0"] and tab.is_visible("Fully covered")

    leave(ash, id)
    wait(15s)
    expect tab.texts(css(".figure")) == ["$350"]
    expect (tab.attribute(css(".gauge div"), "style") else "").contains("79%")
    expect tab.texts(css(".reasons div"))
      == ["Nights with no school $150", "Keeping prices from rising $200"]
    expect tab.texts(css(".totals div"))
      == ["Travel, nights and fees $1,700", "Schools owe you $1,350"]
    expect column(tab, 1) == ["Oak School", "Elm School"]
    expect column(tab, 2) == ["Morning on Mon, Apr 5", "Afternoon on Mon, Apr 5"]
    expect column(tab, 3) == ["$675", "$850"]
    expect column(tab, 4) == ["$675", "$675"]
    expect column(tab, 5) == ["$100", "$100"]

    // Dropping the empty day saves its night.
    tab.click("Edit tour")
    tab.click("Tue, Apr 6")
    tab.click("Save changes")
    tab.click("Confirm and save")
    expect tab.texts(css(".figure")) == ["$200"]
  })
}

test "schools that join and withdraw lower a price for good, at the author's cost" {
  play(() => {
    UsualTour { id, ada, oak, elm, ash, fir } = three_schools()
    _ = fir.send(book(id, april(6), :afternoon))
    for school in [elm, ash, fir] { leave(school, id) }
    expect visit_of(oak, id).price == 625
    tab = ada.open_tab("/tours/{id}")
    expect tab.texts(css(".figure")) == ["$675"]
    expect tab.texts(css(".reasons div"))
      == ["Nights with no school $150", "Keeping prices from rising $525"]
  })
}

test "a tab from an earlier release still finds the guarantee's cost under its old name" {
  play(() => {
    SharedMonday { id, ada, elm, .. } = shared_monday()
    leave(elm, id)
    expect ada.post_call(Server.ledger.of_tour(id)).contains(`"held_prices":375`)
  })
}

test "nobody but its author gets a tour's ledger" {
  play(() => {
    SharedMonday { id, oak, .. } = shared_monday()
    for other in [oak, author("Bea"), signed_in("admin")] {
      expect other.send(Server.ledger.of_tour(id)) is none
    }
  })
}

test "the longest tour fills up and balances, at the highest costs and at none" {
  set_time_limit(2m)
  cost: Cost = each(100_000, 0)
  play(() => {
    (ada, costs) = (author(), Costs { travel: cost, night: cost, fee: cost })
    terms = Terms { ..usual_terms(), costs, days: april(1).through(april(20)) }
    id = ada.send(Server.posting.post(terms, :eastern))
    for i in 0..40 {
      slot = slot_on(1 + i % 20, Session.all[i / 20])
      _ = librarian("s{i}").send(Server.visits.commit(id, slot, 300_000))
    }

    Ledger { coverage, entries } = ada.send(Server.ledger.of_tour(id)) else panic("it's Ada's")
    expect coverage.uncovered == 0 and entries.size == 40
    expect entries.all(entry => entry.price == if cost == 0 { 0 } else { 152_500 })
    expect column(ada.open_tab("/tours/{id}"), 1).size == 40
  })
}
