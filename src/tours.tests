import test_tabs { css, open_tab }
import server/scenarios
import ./main { play }
import ./posting { Terms }
import ./testing/samples { april, usual_terms }
import ./testing/scenes { SharedMonday, post_tour, shared_monday }
import ./testing/users { author, librarian, sign_in_by_form }

with scenarios, test_tabs

test "the list has the soonest tour first, with its best price, and can be searched" {
  play(() => {
    SharedMonday { oak, .. } = shared_monday()
    listing = Listing { title: "Owl Post", region: "Cape Cod" }
    sooner = Terms { ..usual_terms(), listing, days: [april(1), april(2), april(9)] }
    _ = author("Bea").send(Server.posting.post(sooner, :eastern))

    tab = oak.open_tab("/")
    expect tab.texts(css(".tour-card h2")) == ["Owl Post", "Moon Soup"]
    expect tab.texts(css(".facts li"))
      == ["Cape Cod", "Apr 1–9, 2027", "0 schools", "Hudson Valley", "Apr 5–6, 2027", "2 schools"]
    expect tab.texts(css(".tour-card footer p")) == ["Join from $1,150", "Join from $750"]
    expect tab.texts(css(".tour-card .badge")) == ["6 half-days open", "2 half-days open"]

    tab.type("Search", "hudson ada")
    expect tab.texts(css(".tour-card h2")) == ["Moon Soup"]
    tab.type("Search", "hudson bea")
    expect tab.is_visible("No tour matches that.")
  })
}

test "a visitor has to sign in, and is then told if there are no tours" {
  play(() => {
    (_, tab) = (librarian("oak"), open_tab("/"))
    expect not tab.is_visible("Upcoming tours")
    sign_in_by_form(tab, "oak", "a-password")
    expect tab.is_visible("No tours are coming up yet.")
  })
}

test "a long list says that it's cut short" {
  play(() => {
    ada = author()
    for _ in 0..61 { _ = post_tour(ada) }
    tab = ada.open_tab("/")
    expect tab.count(css(".tour-card")) == 60
    expect tab.is_visible("These are the soonest of 61 tours. Search to find the rest.")
  })
}
