import test_tabs { css }
import server/scenarios { TestClient, checkpoint, wait }
import ../share/money { Usd, dollars }
import ./main { play }
import ./plan { Costs }
import ./roles { Role }
import ./testing/samples { april }
import ./testing/scenes {
  Ending, SharedMonday, book, cancellation, edit_tour, end_visit, leave, mail_to, post_tour,
  shared_monday, story, visit_of,
}
import ./testing/users { author, invited, librarian, school_called, signed_in, with_profile }

with scenarios

test "a librarian sees each step by which their price fell, and why" with test_tabs {
  play(() => {
    SharedMonday { id, ada, oak, elm } = shared_monday()
    edit_tour(ada, id, terms => { terms.costs.travel = 500 })
    leave(elm, id)
    _ = oak.send(book(post_tour(ada), april(6), :morning))

    tab = oak.open_tab("/tours/{id}")
    expect tab.texts(css(".news p")) == [
      "The author changed the costs, so your price fell by $50.",
      "Elm School joined, so your price fell by $375.",
      "You committed at $1,150 (Morning on Mon, Apr 5, 2027).",
    ]
    expect tab.texts(css(".news strong")) == ["$725", "$775", "$1,150"]
    expect (tab.attribute(css(".news li:first-child .gauge div"), "style") else "").contains("63%")
  })
}

test "an author hears who came and went, and each school hears how its visit ended" {
  play(() => {
    SharedMonday { id, ada, oak, elm } = shared_monday()
    leave(elm, id)
    signed_in("admin").send(cancellation(ada, id))
    expect story(ada, id) == [
      "Oak School committed at $1,150 (Morning on Mon, Apr 5, 2027).",
      "Elm School committed at $775 (Afternoon on Mon, Apr 5, 2027).",
      "Elm School withdrew (Afternoon on Mon, Apr 5, 2027). That leaves $525 uncovered in all.",
      "The visit to Oak School was canceled (Morning on Mon, Apr 5, 2027).",
      "This site's staff canceled your tour.",
    ]
    expect story(oak, id).last()
      == "Your visit was canceled (Morning on Mon, Apr 5, 2027). You owe nothing."
    expect story(elm, id).last() == "You withdrew (Afternoon on Mon, Apr 5, 2027). You owe nothing."
    expect story(signed_in("admin"), id).is_empty()
  })
}

test "a price that's cut a cent at a time keeps falling, but its notices stop at 100" {
  set_time_limit(2m)
  play(() => {
    SharedMonday { id, ada, elm, .. } = shared_monday()
    for _ in 0..110 {
      edit_tour(ada, id, terms => { terms.costs.fee -= 0.01 })
    }

    expect visit_of(elm, id).price == 773.90 and story(elm, id).size == 100

    // The news that it mustn't miss still comes.
    ada.send(cancellation(ada, id))
    expect story(elm, id)[100].starts_with("Your visit was canceled")
  })
}

test "a school gets one notice when the fee goes up, and no mail" {
  play(() => {
    (ada, oak) = (author(), librarian("Oak"))
    id = post_tour(ada)
    _ = oak.send(book(id, april(5), :morning))
    wait(20s)
    since = checkpoint()
    edit_tour(ada, id, terms => { terms.listing.cover = :cat })
    expect story(oak, id).size == 1

    edit_tour(ada, id, terms => { terms.costs.fee = 775 })
    expect story(oak, id)[1..] == [
      "The author raised the fee from $400 to $775. Your price won't rise, but it may fall less as others join.",
    ]
    expect mail_to("Oak", since).is_empty()
    expect librarian("Elm").send(book(id, april(5), :afternoon)) == 1150
    expect visit_of(oak, id).price == 1150
  })
}

test "each school on a tour hears of just the costs that rose, in one notice" {
  (travel, night, fee): (Usd, Usd, Usd) =
    (each(1, 600, 600.01), each(2, 150, 160), each(3, 400, 410))
  play(() => {
    SharedMonday { id, ada, oak, elm } = shared_monday()
    ash = librarian("Ash")
    _ = ash.send(book(id, april(6), :morning))
    leave(ash, id)
    edit_tour(ada, id, terms => { terms.costs = Costs { travel, night, fee } })

    changes: List<(Text, Usd, Usd)> = [
      ("travel", 600, travel),
      ("lodging", 150, night),
      ("the fee", 400, fee),
    ]
    rises = changes
      .filter(((_, was, now)) => now > was)
      .map(((name, was, now)) => "{name} from {dollars(was)} to {dollars(now)}")
    for (reader, is_on_tour) in [(oak, true), (elm, true), (ash, false), (ada, false)] {
      told = story(reader, id).filter(text => text.contains("won't rise"))
      expect told.size == if is_on_tour and not rises.is_empty() { 1 } else { 0 }
      for text in told {
        expect rises.all(rise => text.contains(rise))
        expect text.bytes.count(byte => byte == '$') == 2 * rises.size
      }
    }
  })
}

test "notices of higher costs stop at 100 too, even when each edit also cuts the price" {
  set_time_limit(2m)
  play(() => {
    SharedMonday { id, ada, oak, elm } = shared_monday()
    for _ in 0..55 {
      edit_tour(ada, id, terms => {
        terms.costs.travel += 0.02
        terms.costs.fee -= 1
      })
    }

    // Oak began with two notices, and Elm with one.
    expect story(oak, id).size == 100 and story(elm, id).size == 100
  })
}

// A librarian who also has this role on the site.
fn librarian_with(role: Role) -> TestClient {
  with_profile(invited("fir", role).0, school_called("Fir"))
}

test "when staff take down a tour that their own school is on, it isn't called a withdrawal" {
  play(() => {
    (ada, fir) = (author(), librarian_with(:staff))
    id = post_tour(ada)
    _ = fir.send(book(id, april(5), :morning))
    fir.send(cancellation(fir, id))
    expect story(ada, id)[1]
      == "The visit to Fir School was canceled (Morning on Mon, Apr 5, 2027)."
    expect story(fir, id)[1]
      == "Your visit was canceled (Morning on Mon, Apr 5, 2027). You owe nothing."
  })
}

test "both sides are told that a school withdrew exactly when it did" {
  (role, ending, is_own_takedown) = (each(Role.all), each(Ending.all), each(false, true))
  if is_own_takedown and (role is :member or ending is not :takedown) { return }
  play(() => {
    (ada, fir) = (author(), librarian_with(role))
    id = post_tour(ada)
    _ = fir.send(book(id, april(5), :morning))
    end_visit(ending, ada, fir, id, staff: if is_own_takedown { fir } else { none })
    word = if ending is :withdrawal { "withdrew" } else { "was canceled" }
    for reader in [ada, fir] { expect story(reader, id)[1].contains(word) }
  })
}
