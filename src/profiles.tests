import test_tabs { css }
import server/scenarios { TestClient }
import ./main { play }
import ./posting { Terms }
import ./testing/samples { april, usual_terms }
import ./testing/scenes { SharedMonday, book, leave, pledge, post_tour, shared_monday, taking_back }
import ./testing/users { author, edit_profile, joined, librarian, with_profile }
import ./tour { Listing }

test "a newcomer says who they are, and can correct it" with scenarios, test_tabs {
  play(() => {
    ada = joined("ada")
    tab = ada.open_tab("/")
    tab.click("Tell us who you are")
    tab.click("I'm an author")
    tab.type("Name on your books", " ")
    tab.type("Town", "Portland")
    tab.click("Save profile")
    expect tab.is_visible("Enter a name of up to 100 characters.")
    tab.type("Name on your books", "Ada Quill")
    tab.click("Save profile")

    tab.click("Profile")
    tab.type("Town", "Portland, ME")
    tab.click("Save profile")
    expect ada.send(Server.profiles.mine())
      == Details { kind: :author, name: "Ada Quill", town: "Portland, ME" }
  })
}

fn switch_kind(person: TestClient) {
  edit_profile(person, it => {
    it.kind = if it.kind is :school { :author } else { :school }
  })
}

test "an account can switch kinds only until it has been part of a tour" with scenarios {
  play(() => {
    switch_kind(librarian("Ash"))
    SharedMonday { id, ada, oak, elm } = shared_monday()
    leave(elm, id)
    for person in [ada, oak, elm] {
      expect switch_kind(person) fails e and e.message.starts_with("You've been part of a tour")
    }
  })
}

test "a pledge fixes an account as a school" with scenarios {
  play(() => {
    (id, oak) = (post_tour(author()), librarian("Oak"))
    _ = oak.send(pledge(id, april(5), :morning, 700))
    expect switch_kind(oak) fails e and e.message.starts_with("You've been part of a tour")
    oak.send(taking_back(oak, id))
    expect switch_kind(oak) fails e and e.message.starts_with("You've been part of a tour")
  })
}

// Each text is as long as it may be, in the widest letter, with nowhere to break.
fn widest(kind: Kind) -> Details {
  (name, town) = ("W".repeat(100), "W".repeat(80))
  (phone, address, notes) = ("W".repeat(200), "W".repeat(200), "W".repeat(1_000))
  Details { kind, name, town, phone, address, notes }
}

// The screens and dialogs that show those texts.
type Sight =
  | first_screen
  | own_tours
  | tour
  | statement
  | committing
  | pledging
  | withdrawing
  | authors_tour
  | canceling

test "no text that people write runs off a phone's screen" with scenarios, test_tabs {
  sight = each(Sight.all)
  play(() => {
    (ada, oak) =
      (with_profile(joined("Ada"), widest(:author)), with_profile(joined("Oak"), widest(:school)))
    listing = Listing { title: "W".repeat(80), region: "W".repeat(80), about: "W".repeat(1_000) }
    id = ada.send(Server.posting.post(Terms { ..usual_terms(), listing }, :eastern))
    _ = oak.send(book(id, april(5), :morning))
    _ = librarian("Elm").send(book(id, april(5), :afternoon))
    _ = with_profile(joined("Fir"), widest(:school)).send(pledge(id, april(6), :afternoon, 700))

    tab = match sight {
      :first_screen => oak.open_tab("/")
      :own_tours => oak.open_tab("/mine")
      :statement => oak.open_tab("/tours/{id}/statement")
      :tour | :withdrawing => oak.open_tab("/tours/{id}")
      :committing | :pledging => librarian("Ash").open_tab("/tours/{id}")
      :authors_tour | :canceling => ada.open_tab("/tours/{id}")
    }

    tab.resize(390, 800)
    match sight {
      :committing => tab.click("Morning on Tue, Apr 6, $750")
      :pledging => {
        tab.click("Morning on Tue, Apr 6, $750")
        tab.click("Pledge instead")
      }
      :withdrawing => tab.click("Withdraw from this tour")
      :canceling => tab.click("Cancel the visit to {widest(:school).name}")
      else => {}
    }

    for part in ["html", ".card", "dialog", "h1, h2, h3, p"] {
      if tab.count(css(part)) > 0 { expect not tab.overflows_horizontally(css(part)) }
    }
  })
}
