import test_tabs
import server/scenarios { TestClient }
import ./account { joined }
import ./main { play }
import ./visits { SharedMonday, leave, shared_monday }

// Joins as name@example.com, for a school such as "Oak School".
pub fn librarian(name: Str) -> TestClient {
  with_profile(name, Details { kind: :school, name: "{name} School", town: "Hudson, NY" })
}

pub fn author(name: Str = "Ada") -> TestClient {
  with_profile(name, Details { kind: :author, name: "{name} Quill", town: "Portland, ME" })
}

fn with_profile(name: Str, details: Details) -> TestClient {
  person = joined(name)
  _ = person.send(Server.profiles.save(Edit<Details?>.of(none, details)))
  person
}

test "a newcomer says who they are, and can correct it" with scenarios, test_tabs {
  play(() => {
    ada = joined("ada")
    tab = ada.open_tab("/")
    tab.click("Tell us who you are")
    tab.click("I'm an author")
    tab.type("Name on your books", " ")
    tab.type("Town", "Portland")
    tab.click("Save profile")
    expect tab.is_visible("Enter a name of up to 100 characters.")
    tab.type("Name on your books", "Ada Quill")
    tab.click("Save profile")

    tab.click("Profile")
    tab.type("Town", "Portland, ME")
    tab.click("Save profile")
    expect ada.send(Server.profiles.mine())
      == Details { kind: :author, name: "Ada Quill", town: "Portland, ME" }
  })
}

fn switch_kind(person: TestClient) {
  saved = person.send(Server.profiles.mine()) else panic("they have a profile")
  kind: Kind = if saved.kind is :school { :author } else { :school }
  _ = person.send(Server.profiles.save(Edit<Details?>.of(saved, Details { ..saved, kind })))
}

test "an account can switch kinds only until it has been part of a tour" with scenarios {
  play(() => {
    switch_kind(librarian("Ash"))
    SharedMonday { id, ada, oak, elm } = shared_monday()
    leave(elm, id)
    for person in [ada, oak, elm] {
      expect switch_kind(person) fails e and e.message.starts_with("You've been part of a tour")
    }
  })
}
