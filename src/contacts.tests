import test_tabs { css }
import server/scenarios { TestClient }
import ./main { play }
import ./testing/scenes { SharedMonday, leave, shared_monday }
import ./testing/users { author, librarian, signed_in }

with scenarios

fn names_for(reader: TestClient, tour_id: Str) -> List<Text> {
  reader.send(Server.contacts.on_tour(tour_id)).map(card => card.name)
}

test "contact details pass only between an author and the schools on their tour" {
  play(() => {
    SharedMonday { id, ada, oak, elm } = shared_monday()
    expect names_for(ada, id) == ["Oak School", "Elm School"]
    expect names_for(oak, id) == ["Ada Quill"]

    leave(elm, id)
    expect names_for(ada, id) == ["Oak School"]
    for other in [elm, librarian("Ash"), author("Bea"), signed_in("admin")] {
      expect names_for(other, id).is_empty()
    }
  })
}

test "an author sees how to find a school, and the school how to reach them" with test_tabs {
  play(() => {
    SharedMonday { id, ada, oak, .. } = shared_monday()
    school = oak.open_tab("/profile")
    school.type("Phone", "555-0101")
    school.type("Street address", "1 Acorn Lane")
    school.type("Notes for the author", "Park behind the gym.")
    school.click("Save profile")
    school.click("Moon Soup")
    expect school.texts(css("address > *")) == ["Ada Quill", "Ada@example.com"]

    expect ada.open_tab("/tours/{id}").texts(css("address:first-child p"))
      == ["Oak", "Oak@example.com", "555-0101", "1 Acorn Lane", "Park behind the gym."]
  })
}
