// Scenes run the real main on a simulated network, disk and clock.
import server/rules
import server/scenarios { kill, start }
import ./contacts
import ./schedule
import ./testing/samples { april }
import ./testing/scenes { book, post_tour }
import ./testing/users { author, librarian }

// Starts the server and runs a scene.
pub fn play(scene: fn()) { play_with(main, scene) }

// Put any settings that the server needs here, as in "LIMIT=5".
fn play_with(program: concurrent fn() -> u8, scene: fn()) {
  settings: [Str] = [
    "ADMIN_EMAIL=admin@example.com",
    "ADMIN_PASSWORD=a-password",
    "SMTP={scenarios.mail_relay_address("smtp")}",
    "MAIL_FROM=app@example.com",
    "SITE_URL=https://app.example",
  ]

  scenarios.run(program, settings: settings, scene)
}

// If Ada has joined, this disables her as an earlier release did, in her account alone.
fn disable_ada_the_old_way() {
  with saved_state.Store = database.open(state.store_options) {
    if database.members().by_name("Ada@example.com") is some(ada) {
      database.change(rules.no_caller(), (_, tx) => {
        members.disable(edit tx, ada.id, members.allowed_by_app(), database)
      })
    }
  }
}

fn main_after_earlier_release() -> u8 {
  disable_ada_the_old_way() catch _ { return 1 }
  main()
}

test "a tour is suspended if an earlier release disabled its author" with scenarios {
  play_with(main_after_earlier_release, () => {
    (id, oak, elm) = (post_tour(author()), librarian("Oak"), librarian("Elm"))
    _ = oak.send(book(id, april(5), :morning))
    kill()
    start([])
    expect oak.send(Server.schedule.of_tour(id)).summary.status is :suspended
    expect oak.send(Server.contacts.on_tour(id)).is_empty()
    expect elm.send(book(id, april(5), :afternoon)) fails e
      and e.message.contains("account is disabled")
  })
}
