import server/access_test { Customer }
import server/scenarios { Reply, TestClient, anonymous }
import server/two_worlds
import ../share/money { Cost }
import ./account
import ./main { play }
import ./people
import ./posting
import ./profiles
import ./state { ShortText }
import ./testing/samples { april, march, slot_on }
import ./testing/scenes {
  SharedMonday, book, cancel_school, edit_of, edit_tour, new_last_day, pledge, post_tour,
  shared_monday, taking_back,
}
import ./testing/users {
  author, invited, joined, librarian, profile_edit, set_ada_disabled, signed_in,
}
import ./visits

// This fails if a user can see or change what's another's, or use what's only for staff. It finds
// each export by itself. The list is of those that are meant for everyone.
test "each route keeps users apart" with scenarios {
  set_time_limit(5m)
  access_test.run(play, set_up_users, [
    :shared("/_calls/account/join"),
    :shared("/_calls/reset/*"),
    :shared("/_calls/schedule/of_tour"),
    :shared("/_calls/tours/upcoming"),

    // Any school may join any tour, and ask whether it's on one.
    :shared_input("POST /_calls/visits/commit", "tour_id"),
    :shared_input("POST /_calls/visits/mine_on", "tour_id"),

    // It may also pledge to any, and ask what that would cost.
    :shared_input("POST /_calls/pledging/make", "tour_id"),
    :shared_input("POST /_calls/pledging/mine_on", "tour_id"),
  ])
}

// The test above lets a `:shared` route send anything. This one plays a scene twice, changing only
// a secret, and fails if any route then sends an outsider something different.
test "only staff can tell what a member's email address is" with scenarios {
  set_time_limit(5m)
  two_worlds.run(play, worlds => {
    (admin, (bo, _)) = (signed_in("admin"), invited("bo"))
    _ = worlds.secretly_either(
      owner: admin,
      outsiders: [bo, anonymous()],
      () => admin.post_call(Server.people.invite("Ann", "ann@example.com", :member)),
      () => admin.post_call(Server.people.invite("Ann", "amy@example.com", :member)),
    )
  })
}

test "a school's phone number is hidden from all but its author" with scenarios {
  set_time_limit(5m)
  two_worlds.run(play, worlds => {
    (SharedMonday { id, oak, elm, .. }, ash) = (shared_monday(), librarian("Ash"))
    _ = worlds.secretly_either(
      owner: oak,
      outsiders: [elm, ash, author("Bea"), anonymous()],
      () => set_phone(oak, "555-0101"),
      () => set_phone(oak, "555-0199"),
    )

    expect ash.send(pledge(id, april(6), :morning, 700)) is none
  })
}

test "a disabled author's phone number is hidden even from their schools" with scenarios {
  set_time_limit(5m)
  two_worlds.run(play, worlds => {
    SharedMonday { ada, oak, .. } = shared_monday()
    _ = worlds.secretly_either(
      owner: ada,
      outsiders: [oak, librarian("Ash")],
      () => set_phone(ada, "555-0101"),
      () => set_phone(ada, "555-0199"),
    )

    _ = ada.send(Server.profiles.mine())  // Its owner has to read it while she still can.
    set_ada_disabled(signed_in("admin"), true)
  })
}

fn set_phone(person: TestClient, phone: ShortText) -> Reply {
  person.post_call(profile_edit(person, it => { it.phone = phone }))
}

// Someone who watched the costs change could work these out, so the outsiders only look afterward.
test "a school's price and ceiling are hidden from all but its author" with scenarios {
  set_time_limit(5m)
  two_worlds.run(play, worlds => {
    (ada, oak, elm, ash) = (author(), librarian("Oak"), librarian("Elm"), librarian("Ash"))
    id = post_tour(ada)
    _ = worlds.secretly_either(
      owner: oak,
      outsiders: [elm, ash, author("Bea"), signed_in("admin")],
      () => book_during_discount(ada, oak, id, 50),
      () => book_during_discount(ada, oak, id, 100),
    )

    // Elm shares Oak's day, and Ash is refused both Oak's time and too low a price.
    expect elm.send(book(id, april(5), :afternoon)) == 775
    expect ash.send(book(id, april(5), :morning)) fails _
    expect ash.send(Server.visits.commit(id, slot_on(6, :morning), 1)) fails _
    expect ash.send(pledge(id, april(6), :morning, 700)) is none
  })
}

test "a held price is hidden from all but its school and the author" with scenarios {
  set_time_limit(5m)
  two_worlds.run(play, worlds => {
    (ada, oak, elm) = (author(), librarian("Oak"), librarian("Elm"))
    id = post_tour(ada)
    _ = worlds.secretly_either(
      owner: oak,
      outsiders: [elm, signed_in("admin")],
      () => book_during_discount(ada, oak, id, 50),
      () => book_during_discount(ada, oak, id, 100),
    )

    cancel_school(ada, oak, id)
    expect elm.send(Server.visits.commit(id, slot_on(5, :morning), 1)) fails _
    expect elm.send(pledge(id, april(5), :morning, 700)) is none
    expect elm.send(new_last_day(elm, id, march(9))) is none
    elm.send(taking_back(elm, id))
    expect elm.send(Server.visits.withdraw(id, "none")) fails _
  })
}

test "a pledge's limit and last day are hidden from all but its school" with scenarios {
  set_time_limit(5m)
  two_worlds.run(play, worlds => {
    (ada, oak, elm) = (author(), librarian("Oak"), librarian("Elm"))
    id = post_tour(ada)
    _ = worlds.secretly_either(
      owner: oak,
      outsiders: [ada, elm, signed_in("admin")],
      () => oak.post_call(pledge(id, april(5), :morning, 812.34, until: march(17))),
      () => oak.post_call(pledge(id, april(5), :morning, 798.76, until: march(23))),
    )

    // Elm is refused Oak's time, and then waits beside it.
    expect elm.send(pledge(id, april(5), :full_day, 1550)) fails _
    expect elm.send(pledge(id, april(5), :afternoon, 700)) is none
    expect elm.send(new_last_day(elm, id, march(9))) is none
    elm.send(taking_back(elm, id))
  })
}

// Saving a fee of $50 would commit Oak, at $800, in just one of these worlds.
test "an author can't find a pledge's limit by looking at edits" with scenarios {
  set_time_limit(5m)
  two_worlds.run(play, worlds => {
    (ada, oak) = (author(), librarian("Oak"))
    id = post_tour(ada)
    _ = worlds.secretly_either(
      owner: oak,
      outsiders: [ada],
      () => oak.post_call(pledge(id, april(5), :morning, 812.34)),
      () => oak.post_call(pledge(id, april(5), :morning, 798.76)),
    )

    fees: List<Cost> = [0, 48.76, 50, 62.34, 62.35, 450]
    for fee in fees {
      change = edit_of(ada, id, terms => { terms.costs.fee = fee })
      expect ada.send(Server.posting.preview_edit(id, change)) is not none
      expect ada.send(Server.posting.update(id, change)) fails e and e.code == "unconfirmed"
    }
  })
}

// Afterward the tour has its usual costs, and only the school's own figures show the discount.
fn book_during_discount(owner: TestClient, school: TestClient, id: Str, travel: Cost) -> Reply {
  edit_tour(owner, id, terms => { terms.costs.travel = travel })
  reply = school.post_call(book(id, april(5), :morning))
  edit_tour(owner, id, terms => { terms.costs.travel = 600 })
  reply
}

// List what a lower role may use after `except`, so that a route that's added later is refused too.
const only_for_admins = """
  /_calls/people/* except /_calls/people/list /_calls/people/invite /_calls/people/withdraw
  /_calls/people/set_disabled
  """

// This is called for each of two users, on one server. If the test can't make an export work, it
// prints a line to add here, and a release waits for that.
fn set_up_users(name: Str) -> Customer {
  (writer, school) = (author(name), librarian("school-{name}"))
  tour_id = post_tour(writer)
  edit_tour(writer, tour_id, terms => { terms.costs.travel = 500 })
  _ = school.send(book(tour_id, april(5), :morning))
  pledged_id = post_tour(writer)
  _ = school.send(pledge(pledged_id, april(5), :full_day, 1200))
  _ = school.send(new_last_day(school, pledged_id, march(9)))
  school.send(taking_back(school, pledged_id))
  _ = school.send(pledge(pledged_id, april(5), :morning, 700))
  _ = school.send(new_last_day(school, pledged_id, march(9)))

  // This shows the test a call that works. It ends the school's session, so they sign in again.
  school.send(Server.account.change_password("a-password", "a-password"))

  (signed_out, admin) = (joined("old-{name}"), signed_in("admin"))
  expect signed_out.post("/_calls/sign_out", "").status() == 204
  ((clerk, _), (leaver, leaver_id)) =
    (invited("clerk-{name}", :staff), invited("left-{name}", :staff))
  Customer {
    people: [writer, signed_in("school-{name}")],
    staff: [copy admin, copy clerk],  // They may see every user's data.
    staff_only: ["/_calls/people/*"],
    refused: [(signed_out, "/_calls/account/my_name"), (clerk, only_for_admins)],
    leavers: [(leaver, admin.new_call(Server.people.set_disabled(leaver_id, true)))],
  }
}
