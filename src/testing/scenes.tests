// What scenes share: the tours that they start from, what people do there, and what they then see.
// A scene runs inside `play`, which is in main.tests, since only that file can start the server.
import calls { Edit, ExportCall, Seen }
import test_tabs { BrowserTab, css }
import time { Date }
import server/scenarios { Checkpoint, TestClient, last_as_reply, wait }
import ../../share/money { Usd }
import ../../share/slots { Session, Slot }
import ../canceling
import ../news
import ../pledging { OwnPledge, Standing }
import ../posting { Terms }
import ../schedule
import ../visits { OwnVisit }
import ./samples { april, march, usual_terms }
import ./users { author, librarian, signed_in }

// ## Tours to start from

// Ada's usual tour, and four schools that may or may not be on it.
pub data UsualTour {
  id: Text,
  ada: TestClient,
  oak: TestClient,
  elm: TestClient,
  ash: TestClient,
  fir: TestClient,
}

// No school is on it yet.
pub fn empty_tour() -> UsualTour {
  ada = author()
  (oak, elm, ash, fir) = (librarian("Oak"), librarian("Elm"), librarian("Ash"), librarian("Fir"))
  UsualTour { id: post_tour(ada), ada, oak, elm, ash, fir }
}

// Oak and Elm share Monday at $675, and Ash has Tuesday morning at $750.
pub fn three_schools() -> UsualTour {
  scene = empty_tour()
  _ = scene.oak.send(book(scene.id, april(5), :morning))
  _ = scene.elm.send(book(scene.id, april(5), :afternoon))
  _ = scene.ash.send(book(scene.id, april(6), :morning))
  scene
}

// Ada's usual tour, on which Oak has Monday morning at $1,150, and then Elm takes the afternoon.
// That brings both to $775.
pub data SharedMonday { id: Text, ada: TestClient, oak: TestClient, elm: TestClient }

pub fn shared_monday() -> SharedMonday {
  (ada, oak, elm) = (author(), librarian("Oak"), librarian("Elm"))
  id = post_tour(ada)
  expect oak.send(book(id, april(5), :morning)) == 1150
  expect elm.send(book(id, april(5), :afternoon)) == 775
  SharedMonday { id, ada, oak, elm }
}

// ## What an author does

pub fn post_tour(owner: TestClient) -> Text {
  owner.send(Server.posting.post(usual_terms(), :eastern))
}

// Its first day begins 20 hours into the scene, and its second and last day ends after 68.
pub fn post_tour_for_tomorrow(owner: TestClient) -> Text {
  owner.send(Server.posting.post(Terms { ..usual_terms(), days: [march(2), march(3)] }, :eastern))
}

// What the tour's form would send.
pub fn edit_of(owner: TestClient, id: Str, change: fn(edit Terms)) -> Edit<Terms> {
  saved = owner.send(Server.posting.terms_of(id))
  var edited = copy saved
  change(edit edited)
  Edit.of(saved, edited)
}

// Looks at an edit's figures, and gives the call that confirms them.
pub fn confirming(owner: TestClient, id: Str, change: fn(edit Terms)) -> ExportCall<Terms> {
  typed = edit_of(owner, id, change)
  Server.posting.update(id, typed, owner.send(Server.posting.preview_edit(id, typed)))
}

pub fn edit_tour(owner: TestClient, id: Str, change: fn(edit Terms)) {
  _ = owner.send(confirming(owner, id, change))
}

// The call that cancels the visit that the school has now.
pub fn visit_cancellation(school: TestClient, id: Str) -> ExportCall<()> {
  Server.canceling.cancel_visit(id, visit_of(school, id).id)
}

pub fn cancel_school(owner: TestClient, school: TestClient, id: Str) {
  owner.send(visit_cancellation(school, id))
}

// The call that cancels the tour, as `owner` sees it now.
pub fn cancellation(owner: TestClient, id: Str) -> ExportCall<()> {
  stakes = owner.send(Server.schedule.of_tour(id)).if_canceled else panic("they can't cancel it")
  Server.canceling.cancel_tour(Seen.of(stakes))
}

// ## What a school does

// Commits to a time, whatever it costs.
pub fn book(tour_id: Str, day: Date, session: Session) -> ExportCall<Usd> {
  Server.visits.commit(tour_id, Slot { day, session }, 9999)
}

pub fn withdrawal(school: TestClient, tour_id: Str) -> ExportCall<()> {
  Server.visits.withdraw(tour_id, visit_of(school, tour_id).id)
}

pub fn leave(school: TestClient, tour_id: Str) { school.send(withdrawal(school, tour_id)) }

pub fn pledge(
  tour_id: Str,
  day: Date,
  session: Session,
  limit: Usd,
  until: Date = march(31),
) -> ExportCall<Usd?> {
  Server.pledging.make(tour_id, Slot { day, session }, limit, until)
}

// Changes only the last day of the pledge that the school has now.
pub fn new_last_day(school: TestClient, id: Str, day: Date) -> ExportCall<Usd?> {
  was = pledge_of(school, id)
  Server.pledging.change(id, was.id, was.slot, was.limit, day)
}

pub fn taking_back(school: TestClient, id: Str) -> ExportCall<()> {
  Server.pledging.take_back(id, pledge_of(school, id).id)
}

// ## How a visit ends

// In a `takedown`, staff cancel the tour.
pub type Ending = withdrawal | visit_canceled | tour_canceled | takedown

// The call that ends the school's visit in this way.
pub fn Ending.call(self, owner: TestClient, school: TestClient, id: Str) -> ExportCall<()> {
  match self {
    :withdrawal => withdrawal(school, id)
    :visit_canceled => visit_cancellation(school, id)
    :tour_canceled | :takedown => cancellation(owner, id)
  }
}

// Has the right person send that call. For a takedown that's the admin, unless `staff` is given.
pub fn end_visit(
  ending: Ending,
  owner: TestClient,
  school: TestClient,
  id: Str,
  staff: TestClient? = none,
) {
  call = ending.call(owner, school, id)
  match ending {
    :withdrawal => school.send(call)
    :visit_canceled | :tour_canceled => owner.send(call)
    :takedown => (staff else signed_in("admin")).send(call)
  }
}

// ## What people see

pub fn visit_of(school: TestClient, tour_id: Str) -> OwnVisit {
  school.send(Server.visits.mine_on(tour_id)) else panic("that school isn't on the tour")
}

// The school's ceiling and price, if it's on the tour.
pub fn figures(school: TestClient, id: Str) -> (Usd, Usd)? {
  school.send(Server.visits.mine_on(id)).map(visit => (visit.ceiling, visit.price))
}

pub fn standing(school: TestClient, id: Str) -> Standing {
  school.send(Server.pledging.mine_on(id))
}

pub fn pledge_of(school: TestClient, id: Str) -> OwnPledge {
  standing(school, id).waiting else panic("that school has no pledge")
}

// The reader's notices about the tour, oldest first.
pub fn story(reader: TestClient, tour_id: Str) -> List<Text> {
  reader.send(Server.news.mine_on(tour_id)).map(item => item.text).reversed()
}

// The lines of the newest mail to them, or no lines if they've had no mail.
pub fn mail_to(name: Str, since: Checkpoint) -> List<Text> {
  wait(20s)
  sent = since.outgoing_calls("MAIL {name}@example.com")
  if sent.is_empty() { return [] }
  last_as_reply(sent).body.lines().map(line => Text(line))
}

pub fn mail_count(name: Str, since: Checkpoint) -> Int {
  wait(20s)
  since.outgoing_calls("MAIL {name}@example.com").size
}

// The cells in one column of the screen's table, counting from 1.
pub fn column(tab: BrowserTab, number: Int) -> List<Text> {
  tab.texts(css("tbody tr > :nth-child({number})")).filter(text => not text.is_empty())
}

// What an edit's dialog says of the pledges that it may commit.
pub fn shares_of(before: Str, after: Str) -> List<Text> {
  [
    "If they all joined, their shares would total {before} at the old costs, and {after} at the new.",
  ]
}
