// Whatever two accounts keep doing, they mustn't be able to fill the store.
import calls { Seen }
import server/scenarios { TestClient, stored_rows }
import ./canceling
import ./main { play }
import ./pledging
import ./schedule
import ./testing/samples { april }
import ./testing/scenes { book, edit_tour, pledge, post_tour, standing }
import ./testing/users { author, edit_profile, librarian }
import ./tour { Title }
import ./visits

// Each is done to the newest tour, by its author or by one school.
type Chore =
  | post
  | commit
  | cut_costs
  | raise_costs
  | withdraw
  | cancel_visit
  | cancel_tour
  | pledge
  | take_back
  | drop_day
  | retitle
  | rename

data Pair { ada: TestClient, oak: TestClient, newest: Text }

fn Pair.repeat(edit self, chores: [Chore], rounds: Int) {
  for _ in 0..rounds {
    for chore in chores {
      @attempt(chore) catch refusal { expect refusal.kind is :invalid | :forbidden | :not_found }
    }
  }
}

fn Pair.attempt(edit self, chore: Chore) {
  match chore {
    :post => @newest = post_tour(@ada)
    :commit => _ = @oak.send(book(@newest, april(5), :morning))
    :pledge => _ = @oak.send(pledge(@newest, april(6), :morning, 700))
    :take_back => {
      waiting = standing(@oak, @newest).waiting else return
      @oak.send(Server.pledging.take_back(@newest, waiting.id))
    }
    :drop_day => {
      edit_tour(@ada, @newest, terms => { terms.days = [april(5)] })
      edit_tour(@ada, @newest, terms => terms.days.push(april(6)))
    }
    :retitle =>
      edit_tour(@ada, @newest, terms => { terms.listing.title = other_name(terms.listing.title) })
    :rename => edit_profile(@ada, it => { it.name = other_name(it.name) })
    :cut_costs => edit_tour(@ada, @newest, terms => { terms.costs.fee -= 0.01 })
    :raise_costs => edit_tour(@ada, @newest, terms => { terms.costs.fee += 0.01 })
    :withdraw => @oak.send(Server.visits.withdraw(@newest, @visit_id()))
    :cancel_visit => @ada.send(Server.canceling.cancel_visit(@newest, @visit_id()))
    :cancel_tour => {
      stakes = @ada.send(Server.schedule.of_tour(@newest)).if_canceled else return
      @ada.send(Server.canceling.cancel_tour(Seen.of(stakes)))
    }
  }
}

fn other_name(name: Str) -> Title {
  if name == "Soup" { "Stew" } else { "Soup" }
}

fn Pair.visit_id(self) -> Text { @oak.send(Server.visits.mine_on(@newest))?.id else "none" }

// This covers tables that are added later. The library's own have its limits.
fn row_count() -> Int {
  stored_rows().count(row => not row.table.starts_with("kit_"))
}

test "whatever an author and a school keep doing all day, the store stops growing" with scenarios {
  set_time_limit(5m)
  start_with: List<Chore> = each([:commit], [:post, :commit])
  chores =
    start_with + [each(Chore.cut_costs, :raise_costs, :withdraw, :cancel_visit, :cancel_tour)]
  play(() => expect_no_growth(chores))
}

test "however a school's pledges keep ending, the store stops growing" with scenarios {
  set_time_limit(5m)
  ending = each(Chore.take_back, :drop_day)
  play(() => expect_no_growth([:pledge, ending]))
}

test "however often a listing or a profile changes, the store stops growing" with scenarios {
  set_time_limit(5m)
  chores: List<Chore> = each([:commit, :retitle], [:pledge, :retitle], [:commit, :rename])
  play(() => expect_no_growth(chores))
}

fn expect_no_growth(chores: [Chore]) {
  ada = author()
  var pair = Pair { ada, oak: librarian("Oak"), newest: post_tour(ada) }
  pair.repeat(chores, 300)
  before = row_count()
  pair.repeat(chores, 20)
  expect row_count() == before
}
