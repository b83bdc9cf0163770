// An author's own tours, or a school's visits and pledges, with the amount that matters on each.
import ../../share/days { day_text }
import ../../share/money { dollars }
import ../../src/my_tours { MyTour }
import ../../src/profiles
import ./layout { Shell }
import ./tour_card { TourCard }

view MyToursScreen() at "/mine" in Shell {
  live profile = await Server.profiles.mine()
  live mine = await Server.my_tours.list()
  live is_author = @profile?.kind == :author
  live title = if @is_author { "My tours" } else { "Our visits" }

  <title>{@title}</title>
  <main class="flow">
    <header>
      <h1>{@title}</h1>
      if @is_author { <a class="button primary" href="/post">"Post a tour"</a> }
    </header>
    if @mine.current.is_empty() {
      <div class="empty">
        if @is_author {
          <p>"Post your dates and costs, and nearby schools can share them."</p>
        } else {
          <p>"Your school has no visit coming up."</p>
          <a class="button primary" href="/">"Find a tour"</a>
        }
      </div>
    }
    <Shelf tours={@mine.current}/>
    if not @mine.past.is_empty() {
      <section class="past"><h2>"Past and called off"</h2><Shelf tours={@mine.past}/></section>
    }
  </main>
}

view Shelf(tours: [MyTour]) {
  <ul class="shelf">
    for tour in tours key tour.summary.id {
      <TourCard summary={tour.summary}>
        match tour.part {
          :author(coverage) => {
            <p>"You're owed " <strong>{dollars(coverage.owed)}</strong></p>
            <p class={if coverage.uncovered > 0 { "warning" } else { "muted" }}>
              "{dollars(coverage.uncovered)} uncovered"
            </p>
          }
          :school(visit) => {
            <p>
              <strong>{dollars(visit.price)}</strong>
              if visit.price < visit.ceiling {
                <span class="success">" down from {dollars(visit.ceiling)}"</span>
              }
            </p>
            <p class="muted">{visit.slot.label()}</p>
          }
          :pledged(pledge) => {
            <p>"Pledged at " <strong>{dollars(pledge.limit)}</strong> " or less"</p>
            <p class="muted">{pledge.slot.label()}</p>
            <p class="muted">"Not booked yet. Waits through {day_text(pledge.last_day)}."</p>
          }
          :left => <p class="muted">"Called off. You owe nothing."</p>
        }
      </TourCard>
    }
  </ul>
}
