// The first screen, which lists the tours that haven't ended.
import ../../share/money { dollars }
import ../../src/profiles
import ../../src/tours
import ./layout { Shell }
import ./profile_screen { ProfileNeeded }
import ./tour_card { TourCard }

view ToursScreen(edit search: Text = "") at "/" in Shell {
  live profile = await Server.profiles.mine()
  live found = await Server.tours.upcoming(@search)

  <title>"Upcoming tours"</title>
  <main class="flow">
    if @profile is none { <ProfileNeeded/> }
    <header>
      <hgroup>
        <h1>"Upcoming tours"</h1>
        <p>"Commit at today's price. It falls as your neighbors join, and it never rises."</p>
      </hgroup>
      <input
        type="search"
        class="search"
        aria-label="Search"
        placeholder="Area, author or title"
        value={edit @search}
      />
      if @profile?.kind == :author { <a class="button primary" href="/post">"Post a tour"</a> }
    </header>
    if @found.tours.is_empty() {
      <p class="empty">
        if @search.is_blank() { "No tours are coming up yet." } else { "No tour matches that." }
      </p>
    }
    <ul class="shelf">
      for summary in @found.tours {
        <TourCard summary={summary}>
          if summary.lowest_price is some(price) {
            <p>"Join from " <strong>{dollars(price)}</strong></p>
          }
        </TourCard>
      }
    </ul>
    if @found.total > @found.tours.size {
      <p class="muted">"These are the soonest of {@found.total} tours. Search to find the rest."</p>
    }
  </main>
}
