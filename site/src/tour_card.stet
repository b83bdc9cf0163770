// A tour in a list, and the pieces of that which its own screen shows too.
import icons { Icon }
import ../../share/days { span_text }
import ../../src/tour { Cover }
import ../../src/tours { Summary }

// `children` gives the amounts at its foot.
pub view TourCard(summary: Summary, children: view()) {
  <li class="card tour-card">
    <BookCover cover={summary.listing.cover}/>
    <div class="words">
      <h2><a href="/tours/{summary.id}">{summary.listing.title}</a></h2>
      <p class="muted">"with {summary.author}"</p>
      <TourFacts summary={summary}/>
    </div>
    <footer>
      <div>children()</div>
      <StatusBadge summary={summary}/>
    </footer>
  </li>
}

pub view TourFacts(summary: Summary) {
  <ul class="facts">
    <li><Icon name={icons.map_pin}/>{summary.listing.region}</li>
    <li><Icon name={icons.calendar}/>{span_text(summary.first_day, summary.last_day)}</li>
    <li><Icon name={icons.school}/>{summary.school_count.with_noun("school", "schools")}</li>
    if summary.pledge_count > 0 {
      <li>
        <Icon name={icons.hourglass}/>
        "{summary.pledge_count.with_noun("pledge", "pledges")} waiting"
      </li>
    }
  </ul>
}

pub view StatusBadge(summary: Summary) {
  match summary.status {
    :open => {
      open = summary.open_half_days.with_noun("half-day", "half-days")
      <span class="badge success">"{open} open"</span>
    }
    :closed => <span class="badge">"Nothing left to book"</span>
    :suspended => <span class="badge warning">"Suspended"</span>
    :finished => <span class="badge">"Ended"</span>
    :canceled => <span class="badge danger">"Canceled"</span>
  }
}

pub view BookCover(cover: Cover) {
  <span class="book book-{cover.name}" aria-hidden="true">
    match cover {
      :rabbit => <Icon name={icons.rabbit}/>
      :rocket => <Icon name={icons.rocket}/>
      :turtle => <Icon name={icons.turtle}/>
      :bird => <Icon name={icons.bird}/>
      :sailboat => <Icon name={icons.sailboat}/>
      :cat => <Icon name={icons.cat}/>
    }
  </span>
}
