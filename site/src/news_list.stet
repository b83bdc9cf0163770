// The story of a tour so far. A school's prices are drawn as bars, so that it sees them step down.
import locale
import ../../share/money { dollars }
import ../../src/news { Item }
import ./price_card { Gauge }

pub view NewsList(items: [Item]) {
  live highest = items.filter_map(item => item.price).max() else 0

  <section>
    <h2>"The story so far"</h2>
    <ol class="list news">
      for item in items {
        <li>
          <div>
            <p>{item.text}</p>
            <small>{locale.date_time(item.at)}</small>
          </div>
          if item.price is some(price) {
            <span class="step">
              <Gauge part={price} whole={@highest}/>
              <strong class="number">{dollars(price)}</strong>
            </span>
          }
        </li>
      }
    </ol>
  </section>
}
