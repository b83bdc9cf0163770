// The author's side of a tour: what's uncovered, and what each school owes.
import extra/data_table
import ../../share/money { dollars }
import ../../share/slots { Slot }
import ../../src/coverage { Coverage }
import ../../src/ledger { Entry }
import ./breakdown { Line }
import ./cancel_buttons { CancelVisitButton }
import ./price_card { Gauge }

pub view CoverageCard(coverage: Coverage) {
  <section class="card stack coverage">
    <h2>"Left uncovered"</h2>
    <div class="row">
      <strong class="figure" role="status">{dollars(coverage.uncovered)}</strong>
      if coverage.uncovered == 0 { <span class="badge success">"Fully covered"</span> }
    </div>
    <Gauge part={coverage.owed} whole={coverage.cost}/>
    if coverage.uncovered > 0 {
      <dl class="sum warning reasons">
        if coverage.unshared_travel > 0 {
          <Line label="Travel with no school" amount={coverage.unshared_travel}/>
        }
        if coverage.empty_nights > 0 {
          <Line label="Nights with no school" amount={coverage.empty_nights}/>
        }
        if coverage.guarantee_cost > 0 {
          <Line label="Keeping prices from rising" amount={coverage.guarantee_cost}/>
        }
      </dl>
    }
    <dl class="sum totals">
      <Line label="Travel, nights and fees" amount={coverage.cost}/>
      <Line label="Schools owe you" amount={coverage.owed} class="total"/>
    </dl>
  </section>
}

pub view LedgerTable(tour_id: Str, entries: List<Entry>) {
  live columns = [
    data_table.column("school", "School", width: 320),
    data_table.column("day", "Visit"),
    data_table.column("ceiling", "Committed at"),
    data_table.column("price", "Owes"),
    data_table.column("gap", "You cover"),
    data_table.actions_column("Cancel"),
  ]
  live table = data_table.table(entries, entry => entry.visit_id, @columns, is_paged: false)

  <section>
    <h2>"What each school owes"</h2>
    <data_table.Table table={@table} label="Schools" empty="No school is on this tour.">
      view cell(entry, field) {
        match field {
          "day" => "{Slot { day: entry.day, session: entry.session }.label()}"
          "ceiling" => "{dollars(entry.ceiling)}"
          "price" => <strong>{dollars(entry.price)}</strong>
          "gap" => <span class={if entry.gap > 0 { "warning" } else { "muted" }}>
            {dollars(entry.gap)}
          </span>
          "actions" => if entry.may_cancel { <CancelVisitButton tour_id={tour_id} entry={entry}/> }
          else => "{entry.school}"
        }
      }
    </data_table.Table>
  </section>
}
