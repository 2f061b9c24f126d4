// What a seller has been offered for one car, best first.
import fields
import time { Date }
import extra/data_table { column }
import ../../share/calendar { day_text }
import ../../share/pricing { Terms, aed }
import ../../src/negotiations { Summary }
import ../../src/ranking { Offers }
import ./backup_controls { BackupControls }
import ./stages { StageBadge, address_of, explain }
import ./wording { compare, days_text }
import ./worth { Breakdown, DriveBar, DriveLegend }

data Row { rank: Int, buyer: Text, handover: Date, price: Int, rental: Int, kept: Int }
Row is fields.Fields

fn row_of(rank: Int, summary: Summary) -> Row {
  (departure, offer) = (summary.advert.departure, summary.offer)
  Row {
    rank,
    buyer: summary.other_name,
    handover: offer.handover,
    price: offer.price,
    rental: departure.rental_cost(offer.handover),
    kept: departure.value_of(offer),
  }
}

pub view SellersOffers(offers: Offers) {
  if offers.deal is some(deal) {
    <Deal summary={deal}/>
    if not offers.ranked.is_empty() {
      <Ranking ranked={offers.ranked} deal={deal.latest.terms}/>
    } else if deal.takes_backups {
      <p class="empty card">"No backup offers yet. They'll be ranked here by what you keep."</p>
    }
  } else if not offers.ranked.is_empty() {
    <Ranking ranked={offers.ranked}/>
  } else if offers.others.is_empty() {
    <p class="empty card">
      "No offers yet. They'll be ranked here by what you keep after renting."
    </p>
  }
  if not offers.others.is_empty() {
    <ul class="list card" aria-label="Other negotiations">
      for summary in offers.others key summary.position.buyer_id {
        <li>
          <div>
            <a class="covers" href={address_of(summary)}>{summary.other_name}</a>
            <small>{summary.latest.terms.text()}</small>
          </div>
          <StageBadge summary={summary}/>
        </li>
      }
    </ul>
  }
}

view Deal(summary: Summary) {
  <div class="card stack deal">
    <div class="row spread">
      <h2 class="terms"><bdi>{summary.other_name}</bdi>": {summary.latest.terms.text()}"</h2>
      <StageBadge summary={summary}/>
    </div>
    <p role="status">{explain(summary)}</p>
    <Breakdown departure={summary.advert.departure} terms={summary.latest.terms} reader={:seller}/>
    <div class="row">
      <a class="button primary" href={address_of(summary)}>"Open the deal"</a>
      <BackupControls deal={summary}/>
    </div>
  </div>
}

// If there's a `deal`, these are its backups.
view Ranking(ranked: List<Summary>, deal: Terms? = none) {
  live rows = List.filled_by(ranked.size, i => row_of(i + 1, ranked[i]))
  live columns = [
    column("rank", "Rank", cell_class: "wide-only"),
    column("buyer", "Buyer", cell_class: "card-top"),
    column("handover", "Handover"),
    column("price", "Price"),
    column("rental", "Rental"),
    column("kept", "You keep"),
    column("stage", "Status", cell_class: "card-top", has_data: false),
  ]
  live title = if deal is none { "Offers" } else { "Backups" }
  live table = data_table.table(@rows, row => "{row.rank}", @columns, default_sort: "rank")

  <div class="stack">
    <div class="row spread"><h2>"{@title}, by what you keep"</h2><DriveLegend/></div>
    <Upset rows={@rows}/>
    <data_table.Table table={@table} label={@title} class="ranking">
      view cell(row, field) {
        if ranked.get(row.rank - 1) is some(summary) {
          <Cell row={row} field={field} summary={summary} deal={deal}/>
        }
      }
    </data_table.Table>
    if @table.page_count > 1 { <data_table.Footer table={@table}/> }
  </div>
}

view Cell(row: Row, field: Str, summary: Summary, deal: Terms?) {
  departure = summary.advert.departure

  match field {
    "rank" => <span class="rank" class.best={row.rank == 1}>"{row.rank}"</span>
    "buyer" => <a class="row-link" href={address_of(summary)}>{row.buyer}</a>
    "handover" => <div class="handover">
      {day_text(row.handover)}
      <DriveBar departure={departure} handover={row.handover} today={summary.today}/>
    </div>
    "price" => <span class="offered">{aed(row.price)}</span>
    "rental" => <span class="rental">
      "{aed(-row.rental)} "<small>"for {days_text(departure.rental_days(row.handover))}"</small>
    </span>
    "kept" => <span>
      <strong class="kept">{aed(row.kept)}</strong>
      if deal is some(agreed) {
        <small class="gain">"{compare(row.kept, departure.value_of(agreed))} the deal"</small>
      }
    </span>
    else => <StageBadge summary={summary}/>
  }
}

// Says so when the highest price isn't the best offer, which is the mistake that this app prevents.
view Upset(rows: List<Row>) {
  best = rows.first() else return
  highest = rows.min_by(row => (-row.price, row.rank)) else return

  if highest.kept < best.kept {
    <p class="upset">
      <bdi>{highest.buyer}</bdi>" offers {aed(highest.price - best.price)} more, but "
      <strong>
        <bdi>{best.buyer}</bdi>"'s offer leaves you {aed(best.kept - highest.kept)} better off."
      </strong>
    </p>
  }
}
