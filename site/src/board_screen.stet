// The first screen, which has every car that's for sale or taking backups.
import icons { Icon }
import time { Date }
import extra/data_table/pagination { Pagination }
import ../../share/calendar { day_text }
import ../../share/cars { Body, longest_search }
import ../../share/pricing { aed }
import ../../src/board { Board, Card, Order, Search }
import ./car_picture { CarPicture }
import ./layout { Shell }
import ./listing_controls { availability_text }
import ./wording { from_today }

const budgets = [25_000, 50_000, 75_000, 100_000, 150_000, 250_000]

view BoardScreen(
  edit words: Text = "",
  edit body: Body? = none,
  edit budget: Int? = none,
  edit order: Order = :leaving_soonest,
  edit page: Int = 1,
) at "/" in Shell {
  live found = await Server.board.find(Search {
    words: @words.first_chars(longest_search),  // An address can hold more than the field does.
    body: @body,
    budget: @budget,
    order: @order,
    page: @page,
  })

  <hgroup>
    <h1>"Cars whose owners are flying out"</h1>
    <p>
      "Every day that you can wait is a day that they don't have to rent. So offer a later handover, and pay less."
    </p>
  </hgroup>
  <div class="filters" role="search" on.input={@page = 1}>
    <input
      type="search"
      aria-label="Search"
      placeholder="Make, model, area"
      maxlength={longest_search}
      value={edit @words}
    />
    <select aria-label="Body" value={edit @body}>
      <option value="">"Any body"</option>
      for choice in Body.all { <option value={choice.name}>{choice.label}</option> }
    </select>
    <select aria-label="Budget" value={edit @budget}>
      <option value="">"Any price"</option>
      for most in budgets { <option value="{most}">"Up to {aed(most)}"</option> }
    </select>
    <select aria-label="Order" value={edit @order}>
      for choice in Order.all { <option value={choice.name}>{choice.label}</option> }
    </select>
  </div>
  if @found.total > 0 {
    <p class="muted" role="status">{count_text(@found)}</p>
  } else if @words.is_blank() and @body is none and @budget is none {
    <p class="empty">"No cars are for sale yet. If you're leaving, yours can be the first."</p>
  } else {
    <p class="empty">"No cars match. Try fewer words or a larger budget."</p>
  }
  <ul class="board">
    for card in @found.cards { <CarCard card={card} today={@found.today}/> }
  </ul>
  if @found.page_count > 1 {
    <Pagination page={@found.page} page_count={@found.page_count} on.change={@page = value}/>
  }
}

fn count_text(board: Board) -> Text {
  for_sale = "{(board.total - board.promised).with_noun("car", "cars")} for sale"
  if board.promised == 0 { for_sale } else { "{for_sale}, and {board.promised} taking backups" }
}

view CarCard(card: Card, today: Date) {
  live car = card.advert.car
  live departure = card.advert.departure

  <li class="card car-card">
    <CarPicture car={@car} cover={card.cover}/>
    <span class="flies">
      <Icon name={icons.plane_takeoff}/>"Flies {from_today(@departure.flight, today)}"
    </span>
    <div class="about">
      <h2><a class="covers" href="/cars/{card.id}">{@car.title()}</a></h2>
      <p class="muted">
        "{@car.kilometers.with_commas()} km · {@car.specs.label} · {card.advert.area}"
      </p>
      if card.is_promised {
        <p><span class="badge warning">{availability_text(:taking_backups)}</span></p>
      }
      <p class="price">{aed(card.advert.asking_price)}</p>
    </div>
    <dl class="stub">
      <div><dt>"Hand over by"</dt><dd>{day_text(@departure.last_safe_day)}</dd></div>
      <div><dt>"A day's wait is worth"</dt><dd>{aed(@departure.daily_rental)}</dd></div>
    </dl>
  </li>
}
