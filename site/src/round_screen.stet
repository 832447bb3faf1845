// One person's visits, and what to load on the trolley for them.
import messages
import time { Date }
import ../../share/items { Item }
import ../../src/board { Stop }
import ./hand_back_day { HandBackDays }
import ./layout { Shell }
import ./visit_list { Stops }
import ./words { ItemIcon }

table Say     | text: Literal? {
  my_round    | `My round`
  trolley     | `For the trolley today`
  offered     | `Offered, and not taken along yet`
  nothing     | `You have no visits to make.`
  go_to_board | `Claim one on the board`
}

Say is translated

view RoundScreen() at "/round" in Shell {
  live round = await Server.board.my_round()
  live days = Set.of(@round.stops.map(stop => stop.visit.when.day))

  <title>{say(:my_round)}</title>
  <main class="flow round">
    <header><h1>{say(:my_round)}</h1></header>
    if @round.stops.is_empty() {
      <div class="empty">
        <p>{say(:nothing)}</p><a class="button" href="/board">{say(:go_to_board)}</a>
      </div>
    }
    <Trolley stops={@round.stops} today={@round.now.day}/>
    for day in @days key day {
      stops = @round.stops.filter(stop => stop.visit.when.day == day)
      <div class="stack">
        <div class="row round-day">
          <h2>{words.day_name(day, @round.now.day)}</h2>
          <HandBackDays stops={stops} today={@round.now.day}/>
        </div>
        <Stops stops={stops} now={@round.now}/>
      </div>
    }
  </main>
}

view Trolley(stops: [Stop], today: Date) {
  live to_make =
    stops.filter(stop => stop.visit.state.status is :claimed and stop.visit.when.day <= today)
  live load = @to_make.flat_map(stop => stop.visit.errands.map(errand => errand.item))
  live offered = @to_make.flat_map(stop => stop.visit.offers.map(errand => errand.item))

  if not @load.is_empty() {
    <div class="trolley">
      <h2>{say(:trolley)}</h2>
      <ItemCounts items={@load}/>
      if not @offered.is_empty() {
        <div class="offer">
          <small class="muted">{say(:offered)}</small>
          <ItemCounts items={@offered}/>
        </div>
      }
    </div>
  }
}

view ItemCounts(items: [Item]) {
  <ul class="errands">
    for item in Item.all if items.has(item) key item {
      <li class="errand-label">
        <ItemIcon item={item}/>"{words.item_name(item)} × {items.count(it => it == item)}"
      </li>
    }
  </ul>
}
