// All of one person's unfinished visits, and what to load on the trolley for them.
import messages
import time { Date }
import ../../share/items { Item }
import ../../src/board { RoomVisit }
import ./hand_back_day { HandBackDays }
import ./layout { Shell }
import ./visit_list { ClaimedCards }
import ./words { ItemIcon }

table Say     | text: Literal? {
  my_round    | `My round`
  trolley     | `For the trolley today`
  offered     | `Offered, and not taken along yet`
  nothing     | `You have no visits to make.`
  go_to_board | `Claim one on the board`
}

Say is translated

view MyRoundScreen() at "/round" in Shell {
  live workload = await Server.board.my_round()
  live days = Set.of(@workload.stops.map(it => it.visit.when.day))

  <title>{say(:my_round)}</title>
  <main class="flow round">
    <header><h1>{say(:my_round)}</h1></header>
    if @workload.stops.is_empty() {
      <div class="empty">
        <p>{say(:nothing)}</p><a class="button" href="/board">{say(:go_to_board)}</a>
      </div>
    }
    <Trolley visits={@workload.stops} today={@workload.now.day}/>
    for day in @days key day {
      visits = @workload.stops.filter(it => it.visit.when.day == day)
      <div class="stack">
        <div class="row round-day">
          <h2>{words.day_name(day, @workload.now.day)}</h2>
          <HandBackDays visits={visits} today={@workload.now.day}/>
        </div>
        <ClaimedCards visits={visits} now={@workload.now}/>
      </div>
    }
  </main>
}

view Trolley(visits: [RoomVisit], today: Date) {
  live to_make =
    visits.filter(it => it.visit.state.status is :claimed and it.visit.when.day <= today)
  live load = @to_make.flat_map(it => it.visit.errands.map(errand => errand.item))
  live offered = @to_make.flat_map(it => it.visit.offers.map(errand => errand.item))

  if not @load.is_empty() {
    <div class="trolley">
      <h2>{say(:trolley)}</h2>
      <ItemCounts items={@load}/>
      if not @offered.is_empty() {
        <div class="offer">
          <small class="muted">{say(:offered)}</small>
          <ItemCounts items={@offered}/>
        </div>
      }
    </div>
  }
}

view ItemCounts(items: [Item]) {
  <ul class="errands">
    for item in Item.all if items.has(item) key item {
      <li class="errand-label">
        <ItemIcon item={item}/>"{words.item_name(item)} × {items.count(it => it == item)}"
      </li>
    }
  </ul>
}
