// The staff's first screen, with a day's visits in every room.
import locale
import messages
import time { Date }
import ../../share/clock
import ../../src/board
import ./add_errand { AddErrandButton }
import ./day_picker { DayPicker }
import ./flags { Flags }
import ./layout { Shell }
import ./offers { Offers }
import ./overview { Overview }
import ./round_planner { PlanRoundButton }
import ./visit_list { VisitList }

table Say              | text: Literal? {
  board                | `Board`
  time_now(time: Text) | `It's {time} in Taiwan`
  no_rooms             | `Nobody is checked in yet. Check a guest in under Rooms.`
}

Say is translated

view BoardScreen(edit day: Date? = none) at "/board" in Shell {
  live board = await Server.board.show(@day)

  <title>{say(:board)}</title>
  <main class="flow board">
    <header>
      <hgroup>
        <h1>{locale.date(@board.day, :full)}</h1>
        <p>{say(:time_now(clock.text(@board.now.slot)))}</p>
      </hgroup>
      <div class="row">
        <DayPicker day={@board.day} today={@board.now.day} on.pick={@day = value}/>
        if not @board.rooms.is_empty() {
          <PlanRoundButton board={@board}/>
          <AddErrandButton
            rooms={@board.rooms.map(it => it.room)}
            day={@board.day}
            now={@board.now}
          />
        }
      </div>
    </header>
    if @board.rooms.is_empty() {
      <p class="empty">{say(:no_rooms)}</p>
    } else {
      <Flags rooms={@board.rooms} now={@board.now}/>
      <Offers board={@board}/>
      <div class="board-columns">
        <VisitList board={@board} has_all_rooms/>
        <Overview board={@board}/>
      </div>
    }
  </main>
}
