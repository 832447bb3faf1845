// One room as staff see it.
import time { Date }
import ../../src/board
import ./add_errand { AddErrandButton }
import ./daily_errands { DailyErrands }
import ./day_picker { DayPicker }
import ./errand_chart { ErrandChart }
import ./flags { Flags }
import ./layout { Shell }
import ./offers { Offers }
import ./visit_list { VisitList }
import ./visit_parts { RestingBadge }
import ./words

view RoomScreen(guest_id: Text, edit day: Date? = none) at "/rooms/{guest_id}" in Shell {
  live detail = await Server.board.one_room(guest_id, @day)
  live board = @detail.board
  live shown = @board.rooms[0]

  <title>{words.room_name(@shown.room.number)}</title>
  <main class="flow">
    <header>
      <hgroup>
        <h1>{words.room_name(@shown.room.number)}</h1>
        <p>
          "{@shown.room.guest} "
          if @shown.agenda.is_quiet_now { <RestingBadge/> }
        </p>
      </hgroup>
      <div class="row">
        <DayPicker day={@board.day} today={@board.now.day} on.pick={@day = value}/>
        <AddErrandButton rooms={[copy @shown.room]} day={@board.day} now={@board.now}/>
      </div>
    </header>
    <Flags rooms={@board.rooms} now={@board.now}/>
    <Offers board={@board}/>
    <ErrandChart shown={@shown} day={@board.day} now={@board.now}/>
    <div class="board-columns">
      <VisitList board={@board}/>
      <DailyErrands guest_id={guest_id} daily={@detail.daily}/>
    </div>
  </main>
}
