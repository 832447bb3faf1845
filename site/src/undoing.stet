// The message that follows Done, and what Undo does there or on a card.
import calls { Seen }
import messages
import time { Date }
import widgets/toasts
import ../../share/clock { Slot }
import ../../src/agenda { ClaimedVisit, VisitState }
import ../../src/rooms { Room }
import ../../src/visits

table Say                          | text: Literal? {
  is_done(room: Text, time: Text)  | `Room {room} at {time} is done.`
  undo                             | `Undo`
  on_round(room: Text, time: Text) | `Room {room} at {time} is back on your round.`
  on_board(room: Text)             | `The errands for room {room} are back on the board.`
}

Say is translated

const message_time = 10s

// Each press of Done has its own number, since one visit can be finished twice.
data Finished { press: Int, room: Room, at: Slot, state: VisitState, can_undo: Bool }

var presses = 0

// Only the latest has a message, since on a phone a pile of them would cover the next Done.
var latest: Finished? = none

pub fn confirm_done(room: Room, visit: ClaimedVisit, today: Date) {
  @presses += 1
  state = VisitState { ..visit.state, status: :done }
  can_undo = visit.when.day >= today
  @latest = Finished { press: @presses, room, at: visit.when.slot, state, can_undo }
}

// The layout draws this, since a visit's card has gone once it's done.
pub view DoneMessage() {
  // If an action waited here, the browser would warn of unsaved work on leaving the page.
  task show {
    restart on @latest

    Finished { room, at, state, can_undo, .. } = @latest else return
    message = say(:is_done(room.number, clock.text(at)))

    // Only a toast with a button can be taken away early, so one with no Undo has a blank button,
    // which style.css hides.
    button = if can_undo { say(:undo) } else { "" }
    if await toasts.show_with_button(message, button, kind: :success, duration: message_time) {
      undo_as_finished(room, at, state)
    }

    @latest = none
  }
}

action undo_as_finished(room: Room, at: Slot, state: VisitState) {
  queue if running

  // allow(unchecked-edit): this is the visit as her Done left it, which no refresh changes.
  await undo(room, at, Seen.of(state))
}

pub fn undo(room: Room, at: Slot, seen: Seen<VisitState>) {
  undone = await Server.visits.undo(room.guest_id, seen)
  if @latest?.state.id == seen.value.id { @latest = none }
  match undone {
    :on_round => toasts.show(say(:on_round(room.number, clock.text(at))), kind: :success)
    :on_board => toasts.show(say(:on_board(room.number)))
  }
}
