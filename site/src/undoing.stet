// The message that follows Done, and what Undo does there or on a card.
import calls { Seen }
import messages
import time { Date }
import widgets/toasts
import ../../share/clock { Slot }
import ../../src/agenda { ClaimedVisit, VisitState }
import ../../src/rooms { Room }
import ../../src/visits

table Say                          | text: Literal? {
  is_done(room: Text, time: Text)  | `Room {room} at {time} is done.`
  undo                             | `Undo`
  on_round(room: Text, time: Text) | `Room {room} at {time} is back on your round.`
  on_board(room: Text)             | `The errands for room {room} are back on the board.`
}

Say is translated

const message_time = 10s

// Each press of Done has its own number, since one visit can be finished twice.
data Finished { key press: Int, room: Room, at: Slot, state: VisitState }

var presses = 0
var undoable: List<Finished> = []

pub fn confirm_done(room: Room, visit: ClaimedVisit, today: Date) {
  at = visit.when.slot
  if visit.when.day < today {
    toasts.show(say(:is_done(room.number, clock.text(at))), kind: :success, duration: message_time)
    return
  }

  @presses += 1
  state = VisitState { ..visit.state, status: :done }
  @undoable.push(Finished { press: @presses, room, at, state })
}

// The layout draws this, since a visit's card has gone once it's done.
pub view UndoOffers() {
  for finished in @undoable { <UndoOffer finished={finished}/> }
}

view UndoOffer(finished: Finished) {
  // If an action waited here, the browser would warn of unsaved work on leaving the page.
  task offer {
    Finished { press, room, at, state } = finished
    message = say(:is_done(room.number, clock.text(at)))
    if await toasts.show_with_button(message, say(:undo), kind: :success, duration: message_time) {
      undo_as_finished(room, at, state)
    }

    @undoable.retain(it => it.press != press)
  }
}

action undo_as_finished(room: Room, at: Slot, state: VisitState) {
  queue if running

  // allow(unchecked-edit): this is the visit as her Done left it, which no refresh changes.
  await undo(room, at, Seen.of(state))
}

pub fn undo(room: Room, at: Slot, seen: Seen<VisitState>) {
  undone = await Server.visits.undo(room.guest_id, seen)
  @undoable.retain(it => it.state.id != seen.value.id)
  match undone {
    :on_round => toasts.show(say(:on_round(room.number, clock.text(at))), kind: :success)
    :on_board => toasts.show(say(:on_board(room.number)))
  }
}
