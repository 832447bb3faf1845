// Moving a guest to another room, and checking her out.
import calls
import editing { Draft }
import icons { Icon }
import messages
import widgets/dialog
import widgets/menus
import ../../src/rooms { Room }
import ./form_dialog { FormButtons, FormDialog }
import ./layout { Field }

table Say                                     | text: Literal? {
  more(room: Text)                            | `More for room {room}`
  move                                        | `Move to another room`
  move_title(guest: Text)                     | `Move {guest} to another room`
  move_note                                   | `Her errands, visits and quiet hours go with her.`
  room_number                                 | `Room number`
  save                                        | `Save`
  check_out                                   | `Check out`
  check_out_question(guest: Text, room: Text) | `Check {guest} out of room {room}?`
  check_out_note                              | `Her errands, visits and quiet hours will be deleted. This can't be undone.`
}

Say is translated

pub view RoomMenu(room: Room) {
  live decision = calls.deciding_on(room)
  var is_moving = false

  action check_out() {
    skip if running

    question = say(:check_out_question(room.guest, room.number))
    if await dialog.confirm(
      question,
      detail: say(:check_out_note),
      accept: say(:check_out),
      is_destructive: true,
    ) {
      await Server.rooms.check_out(@decision.seen)
    }
  }

  <menus.Menu class="ghost icon" aria-label={say(:more(room.number))}>
    view label() { <Icon name={icons.ellipsis}/> }
    <menus.MenuItem on.click={@is_moving = true}>{say(:move)}</menus.MenuItem>
    <menus.MenuItem on.click={check_out()}>{say(:check_out)}</menus.MenuItem>
  </menus.Menu>
  if @is_moving { <MoveDialog room={room} on.close={@is_moving = false}/> }
}

view MoveDialog(room: Room, on.close) {
  var draft = Draft.of(room.number)

  <FormDialog title={say(:move_title(room.guest))} on.close={on.close()}>
    <form
      edits={edit @draft}
      key={room.guest_id}
      on.submit={
        await Server.rooms.move(room.guest_id, form)
        on.close()
      }
    >
      <p class="muted">{say(:move_note)}</p>
      <Field label={say(:room_number)} value={edit @draft} required autofocus/>
      <FormButtons submit={say(:save)} on.cancel={on.close()}/>
    </form>
  </FormDialog>
}
