// The form that gives a new guest her room.
import messages
import ../../src/rooms
import ./form_dialog { FormButtons, FormDialog }
import ./layout { Field }

table Say     | text: Literal? {
  title       | `Check in a guest`
  name        | `Guest's name`
  email       | `Her email`
  invitation  | `If she's new here, she'll be mailed a link to choose a password.`
  room_number | `Room number`
  routine     | `Start with the daily meals, fresh linens and trash pickup`
  check_in    | `Check in`
}

Say is translated

pub view CheckInDialog(on.close) {
  <FormDialog title={say(:title)} on.close={on.close()}>
    <form
      data-never-store=""
      on.submit={
        _ = await Server.rooms.check_in(form)
        on.close()
      }
    >
      <Field label={say(:name)} name="name" required autocomplete="off" autofocus/>
      <div>
        <Field label={say(:email)} name="email" type="email" required autocomplete="off"/>
        <small class="muted">{say(:invitation)}</small>
      </div>
      <Field label={say(:room_number)} name="number" required autocomplete="off"/>
      <label><input type="checkbox" name="has_routine" checked/>{say(:routine)}</label>
      <FormButtons submit={say(:check_in)} on.cancel={on.close()}/>
    </form>
  </FormDialog>
}
