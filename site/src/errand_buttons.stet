// Changing or removing an errand that nobody has claimed.
import calls
import icons { Icon }
import messages
import time { Date }
import widgets/dialog
import ../../share/window { Window }
import ../../src/agenda { DueErrand }
import ../../src/errands
import ../../src/rooms { Room }
import ./form_dialog { FormButtons, FormDialog }
import ./timing_fields { DayField, WindowFields }
import ./words

table Say                                 | text: Literal? {
  change                                  | `Change time`
  change_named(item: Text, room: Text)    | `Change the time of {item} for room {room}`
  remove                                  | `Remove`
  remove_named(item: Text, room: Text)    | `Remove {item} for room {room}`
  remove_question(item: Text, room: Text) | `Remove {item} for room {room}?`
  only_this_day                           | `This is a daily errand, and its other days stay as they are.`
  save                                    | `Save`
}

Say is translated

pub view ErrandButtons(room: Room, quiet: [Window], errand: DueErrand, today: Date) {
  live decision = calls.deciding_on(errand)
  live item = words.item_name(errand.item)
  live note = if errand.is_daily { say(:only_this_day) } else { "" }
  var is_changing = false

  fn remove() {
    question = say(:remove_question(@item, room.number))
    if await dialog.confirm(question, detail: @note, accept: say(:remove), is_destructive: true) {
      await Server.errands.remove(room.guest_id, @decision.seen)
    }
  }

  <div class="errand-buttons">
    <button
      class="small"
      aria-label={say(:change_named(@item, room.number))}
      on.click={@is_changing = true}
    >
      {say(:change)}
    </button>
    <button
      class="small ghost icon"
      aria-label={say(:remove_named(@item, room.number))}
      data-tip={say(:remove)}
      on.click={await remove()}
    >
      <Icon name={icons.x}/>
    </button>
    if @is_changing {
      <FormDialog title={say(:change_named(@item, room.number))} on.close={@is_changing = false}>
        <form
          on.submit={
            await Server.errands.reschedule(room.guest_id, @decision.seen, form)
            @is_changing = false
          }
        >
          if errand.is_daily { <p class="muted">{@note}</p> }
          <p class="quiet-summary">{words.quiet_summary(quiet)}</p>
          <div class="timing">
            <DayField day={max(errand.day, today)} today={today}/>
            <WindowFields window={errand.window}/>
          </div>
          <FormButtons submit={say(:save)} on.cancel={@is_changing = false}/>
        </form>
      </FormDialog>
    }
  </div>
}
