// The errands that a room gets every day.
import calls
import messages
import widgets/dialog
import ../../src/agenda { DailyErrand }
import ../../src/errands
import ./form_dialog { FormButtons, FormDialog }
import ./timing_fields { WindowFields }
import ./words { ItemIcon }

table Say                   | text: Literal? {
  heading                   | `Every day`
  none_yet                  | `This room has no daily errands.`
  change                    | `Change`
  change_named(item: Text)  | `Change {item} for every day`
  stop                      | `Stop`
  stop_named(item: Text)    | `Stop bringing {item} every day`
  stop_question(item: Text) | `Stop bringing {item} every day?`
  save                      | `Save`
}

Say is translated

pub view DailyErrands(guest_id: Str, daily: [DailyErrand]) {
  <div class="card stack">
    <h2>{say(:heading)}</h2>
    if daily.is_empty() { <p class="muted">{say(:none_yet)}</p> }
    <ul class="daily">
      for errand in daily { <DailyRow guest_id={guest_id} errand={errand}/> }
    </ul>
  </div>
}

view DailyRow(guest_id: Str, errand: DailyErrand) {
  live decision = calls.deciding_on(errand)
  live item = words.item_name(errand.item)
  var is_changing = false

  fn stop() {
    if await dialog.confirm(say(:stop_question(@item)), accept: say(:stop), is_destructive: true) {
      await Server.errands.stop_daily(guest_id, @decision.seen)
    }
  }

  <li>
    <span class="errand-label">
      <ItemIcon item={errand.item}/>
      <span>"{@item} " <small class="muted">{words.window_text(errand.window)}</small></span>
    </span>
    <button
      class="small ghost"
      aria-label={say(:change_named(@item))}
      on.click={@is_changing = true}
    >
      {say(:change)}
    </button>
    <button class="small ghost" aria-label={say(:stop_named(@item))} on.click={await stop()}>
      {say(:stop)}
    </button>
    if @is_changing {
      <FormDialog title={say(:change_named(@item))} on.close={@is_changing = false}>
        <form
          on.submit={
            await Server.errands.retime_daily(guest_id, @decision.seen, form)
            @is_changing = false
          }
        >
          <WindowFields window={errand.window}/>
          <FormButtons submit={say(:save)} on.cancel={@is_changing = false}/>
        </form>
      </FormDialog>
    }
  </li>
}
