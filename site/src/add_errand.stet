// Entering an errand, for one room or for several at once.
import icons { Icon }
import messages
import text_search
import time { Date }
import widgets/combobox
import widgets/toasts
import ../../share/clock { When }
import ../../share/items { Item }
import ../../share/window { Window }
import ../../src/errands
import ../../src/rooms { Room }
import ./form_dialog { FormButtons, FormDialog }
import ./timing_fields { DayField, WindowFields }
import ./words { ItemIcon }

table Say           | text: Literal? {
  add_errand        | `Add an errand`
  what              | `What to bring`
  rooms             | `Rooms`
  room_hint         | `Type a room number or a guest's name`
  all_rooms         | `All rooms`
  daily             | `Every day from then on`
  add               | `Add`
  added(item: Text) | `Added: {item}`
}

Say is translated

pub view AddErrandButton(rooms: [Room], day: Date, now: When) {
  var is_open = false

  <button class="primary" on.click={@is_open = true}>
    <Icon name={icons.plus}/>{say(:add_errand)}
  </button>
  if @is_open {
    <FormDialog title={say(:add_errand)} on.close={@is_open = false}>
      <ErrandForm rooms={rooms} day={day} now={now} on.close={@is_open = false}/>
    </FormDialog>
  }
}

view ErrandForm(rooms: [Room], day: Date, now: When, on.close) {
  var item = Item.towels
  var chosen_day: Date? = none
  var is_daily = false
  var opened = now

  // allow(unchecked-edit): this only adds, and its fields start with suggestions.
  <form
    on.submit={
      await Server.errands.add(form)
      toasts.show(say(:added(words.item_name(@item))), kind: :success)
      on.close()
    }
  >
    <RoomsField rooms={rooms}/>
    <fieldset class="item-choices">
      <legend>{say(:what)}</legend>
      for choice in Item.all {
        <label>
          <input
            type="radio"
            name="item"
            value={choice.name}
            checked={@item == choice}
            on.change={@item = choice}
          />
          <ItemIcon item={choice}/>
          {words.item_name(choice)}
        </label>
      }
    </fieldset>
    <div class="timing">
      <DayField day={day} today={now.day} on.change={@chosen_day = Date.parse(value)}/>
      <WindowFields window={starting_window(@item, @chosen_day else day, @is_daily, @opened)}/>
    </div>
    <label>
      <input type="checkbox" name="is_daily" on.change={@is_daily = checked}/>{say(:daily)}
    </label>
    <FormButtons submit={say(:add)} on.cancel={on.close()}/>
  </form>
}

// The item's usual window, or the next two hours if that has closed. A daily errand keeps the usual
// one, since it can begin tomorrow.
fn starting_window(item: Item, day: Date, is_daily: Bool, now: When) -> Window {
  usual = item.usual_window()
  if is_daily or When { day, slot: usual.latest } >= now { return usual }
  Window {
    earliest: now.slot,
    latest: min(now.slot + 2 * clock.slots_per_hour, clock.slots_per_day - 1),
  }
}

view RoomsField(rooms: [Room]) {
  live options =
    rooms.map(room => combobox.Option { value: room.guest_id, label: "{room.number} {room.guest}" })
  var chosen: List<combobox.Option> = if rooms.size == 1 { @options } else { [] }
  var search = ""

  <div class="rooms-field">
    <label for="errand-rooms">{say(:rooms)}</label>
    if rooms.size > 1 {
      <button type="button" class="link" on.click={@chosen = @options}>{say(:all_rooms)}</button>
    }
    <combobox.MultiSelect
      id="errand-rooms"
      name="guest_ids"
      placeholder={if @chosen.is_empty() { say(:room_hint) }}
      chosen={@chosen}
      options={@options.filter(option => text_search.contains(option.label, @search))}
      on.search={@search = value}
      on.change={@chosen = value}
    />
  </div>
}
