// The fields that say when an errand may be brought.
import messages
import time { Date }
import ../../share/clock
import ../../share/window { Window }
import ./layout { Field }
import ./words

table Say  | text: Literal? {
  day      | `Day`
  earliest | `Earliest`
  latest   | `Latest`
}

Say is translated

pub view DayField(day: Date, today: Date, ...select) {
  <div>
    <label>
      {say(:day)}
      <select name="day" value="{day}" ...>
        for choice in today.through(clock.last_planned_day(today)) key choice {
          <option value="{choice}">{words.day_name(choice, today)}</option>
        }
      </select>
    </label>
  </div>
}

pub view WindowFields(window: Window) {
  <div class="pair">
    <TimeField label={say(:earliest)} name="earliest" value={clock.text(window.earliest)}/>
    <TimeField label={say(:latest)} name="latest" value={clock.text(window.latest)}/>
  </div>
}

pub view TimeField(label: Str, ...Field) {
  <Field label={label} type="time" step="300" required .../>
}
