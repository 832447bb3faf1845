// Steps through the days that the board plans.
import icons { Icon }
import messages
import time { Date }
import ../../share/clock
import ./words

table Say    | text: Literal? {
  day_before | `Day before`
  day_after  | `Day after`
}

Say is translated

pub view DayPicker(day: Date, today: Date, on.pick: Date) {
  <div class="day-picker">
    <button
      class="ghost icon"
      aria-label={say(:day_before)}
      disabled={day <= today}
      on.click={on.pick(clock.days_after(day, -1))}
    >
      <Icon name={icons.chevron_left}/>
    </button>
    <strong>{words.day_name(day, today)}</strong>
    <button
      class="ghost icon"
      aria-label={say(:day_after)}
      disabled={day >= clock.last_planned_day(today)}
      on.click={on.pick(clock.days_after(day, 1))}
    >
      <Icon name={icons.chevron_right}/>
    </button>
  </div>
}
