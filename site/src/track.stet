// A day drawn from left to right, from midnight to midnight.
import messages
import time { Date }
import ../../share/clock { Slot, When }
import ../../share/window { Window }
import ./words

table Say                        | text: Literal? {
  quiet(from: Text, until: Text) | `Quiet from {from} to {until}`
}

Say is translated

// How far through the day a slot starts, as a percentage.
pub fn percent(slots: Int) -> F64 { F64(slots) * 100.0 / F64(clock.slots_per_day) }

// Shades the quiet hours, and marks the present if it's on this day.
pub view Track(quiet: [Window], day: Date, now: When, children: view()) {
  <div class="track">
    for stretch in quiet key stretch.earliest {
      <span
        class="track-quiet"
        role="img"
        aria-label={quiet_text(stretch)}
        data-tip={quiet_text(stretch)}
        style.left="{percent(stretch.earliest)}%"
        style.width="{percent(stretch.latest + 1 - stretch.earliest)}%"
      ></span>
    }
    if day == now.day {
      <span class="track-now" style.left="{percent(now.slot)}%"></span>
    }
    children()
  </div>
}

fn quiet_text(stretch: Window) -> Text {
  say(:quiet(clock.text(stretch.earliest), words.end_text(stretch)))
}

pub type Mark = suggested | claimed | done

pub view Marker(at: Slot, mark: Mark, label: Str) {
  <span
    class="marker marker-{mark.name}"
    role="img"
    aria-label={label}
    data-tip={label}
    style.left="{percent(at)}%"
  ></span>
}

pub view Hours() {
  <div class="hours" aria-hidden="true">
    for hour in 3..24 by 3 key hour {
      <span style.left="{percent(hour * clock.slots_per_hour)}%">{hour.zero_pad(2)}</span>
    }
  </div>
}
