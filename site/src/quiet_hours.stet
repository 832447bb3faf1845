// Where a guest asks for quiet, either right now or at the same time each day.
import icons { Icon }
import messages
import ../../share/clock { Slot }
import ../../src/my_room { QuietHours, RestMinutes }
import ./timing_fields { TimeField }

table Say                   | text: Literal? {
  rest_now                  | `Rest now`
  rest_hint                 | `Nobody will be sent to knock, starting now.`
  minutes(count: Int)       | `{count, plural, one {# minute} other {# minutes}}`
  hours(count: Int)         | `{count, plural, one {# hour} other {# hours}}`
  resting_until(time: Text) | `You're resting until {time}.`
  end_rest                  | `I'm up now`
  daily                     | `Quiet hours every day`
  none_set                  | `You haven't set any, so staff may knock at any time.`
  remove(hours: Text)       | `Remove {hours}`
  from                      | `From`
  until                     | `Until`
  add                       | `Add quiet hours`
}

Say is translated

// Each of these changes puts other buttons under her finger, and a second tap mustn't press those.
// So the buttons pause from her tap until a while after the screen has changed.
type Change = start_rest(RestMinutes) | end_rest | remove(QuietHours)

const pause_time = 2s

var paused_by: Change? = none
var unanswered = 0
var removed_at: Place? = none

live is_paused = @paused_by is not none

fn make(change: Change) {
  @paused_by = change
  @unanswered += 1
  on_exit(() => { @unanswered -= 1 })
  match change {
    :start_rest(minutes) => await Server.my_room.rest_now(minutes)
    :end_rest => await Server.my_room.end_rest()
    :remove(hours) => await Server.my_room.remove_quiet_hours(hours)
  }
}

task end_pause {
  run while @is_paused and @unanswered == 0

  await sleep(pause_time)
  (@paused_by, @removed_at) = (none, none)
}

// Where a button is in the window.
data Place { left: F64, top: F64, right: F64, bottom: F64 }

fn place_of(press: PointerEvent) -> Place {
  (left, top) = (press.client_x - press.x, press.client_y - press.y)
  Place { left, top, right: left + press.width, bottom: top + press.height }
}

fn Place.overlaps(self, other: Place) -> Bool {
  @left < other.right and other.left < @right and @top < other.bottom and other.top < @bottom
}

pub view RestNow(resting_until: Slot?) {
  <div class="card stack">
    <h2>{say(:rest_now)}</h2>
    if resting_until is some(end) {
      <p role="status">{say(:resting_until(clock.text(end)))}</p>
      <button disabled={@is_paused} on.click={await make(:end_rest)}>
        <Icon name={icons.sun}/>{say(:end_rest)}
      </button>
    } else {
      <p class="muted">{say(:rest_hint)}</p>
      <div class="rest-lengths">
        <RestButton minutes={30} label={say(:minutes(30))}/>
        for count in 1..=3 key count {
          <RestButton minutes={60 * count} label={say(:hours(count))}/>
        }
      </div>
    }
  </div>
}

// A rest needn't wait after she removes quiet hours. But that can shorten the page, and slide this
// button to where the × was.
view RestButton(minutes: RestMinutes, label: Str) {
  <button
    disabled={@paused_by is some(:end_rest)}
    on.click={
      if @removed_at is some(place) and place.overlaps(place_of(event)) { return }
      await make(:start_rest(minutes))
    }
  >
    {label}
  </button>
}

pub view DailyQuietHours(periods: [QuietHours]) {
  // The form starts with a night's sleep, and after that with an afternoon nap.
  live example: (Text, Text) = if periods.is_empty() {
    ("22:00", "07:00")
  } else {
    ("13:00", "15:00")
  }

  <div class="card stack">
    <h2>{say(:daily)}</h2>
    if periods.is_empty() { <p class="muted">{say(:none_set)}</p> }
    <ul class="periods">
      for period in periods key period_text(period) {
        <li>
          <Icon name={icons.moon}/>
          {period_text(period)}
          <button
            class="ghost icon end"
            aria-label={say(:remove(period_text(period)))}
            disabled={@is_paused}
            on.click={
              @removed_at = place_of(event)
              await make(:remove(period))
            }
          >
            <Icon name={icons.x}/>
          </button>
        </li>
      }
    </ul>
    // allow(unchecked-edit): this only adds, and its fields start with an example.
    <form
      on.submit={
        await Server.my_room.add_quiet_hours(form)
        form.reset()
      }
    >
      <div class="pair">
        <TimeField label={say(:from)} name="from" value={@example.0}/>
        <TimeField label={say(:until)} name="until" value={@example.1}/>
      </div>
      <button class="primary" disabled={@is_paused}>{say(:add)}</button>
    </form>
  </div>
}

fn period_text(period: QuietHours) -> Text {
  "{clock.text(period.from)}–{clock.text(period.until)}"
}
