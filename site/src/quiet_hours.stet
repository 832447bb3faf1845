// Where a guest asks for quiet, either right now or at the same time each day.
import icons { Icon }
import messages
import ../../share/clock { Slot }
import ../../src/my_room { QuietHours, RestMinutes }
import ./pause { PausingButton }
import ./timing_fields { TimeField }

table Say                   | text: Literal? {
  rest_now                  | `Rest now`
  rest_hint                 | `Nobody will be sent to knock, starting now.`
  minutes(count: Int)       | `{count, plural, one {# minute} other {# minutes}}`
  hours(count: Int)         | `{count, plural, one {# hour} other {# hours}}`
  resting_until(time: Text) | `You're resting until {time}.`
  end_rest                  | `I'm up now`
  daily                     | `Quiet hours every day`
  none_set                  | `You haven't set any, so staff may knock at any time.`
  remove(hours: Text)       | `Remove {hours}`
  from                      | `From`
  until                     | `Until`
  add                       | `Add quiet hours`
}

Say is translated

pub view RestNow(resting_until: Slot?) {
  <div class="card stack">
    <h2>{say(:rest_now)}</h2>
    if resting_until is some(end) {
      <p role="status">{say(:resting_until(clock.text(end)))}</p>
      <PausingButton purpose={:end_rest} on.press={await Server.my_room.end_rest()}>
        <Icon name={icons.sun}/>{say(:end_rest)}
      </PausingButton>
    } else {
      <p class="muted">{say(:rest_hint)}</p>
      <div class="rest-lengths">
        <RestButton minutes={30} label={say(:minutes(30))}/>
        for count in 1..=3 key count {
          <RestButton minutes={60 * count} label={say(:hours(count))}/>
        }
      </div>
    }
  </div>
}

view RestButton(minutes: RestMinutes, label: Str) {
  <PausingButton purpose={:start_rest} on.press={await Server.my_room.rest_now(minutes)}>
    {label}
  </PausingButton>
}

pub view DailyQuietHours(periods: [QuietHours]) {
  // The form starts with a night's sleep, and after that with an afternoon nap.
  live example: (Text, Text) = if periods.is_empty() {
    ("22:00", "07:00")
  } else {
    ("13:00", "15:00")
  }

  <div class="card stack">
    <h2>{say(:daily)}</h2>
    if periods.is_empty() { <p class="muted">{say(:none_set)}</p> }
    <ul class="periods">
      for period in periods key period_text(period) {
        <li>
          <Icon name={icons.moon}/>
          {period_text(period)}
          <PausingButton
            purpose={:remove_hours}
            class="ghost icon end"
            aria-label={say(:remove(period_text(period)))}
            on.press={await Server.my_room.remove_quiet_hours(period)}
          >
            <Icon name={icons.x}/>
          </PausingButton>
        </li>
      }
    </ul>
    // allow(unchecked-edit): this only adds, and its fields start with an example.
    <form
      on.submit={
        await Server.my_room.add_quiet_hours(form)
        form.reset()
      }
    >
      <div class="pair">
        <TimeField label={say(:from)} name="from" value={@example.0}/>
        <TimeField label={say(:until)} name="until" value={@example.1}/>
      </div>
      <button class="primary" disabled={pause.is_greyed_out(:add_hours)}>{say(:add)}</button>
    </form>
  </div>
}

fn period_text(period: QuietHours) -> Text {
  "{clock.text(period.from)}–{clock.text(period.until)}"
}
