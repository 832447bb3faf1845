// The errands that have no permitted time, which someone has to move or remove.
import icons { Icon }
import locale
import messages
import ../../share/clock { When }
import ../../src/agenda { Flag }
import ../../src/board { RoomDay }
import ./errand_buttons { ErrandButtons }
import ./visit_parts { ErrandLabel }
import ./words

table Say             | text: Literal? {
  heading(count: Int) | `{count, plural, one {# errand has} other {# errands have}} no permitted time`
  quiet_hours         | `Only quiet hours are left in its window`
  overdue             | `Its window has closed`
  missed(day: Text)   | `Missed on {day}`
}

Say is translated

pub view Flags(rooms: [RoomDay], now: When) {
  live count = rooms.sum(it => it.agenda.flags.size)

  if @count > 0 {
    <div class="flags">
      <h2><Icon name={icons.flag}/>{say(:heading(@count))}</h2>
      <ul>
        for it in rooms key it.room.guest_id {
          for flag in it.agenda.flags key "{flag.errand.id} {flag.errand.day}" {
            <li>
              <a href="/rooms/{it.room.guest_id}">{words.room_name(it.room.number)}</a>
              <ErrandLabel errand={flag.errand}/>
              <span class="reason">{reason(flag, now)}</span>
              <ErrandButtons
                room={it.room}
                quiet={it.agenda.quiet}
                errand={flag.errand}
                today={now.day}
              />
            </li>
          }
        }
      </ul>
    </div>
  }
}

fn reason(flag: Flag, now: When) -> Text {
  match flag.reason {
    :quiet_hours => say(:quiet_hours)
    :overdue if flag.errand.day < now.day =>
      say(:missed(locale.date(flag.errand.day, :month_and_day)))
    :overdue => say(:overdue)
  }
}
