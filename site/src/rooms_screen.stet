// The front desk's list of who is in which room.
import fields
import icons { Icon }
import messages
import extra/data_table { DataTable }
import ../../share/clock { When }
import ../../src/agenda { Agenda }
import ../../src/board { RoomDay }
import ../../src/rooms { Room }
import ./check_in_dialog { CheckInDialog }
import ./layout { Shell }
import ./room_menu { RoomMenu }
import ./visit_parts { LateBadge, RestingBadge }
import ./words

table Say             | text: Literal? {
  rooms               | `Rooms`
  room                | `Room`
  guest               | `Guest`
  next_knock          | `Next knock today`
  status              | `Status`
  actions             | `Actions`
  flagged(count: Int) | `{count, plural, one {# errand flagged} other {# errands flagged}}`
  check_in            | `Check in a guest`
  no_rooms            | `Nobody is checked in yet.`
}

Say is translated

data Row { room: Room, next_knock: NextKnock?, is_quiet_now: Bool, flag_count: Int }

Row is fields.Fields

// The table sorts by when it's `due`, and can only search text, so it also needs what's `shown`.
data NextKnock { due: Moment, shown: Text }

fn row_for(room_day: RoomDay, now: When) -> Row {
  RoomDay { room, agenda } = room_day
  Row {
    room,
    next_knock: next_knock(agenda, now),
    is_quiet_now: agenda.is_quiet_now,
    flag_count: agenda.flags.size,
  }
}

// Today's agenda also has the visits that are still claimed from earlier days. If any is late, this
// is the earliest of those.
fn next_knock(agenda: Agenda, now: When) -> NextKnock? {
  suggested = agenda.suggestions.map(it => When { day: now.day, slot: it.at })
  claimed = agenda.visits.filter(it => it.state.status is :claimed).map(it => it.when)
  due = try (suggested + claimed).min()
  NextKnock { due: clock.start_of(due), shown: time_text(due, now) }
}

fn time_text(due: When, now: When) -> Text {
  time = clock.text(due.slot)
  if due.day == now.day { time } else { "{words.day_name(due.day, now.day)} {time}" }
}

view RoomsScreen() at "/rooms" in Shell {
  live board = await Server.board.show(none)
  var is_checking_in = false

  <title>{say(:rooms)}</title>
  <main class="flow">
    <header>
      <h1>{say(:rooms)}</h1>
      <button class="primary" on.click={@is_checking_in = true}>
        <Icon name={icons.user_plus}/>
        {say(:check_in)}
      </button>
    </header>
    if @is_checking_in { <CheckInDialog on.close={@is_checking_in = false}/> }
    if @board.rooms.is_empty() {
      <p class="empty">{say(:no_rooms)}</p>
    } else {
      <RoomsTable rows={@board.rooms.map(shown => row_for(shown, @board.now))} now={@board.now}/>
    }
  </main>
}

view RoomsTable(rows: List<Row>, now: When) {
  live columns = [
    data_table.column("room.number", say(:room)),
    data_table.column("room.guest", say(:guest)),
    data_table.column("next_knock.due", say(:next_knock), searchable: false, also_shows: [
      "next_knock.shown",
    ]),
    data_table.column("status", say(:status), has_data: false),
    data_table.actions_column(say(:actions)),
  ]
  live table = data_table.table(rows, row => row.room.guest_id, @columns)

  <DataTable table={@table} label={say(:rooms)}>
    view cell(row, field) {
      match field {
        "room.number" => <a class="row-link" href="/rooms/{row.room.guest_id}">{row.room.number}</a>
        "next_knock.due" => <NextKnockCell knock={row.next_knock} now={now}/>
        "status" => {
          <span class="row">
            if row.is_quiet_now { <RestingBadge/> }
            if row.flag_count > 0 {
              <span class="badge warning">{say(:flagged(row.flag_count))}</span>
            }
          </span>
        }
        "actions" => <RoomMenu room={row.room}/>
        else => "{@table.cell_text(row, field)}"
      }
    }
  </DataTable>
}

view NextKnockCell(knock: NextKnock?, now: When) {
  NextKnock { due, shown } = knock else return

  if clock.at(due) < now { <span>"{shown} " <LateBadge/></span> } else { "{shown}" }
}
