// The front desk's list of who is in which room.
import icons { Icon }
import messages
import extra/data_table { DataTable }
import ../../src/rooms
import ./check_in_dialog { CheckInDialog }
import ./layout { Shell }

table Say  | text: Literal? {
  rooms    | `Rooms`
  room     | `Room`
  guest    | `Guest`
  check_in | `Check in a guest`
  no_rooms | `Nobody is checked in yet.`
}

Say is translated

view RoomsScreen() at "/rooms" in Shell {
  live rooms = await Server.rooms.list()
  live columns = [data_table.column("number", say(:room)), data_table.column("guest", say(:guest))]
  live table = data_table.table(@rooms, room => room.guest_id, @columns)
  var is_checking_in = false

  <title>{say(:rooms)}</title>
  <main class="flow">
    <header>
      <h1>{say(:rooms)}</h1>
      <button class="primary" on.click={@is_checking_in = true}>
        <Icon name={icons.user_plus}/>{say(:check_in)}
      </button>
    </header>
    if @is_checking_in { <CheckInDialog on.close={@is_checking_in = false}/> }
    if @rooms.is_empty() {
      <p class="empty">{say(:no_rooms)}</p>
    } else {
      <DataTable table={@table} label={say(:rooms)}>
        view cell(room, field) {
          match field {
            "number" => <a class="row-link" href="/rooms/{room.guest_id}">{room.number}</a>
            else => "{@table.cell_text(room, field)}"
          }
        }
      </DataTable>
    }
  </main>
}
