// The front desk's list of who is in which room.
import fields
import server/backend { Staff }
import ./access
import ./account
import ./state { State }

pub data Room { key guest_id: Text, number: Text, guest: Text }

pub Room is fields.Fields

export query list(staff: Staff, db: State) -> List<Room> {
  access.all_stays(db, staff).map(((guest_id, stay)) => Room {
    guest_id,
    number: stay.room,
    guest: account.name_of(db, guest_id),
  })
}
