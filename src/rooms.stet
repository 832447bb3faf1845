// The front desk's work: checking guests in and out, and moving them between rooms.
import calls { Edit, Seen }
import server/backend { After, Staff, Tx }
import server/members
import server/password_reset
import ../share/clock
import ../share/items
import ./access
import ./account { UserName }
import ./account_mail
import ./entering
import ./errand { Errand }
import ./roles { Role }
import ./state { database, State }
import ./stay { Stay }

pub type RoomNumber = stay.RoomNumber

pub data Room { key guest_id: Text, number: RoomNumber, guest: Text }

pub fn describe(db: State, guest_id: Str, current: Stay) -> Room {
  Room { guest_id, number: current.room, guest: account.name_of(db, guest_id) }
}

// Gives a guest a room, and mails her an invitation unless she has a password already. Checking the
// mail settings needs a port, which a transaction can't use, so Arrival's `save` is the
// transaction.
export mutation check_in(
  _: Staff,
  name: UserName,
  email: Text,
  number: RoomNumber,
  has_routine: Bool,
) -> After<Arrival, Text> {
  account_mail.check_can_send()
  After(Arrival { name, email, number, has_routine })
}

data Arrival { name: UserName, email: Text, number: RoomNumber, has_routine: Bool }

Arrival is backend.Change {
  fn save(self, staff: Staff, edit db: State, edit tx: Tx) -> Text {
    guest_id = find_or_invite(staff, edit tx, @email.trim())
    if db.stays.has(guest_id) {
      fail calls.invalid("That guest is already checked in.", field: "email")
    }

    var new_stay = Stay { room: free_room(db, @number, guest_id) }
    if @has_routine { add_routine(edit new_stay, edit tx) }
    db.names.put(guest_id, @name)
    db.save_stay(guest_id, new_stay)
    guest_id
  }
}

fn find_or_invite(staff: Staff, edit tx: Tx, email: Str) -> Text {
  if tx.members.by_name(email) is some(member) {
    if member.role != Role.guest.rank() {
      fail calls.invalid("That address belongs to one of the staff.", field: "email")
    }

    if member.disabled {
      fail calls.invalid("That account is disabled. Enable it under People first.", field: "email")
    }

    if not member.invited { return member.id }
  }

  password_reset.invite(edit tx, email, members.as_staff(staff), database).id
}

fn add_routine(edit new_stay: Stay, edit tx: Tx) {
  now = clock.at(tx.now)
  for item in items.daily_routine {
    entering.add(
      edit new_stay,
      Errand { id: tx.new_id(), item, window: item.usual_window() },
      now.day,
      true,
      now,
    )
  }
}

// Returns the number as it's saved, so that b12 and B12 are one room.
fn free_room(db: State, typed: RoomNumber, guest_id: Str) -> RoomNumber {
  number = RoomNumber.of(typed.trim().upper_ascii()) else panic("capitals are allowed too")
  if db.stays.find(it => it.room, number) is some((occupant_id, _)) and occupant_id != guest_id {
    fail calls.invalid("That room already has a guest.", field: "number")
  }

  number
}

// Her errands, visits and quiet hours go with her.
export mutation move(
  staff: Staff,
  edit db: State,
  edit tx: Tx,
  guest_id: Text,
  number: Edit<RoomNumber>,
) -> RoomNumber {
  var current = access.stay(db, staff, guest_id, clock.at(tx.now))
  room = free_room(db, number.over(current.room), guest_id)
  current.room = room
  db.save_stay(guest_id, current)
  room
}

// Her account stays, in case she comes back, but nothing of her stay does.
export mutation check_out(staff: Staff, edit db: State, edit tx: Tx, seen: Seen<Room>) {
  guest_id = seen.value.guest_id
  seen.check_unchanged(describe(db, guest_id, access.stay(db, staff, guest_id, clock.at(tx.now))))
  db.stays.remove(guest_id)
}
