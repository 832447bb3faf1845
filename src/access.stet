// Who may see and do what. Queries and mutations get their stays from these functions, and don't
// test the user themselves. A stay is opened as it stands at `now`, so no caller sees a visit that
// quiet time has called off as still claimed.
import calls
import server/backend { Staff, Tx, User }
import server/private_rows { Private }
import ../share/clock { When }
import ../share/room_order
import ./roles
import ./state { State }
import ./stay { Stay }
import ./stay_rules { Author }
import ./visit { Visit }

spec fn is_as_of(opened: Stay, stored: Private<Stay>, now: When) -> Bool {
  stored.read(private_rows.read_as(stored.owner)) is some(saved) and opened == saved.as_of(now)
}

// A guest can open only the stay that's hers.
pub fn open_as_guest(user: User, stored: Private<Stay>, now: When) -> Stay? {
  claim (result is not none) == (stored.owner == user.id)
  claim if result is some(opened) { opened.lets_her_rest(now) and is_as_of(opened, stored, now) }

  saved = try stored.read(private_rows.read_as(user.id))
  saved.as_of(now)
}

pub fn own_stay(db: State, user: User, now: When) -> Stay? {
  stored = try db.stays.get(user.id)
  open_as_guest(user, stored, now)
}

// Staff look after every room. Only the server can make a `Staff`, and only for one of them.
pub fn open_as_staff(_: Staff, stored: Private<Stay>, now: When) -> Stay {
  claim result.lets_her_rest(now) and is_as_of(result, stored, now)

  saved = stored.read(private_rows.read_as(stored.owner)) else panic("its owner can read it")
  saved.as_of(now)
}

pub fn stay(db: State, staff: Staff, guest_id: Str, now: When) -> Stay {
  claim if succeeds { identical(result, db.stay_at(guest_id, now)) }

  claim if succeeds { result.quiet == db.saved_stay(guest_id).quiet }

  stored = db.stays.get(guest_id) else fail calls.not_found("That guest has checked out.")
  open_as_staff(staff, stored, now)
}

// Every stay, with its guest's id, in the order of the rooms' numbers.
pub fn all_stays(db: State, staff: Staff, now: When) -> List<(Text, Stay)> {
  claim every (guest_id, opened) in result {
    db.stays.row(guest_id) is not none and identical(opened, db.stay_at(guest_id, now))
  }

  claim every guest_id: Text {
    if db.stays.row(guest_id) is not none {
      any listed in result { listed.0 == guest_id }
    }
  }

  stays = db.stays.all().map(row => (row.key(), open_as_staff(staff, row.value(), now)))
  stays.sorted_by(((_, it)) => room_order.key(it.room))
}

pub fn author(staff: Staff) -> Author { Author { id: staff.id, role: roles.with_rank(staff.role) } }

// This is who `State.rules` takes a change to be from.
fn author_of(tx: Tx) -> Author { Author { id: tx.user_id, role: roles.with_rank(tx.role) } }

pub fn is_holder(tx: Tx, visit: Visit) -> Bool { stay_rules.holds(author_of(tx), visit) }

// Returns the position of a visit that this person has claimed.
pub fn own_visit(tx: Tx, current: Stay, visit_id: Str) -> Int {
  position = find_visit(current, visit_id)
  if not is_holder(tx, current.visits[position]) {
    fail calls.forbidden("Only the person who claimed a visit can do that.")
  }

  position
}

// The same, except that a manager may name anyone's. This is for handing back and for Undo.
pub fn own_or_managed_visit(tx: Tx, current: Stay, visit_id: Str) -> Int {
  position = find_visit(current, visit_id)
  check_holder_or_manager(tx, current.visits[position].staff_id)
  position
}

pub fn check_holder_or_manager(tx: Tx, holder_id: Str) {
  if not stay_rules.is_holder_or_manager(author_of(tx), holder_id) {
    fail calls.forbidden("Only the person who claimed a visit, or a manager, can hand it back.")
  }
}

fn find_visit(current: Stay, visit_id: Str) -> Int {
  current.visits.find_where(visit => visit.id == visit_id)
    else fail calls.not_found("That visit has been handed back.")
}
