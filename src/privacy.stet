// Proves that a guest learns nothing of another room. Each function makes her calls twice, with
// something different about other people, and returns whether she's told the same both times.
// Nothing calls this code.
//
// Between them they cover every export that takes the State and a `User`. Add each new one.
import calls { Edit }
import server/backend { Now, Tx, User }
import server/private_rows { Private }
import ../share/clock { ClockTime }
import ./access
import ./account { UserName }
import ./my_room { QuietHours, RestMinutes }
import ./state { State }
import ./stay { Stay }

type Outcome<T, E> = replied(T) | refused(E)

// A refusal could give something away too, so it's compared like any other reply.
fn outcome<T, E>(call: fn() -> T fails E) -> Outcome<T, E> {
  :replied(call() catch failure { return :refused(failure) })
}

// `other_stay` is any stay at all, or none. So this covers a check-in, a move and a check-out, and
// any errands, visits, quiet hours and rests.
pub fn screens_show_no_other_stay(
  edit db: State,
  user: User,
  now: Now,
  other_id: Str,
  other_stay: Private<Stay>?,
) -> ProofOnly<Bool> fails nothing {
  claim result

  if other_id == user.id { return proof_only(true) }

  before = outcome(() => (account.me(user, db), my_room.show(user, db, now)))
  if other_stay is some(stored) {
    db.stays.put(other_id, stored)
  } else {
    db.stays.remove(other_id)
  }

  after = outcome(() => (account.me(user, db), my_room.show(user, db, now)))
  proof_only(identical(before, after))
}

// She's only told the names of those who have claimed a visit to her room.
pub fn screens_show_no_other_name(
  edit db: State,
  user: User,
  now: Now,
  other_id: Str,
  other_name: UserName?,
) -> ProofOnly<Bool> fails nothing {
  claim result

  is_coming = access.own_stay(db, user, clock.at(now)) is some(stay)
    and stay.visits.any(visit => visit.status is :claimed and visit.staff_id == other_id)
  if other_id == user.id or is_coming { return proof_only(true) }

  before = outcome(() => (account.me(user, db), my_room.show(user, db, now)))
  if other_name is some(name) { db.names.put(other_id, name) } else { db.names.remove(other_id) }
  after = outcome(() => (account.me(user, db), my_room.show(user, db, now)))
  proof_only(identical(before, after))
}

pub type GuestChange =
  | add_quiet_hours(from: ClockTime, until: ClockTime)
  | remove_quiet_hours(QuietHours)
  | rest_now(RestMinutes)
  | end_rest
  | rename(Edit<UserName>)

fn make(edit db: State, user: User, edit tx: Tx, change: GuestChange) -> UserName? {
  match change {
    :add_quiet_hours(from, until) => my_room.add_quiet_hours(user, edit db, edit tx, from, until)
    :remove_quiet_hours(hours) => my_room.remove_quiet_hours(user, edit db, edit tx, hours)
    :rest_now(minutes) => my_room.rest_now(user, edit db, edit tx, minutes)
    :end_rest => my_room.end_rest(user, edit db, edit tx)
    :rename(name) => return account.rename(user, edit db, name)
  }

  none
}

fn agree_about(user: User, here: State, there: State) -> Bool {
  here.stays.get(user.id) == there.stays.get(user.id)
    and here.names.get(user.id) == there.names.get(user.id)
}

// At any two centers that have her stay and her name in common, a change gets the same reply. They
// still agree about her afterward, so nothing is copied in for a later call to show.
pub fn changes_reveal_no_other_room(
  edit here: State,
  edit there: State,
  user: User,
  edit tx: Tx,
  change: GuestChange,
) -> ProofOnly<Bool> fails nothing {
  claim result

  if not agree_about(user, here, there) { return proof_only(true) }
  told_here = outcome(() => make(edit here, user, edit tx, change))
  told_there = outcome(() => make(edit there, user, edit tx, change))
  proof_only(identical(told_here, told_there) and agree_about(user, here, there))
}
