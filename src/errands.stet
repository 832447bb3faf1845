// Staff enter errands, and change or remove those that nobody has claimed.
import calls { Seen }
import time { Date }
import server/backend { Staff, Tx }
import ../share/clock { ClockTime, When }
import ../share/items { Item }
import ../share/window { Window }
import ./access
import ./agenda { DailyErrand, DueErrand }
import ./entering
import ./errand { Errand }
import ./state { State }
import ./stay { Stay }

// Gives each of these guests' rooms the same errand. If one has checked out, none gets it.
export mutation add(
  staff: Staff,
  edit db: State,
  edit tx: Tx,
  guest_ids: Set<Text>,
  item: Item,
  day: Date,
  earliest: ClockTime,
  latest: ClockTime,
  is_daily: Bool,
) {
  if guest_ids.is_empty() { fail calls.invalid("Choose at least one room.") }

  (window, now) = (checked_window(earliest, latest), clock.at(tx.now))
  for guest_id in guest_ids {
    invariant every id: Text {
      identical(db.stays.row(id), (old db).stays.row(id))
        or (not _rest.has(id) and has_only_new_errands(old db, db, id, now))
    }

    var stay = access.stay(db, staff, guest_id, now)
    entering.add(edit stay, Errand { id: tx.new_id(), item, window }, day, is_daily, now)
    db.save_stay(guest_id, stay)
  }
}

spec fn has_only_new_errands(before: State, after: State, guest_id: Str, now: When) -> Bool {
  (was, stay) = (before.stay_at(guest_id, now), after.saved_stay(guest_id))
  after.stays.row(guest_id)?.owner == guest_id
    and stay.quiet == was.quiet
    and stay.visits == was.visits
}

fn checked_window(earliest: ClockTime, latest: ClockTime) -> Window {
  (first, last) = (clock.slot_of(earliest), clock.slot_of(latest))
  if last < first {
    fail calls.invalid("The latest time can't be before the earliest.", field: "latest")
  }

  Window { earliest: first, latest: last }
}

// Moves one day's errand, which then has a new id.
export mutation reschedule(
  staff: Staff,
  edit db: State,
  edit tx: Tx,
  guest_id: Text,
  seen: Seen<DueErrand>,
  day: Date,
  earliest: ClockTime,
  latest: ClockTime,
) {
  now = clock.at(tx.now)
  var stay = stay_with(db, staff, guest_id, seen, now)
  window = checked_window(earliest, latest)
  entering.reschedule(edit stay, seen.value.id, seen.value.day, tx.new_id(), day, window, now)
  db.save_stay(guest_id, stay)
}

export mutation remove(
  staff: Staff,
  edit db: State,
  edit tx: Tx,
  guest_id: Text,
  seen: Seen<DueErrand>,
) {
  var stay = stay_with(db, staff, guest_id, seen, clock.at(tx.now))
  entering.remove(edit stay, seen.value.id, seen.value.day)
  db.save_stay(guest_id, stay)
}

// Returns the stay, if the errand is still waiting in it just as it was seen.
fn stay_with(db: State, staff: Staff, guest_id: Str, seen: Seen<DueErrand>, now: When) -> Stay {
  stay = access.stay(db, staff, guest_id, now)
  day = seen.value.day
  seen.check_unchanged(agenda.due(stay, entering.waiting(stay, seen.value.id, day), day))
  stay
}

export mutation retime_daily(
  staff: Staff,
  edit db: State,
  edit tx: Tx,
  guest_id: Text,
  seen: Seen<DailyErrand>,
  earliest: ClockTime,
  latest: ClockTime,
) {
  var stay = stay_with_daily(db, staff, guest_id, seen, clock.at(tx.now))
  entering.retime_daily(edit stay, seen.value.id, checked_window(earliest, latest))
  db.save_stay(guest_id, stay)
}

export mutation stop_daily(
  staff: Staff,
  edit db: State,
  edit tx: Tx,
  guest_id: Text,
  seen: Seen<DailyErrand>,
) {
  var stay = stay_with_daily(db, staff, guest_id, seen, clock.at(tx.now))
  entering.stop_daily(edit stay, seen.value.id)
  db.save_stay(guest_id, stay)
}

fn stay_with_daily(
  db: State,
  staff: Staff,
  guest_id: Str,
  seen: Seen<DailyErrand>,
  now: When,
) -> Stay {
  stay = access.stay(db, staff, guest_id, now)
  seen.check_unchanged(agenda.daily(entering.daily(stay, seen.value.id)))
  stay
}
