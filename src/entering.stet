// Entering, changing and removing a room's errands.
import calls
import time { Date }
import ../share/clock { When }
import ../share/window { Window }
import ./errand { Entry, Errand, Listing }
import ./stay { Stay }

// A daily errand whose window has already closed today begins tomorrow.
pub fn add(edit stay: Stay, errand: Errand, day: Date, is_daily: Bool, now: When) {
  // It's never entered for a window that has closed, and the other errands are kept.
  claim if succeeds {
    stay.entries.last() is some(added)
      and stay.entries == (old stay).entries + [added]
      and added.errand == errand
      and added.is_due_on(added.first_day)
      and not (When { day: added.first_day, slot: errand.window.latest } < now)
  }

  starts_tomorrow = is_daily and day == now.day and errand.window.latest < now.slot
  first_day = if starts_tomorrow { clock.days_after(day, 1) } else { day }
  check_timing(first_day, errand.window, now)

  stay.entries.push(Entry { errand, first_day, is_daily })
}

fn check_timing(day: Date, window: Window, now: When) {
  if day < now.day { fail calls.invalid("That day has passed.", field: "day") }
  if day > clock.last_planned_day(now.day) {
    fail calls.invalid("Errands can be entered up to two weeks ahead.", field: "day")
  }

  if day == now.day and window.latest < now.slot {
    fail calls.invalid("That time has passed.", field: "latest")
  }
}

// Returns the errand, and refuses if it's no longer there to be changed on that day.
pub fn waiting(stay: Stay, errand_id: Str, day: Date) -> Errand {
  if stay.is_held(errand_id, day) {
    fail calls.invalid("That errand is in a claimed visit, which has to be handed back first.")
  }

  stay.waiting_on(day).first_where(errand => errand.id == errand_id)
    else fail calls.not_found("That errand has been changed or removed.")
}

// Takes an errand off one day. If it's daily, it still comes on the others.
pub fn remove(edit stay: Stay, errand_id: Str, day: Date) {
  claim if (old stay).is_held(errand_id, day) { fails }
  claim if succeeds {
    every entry in stay.entries { entry.errand.id != errand_id or not entry.is_due_on(day) }
  }

  // No other errand is lost, and nor is any other day of a daily one.
  claim every entry in (old stay).entries {
    every other_day: Date {
      if entry.is_due_on(other_day)
          and (entry.errand.id != errand_id or (entry.is_daily and other_day != day)) {
        any kept in stay.entries { kept.errand == entry.errand and kept.is_due_on(other_day) }
      }
    }
  }

  _ = waiting(stay, errand_id, day)
  var entries = stay.entries.filter(entry => entry.errand.id != errand_id or entry.is_daily)
  for edit entry in entries {
    if entry.errand.id == errand_id { entry.skipped_days.push(day) }
  }

  stay.entries = entries
}

// Moves one day's errand to another window or day. It becomes an errand of its own, with `new_id`.
pub fn reschedule(
  edit stay: Stay,
  errand_id: Str,
  day: Date,
  new_id: Str,
  new_day: Date,
  window: Window,
  now: When,
) {
  claim if (old stay).is_held(errand_id, day) { fails }

  // It's the same item, in a window that's still open, and a called-off visit can still find it.
  claim if succeeds {
    stay.entries.last() is some(added)
      and added.errand == Errand { ..waiting(old stay, errand_id, day), id: new_id, window }
      and not added.is_daily
      and added.first_day == new_day
      and not (When { day: new_day, slot: window.latest } < now)
      and added.moved_from.has(Listing { errand_id, day })
  }

  item = waiting(stay, errand_id, day).item
  check_timing(new_day, window, now)
  moved = stay.entries.first_where(it => it.errand.id == errand_id) else panic("it's waiting")
  moved_from = moved.moved_from + [Listing { errand_id, day }]
  remove(edit stay, errand_id, day)
  errand = Errand { id: new_id, item, window }
  stay.entries.push(Entry { errand, first_day: new_day, is_daily: false, moved_from })
}

pub fn daily(stay: Stay, errand_id: Str) -> Errand {
  entry = stay.entries.first_where(it => it.is_daily and it.errand.id == errand_id)
    else fail calls.not_found("That errand has been changed or removed.")
  entry.errand
}

spec fn is_claimed(stay: Stay, errand_id: Str) -> Bool {
  any visit in stay.visits {
    visit.status is :claimed and any errand in visit.errands { errand.id == errand_id }
  }
}

spec fn keeps_the_others(before: Stay, after: Stay, errand_id: Str) -> Bool {
  every entry in before.entries { entry.errand.id == errand_id or after.entries.has(entry) }
}

// Changes a daily errand's window on every day.
pub fn retime_daily(edit stay: Stay, errand_id: Str, window: Window) {
  claim fails == is_claimed(old stay, errand_id)
  claim keeps_the_others(old stay, stay, errand_id)

  check_not_claimed(stay, errand_id)
  stay.entries = stay.entries.map(entry => {
    if entry.errand.id == errand_id {
      Entry { ..entry, errand: Errand { ..entry.errand, window } }
    } else {
      entry
    }
  })
}

pub fn stop_daily(edit stay: Stay, errand_id: Str) {
  claim fails == is_claimed(old stay, errand_id)
  claim keeps_the_others(old stay, stay, errand_id)

  check_not_claimed(stay, errand_id)
  stay.entries.retain(entry => entry.errand.id != errand_id)
}

// Whoever has claimed an errand would otherwise still bring it, at the old time.
fn check_not_claimed(stay: Stay, errand_id: Str) {
  if stay.visits.any(visit => visit.status is :claimed and visit.holds(errand_id, visit.when.day)) {
    fail calls.invalid("That errand is in a claimed visit, which has to be handed back first.")
  }
}
