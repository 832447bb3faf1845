// How long a late visit is its guest's next knock.
import time
import ./clock { When }

// Someone who is up to half an hour late is probably still coming, even if midnight has passed.
pub fn is_still_expected(due: When, now: When) -> Bool {
  slots_late = time.days_between(due.day, now.day) * clock.slots_per_day + now.slot - due.slot
  slots_late <= clock.slots_per_hour / 2
}
