// The times when a guest doesn't want a knock.
import time { Date }
import ../share/clock { Slot, When }
import ../share/window { Window }

// Quiet hours that come round every day. If `until` is the earlier time, they run overnight.
pub data Period { from: Slot, until: Slot } where from != until

pub fn Period.covers(self, slot: Slot) -> Bool {
  // Counting forward round the clock from the start, the slot comes before the end.
  claim result == ((slot - @from + 288) % 288 < (@until - @from + 288) % 288)

  if @from < @until { @from <= slot < @until } else { slot >= @from or slot < @until }
}

// A rest that happens once.
pub data Nap { from: When, until: When }

pub data Quiet { daily: List<Period> = [], nap: Nap? = none }

pub fn Quiet.covers(self, when: When) -> Bool {
  claim result
    == ((any period in @daily { period.covers(when.slot) })
      or (@nap is some(nap) and not (when < nap.from) and when < nap.until))

  @daily.any(period => period.covers(when.slot))
    or (@nap is some(rest) and rest.from <= when < rest.until)
}

// The day's quiet times as unbroken stretches, each from its first quiet slot to its last.
pub fn Quiet.stretches_on(self, day: Date) -> List<Window> {
  var stretches = List<Window>()
  for slot in 0..clock.slots_per_day {
    if not @covers(When { day, slot }) { continue }
    if edit stretches.last() is some(previous) and previous.latest == slot - 1 {
      previous.latest = slot
    } else {
      stretches.push(Window { earliest: slot, latest: slot })
    }
  }

  stretches
}
