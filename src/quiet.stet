// The times when a guest doesn't want a knock.
import time { Date }
import ../share/clock { Slot, When }
import ../share/window { Window }

// Quiet hours that come round every day. If `until` is the earlier time, they run overnight.
pub data Period { from: Slot, until: Slot } where from != until

pub fn Period.covers(self, slot: Slot) -> Bool {
  // Counting forward round the clock from the start, the slot comes before the end.
  claim result == ((slot - @from + 288) % 288 < (@until - @from + 288) % 288)

  if @from < @until { @from <= slot < @until } else { slot >= @from or slot < @until }
}

// This is none only if the calendar ends first.
fn Period.next_start(self, after: When) -> When? {
  day = if after.slot < @from { after.day } else { try after.day.plus_days(1) }
  When { day, slot: @from }
}

// A rest that happens once.
pub data Nap { from: When, until: When }

pub data Quiet { daily: List<Period> = [], nap: Nap? = none }

pub fn Quiet.covers(self, when: When) -> Bool {
  claim result
    == ((any period in @daily { period.covers(when.slot) })
      or (@nap is some(nap) and not (when < nap.from) and when < nap.until))

  @daily.any(period => period.covers(when.slot))
    or (@nap is some(rest) and rest.from <= when < rest.until)
}

// Whether a visit that's claimed for `when` is off by `now`. One that's still to come is off only
// if its own time is quiet, and a late one if any time since has been.
pub fn Quiet.calls_off(self, when: When, now: When) -> Bool {
  claim result == (@covers(when) or any time: When { when <= time <= now and @covers(time) })

  // If `when` isn't quiet, the first quiet time after it is the start of a period or of the nap.
  @covers(when)
    or @daily.any(period => period.next_start(when) is some(start) and start <= now)
    or (@nap is some(rest) and when < rest.from <= now and rest.from < rest.until)
}

pub spec fn Quiet.is_drawn_by(self, stretches: [Window], day: Date) -> Bool {
  every slot: Slot {
    @covers(When { day, slot }) == any stretch in stretches { stretch.has(slot) }
  }
}

// The day's quiet times as unbroken stretches, each from its first quiet slot to its last.
pub fn Quiet.stretches_on(self, day: Date) -> List<Window> {
  claim @is_drawn_by(result, day)

  var stretches = List<Window>()
  for slot in 0..clock.slots_per_day {
    invariant every other: Slot {
      (other < slot and @covers(When { day, slot: other }))
        == any stretch in stretches { stretch.has(other) }
    }

    if not @covers(When { day, slot }) { continue }
    if edit stretches.last() is some(previous) and previous.latest == slot - 1 {
      previous.latest = slot
    } else {
      stretches.push(Window { earliest: slot, latest: slot })
    }
  }

  stretches
}
