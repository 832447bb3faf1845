// A visit that someone has claimed.
import time { Date }
import ../share/clock { When }
import ./errand { Errand }

// A visit is called off when quiet time covers it, or comes while it's late.
pub type Status = claimed | done | called_off

// A visit always has an errand, and is within the window of each.
pub data Visit {
  id: Text,
  when: When,
  errands: List<Errand>,
  staff_id: Text,
  status: Status = :claimed,
} where not errands.is_empty() and errands.all(errand => errand.window.has(when.slot))

// Whether this visit takes care of that errand on that day.
pub fn Visit.holds(self, errand_id: Str, day: Date) -> Bool {
  // A visit that's done keeps its errands, and one that's called off gives them up.
  claim result
    == (@status is :claimed | :done
      and @when.day == day
      and any errand in @errands { errand.id == errand_id })

  @status is not :called_off and @when.day == day and @errands.any(errand => errand.id == errand_id)
}

// Whether this visit takes up those five minutes of that person's.
pub fn Visit.occupies(self, staff_id: Str, when: When) -> Bool {
  @status is :claimed and @when == when and @staff_id == staff_id
}

pub fn Visit.is_claimed_by(self, staff_id: Str, day: Date) -> Bool {
  @status is :claimed and @when.day == day and @staff_id == staff_id
}

pub fn Visit.clashes_with(self, other: Visit) -> Bool {
  @status is not :called_off and @errands.any(errand => other.holds(errand.id, @when.day))
}

// When the last of its errands' windows opens. It can't have been made before then.
pub fn Visit.opens(self) -> When {
  claim result.day == @when.day
  claim every errand in @errands { errand.window.earliest <= result.slot }
  claim any errand in @errands { errand.window.earliest == result.slot }

  slot = @errands.map(errand => errand.window.earliest).max() else panic("it has an errand")
  When { day: @when.day, slot }
}
