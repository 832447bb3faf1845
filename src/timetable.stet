// Gives as many visits as possible a different time each.
import ../share/clock { Slot }

// A visit's suggested time, and the times that it could have, soonest first.
pub data Wish { suggested: Slot, times: List<Slot> }

// A time for each visit, or none if it's left out.
pub type Timetable = List<Slot?>

// Whether each visit that's in has one of its own times, and no two have the same.
pub spec fn is_possible(given: [Slot?], wishes: [Wish]) -> Bool {
  given.size == wishes.size and every i in 0..given.size {
    if given[i] is some(time) {
      wishes[i].times.has(time) and every j in 0..given.size { j == i or given[j] != time }
    }
  }
}

pub spec fn visit_count(given: [Slot?]) -> Int { given.count(time => time is not none) }

// Visits are let in by their suggested times, and then in the order of `wishes`. They choose their
// times in the order of `wishes`.
pub fn fit(wishes: [Wish]) -> Timetable {
  claim is_possible(result, wishes)
  claim every other: Timetable {
    if is_possible(other, wishes) { visit_count(other) <= visit_count(result) }
  }

  var given = let_in(wishes)
  bring_forward(edit given, wishes)
  given
}

// A set of the day's times.
type Times = [Bool; clock.slots_per_day]

fn let_in(wishes: [Wish]) -> Timetable {
  var given: Timetable = List.filled(wishes.size, none)

  // Once a visit has found no room, the times that were tried for it can never be freed.
  var full: Times = [false; clock.slots_per_day]
  order = List.filled_by(wishes.size, i => i).sorted_by(i => (wishes[i].suggested, i))
  for visit in order {
    var tried = full
    if not find_time(visit, wishes, edit given, edit tried) { full = tried }
  }

  given
}

// Gives each visit that's in, in turn, the earliest time that still leaves times for the rest.
fn bring_forward(edit given: Timetable, wishes: [Wish]) {
  var settled: Times = [false; clock.slots_per_day]
  for visit in 0..wishes.size {
    if given[visit] is none { continue }
    given[visit] = none
    var tried = copy settled
    _ = find_time(visit, wishes, edit given, edit tried)
    settled[given[visit] else panic("the time that it gave up is still free")] = true
  }
}

// Gives a visit the earliest of its untried times that's free, or that can be freed by moving other
// visits to untried times. If there's none, nothing moves. Each call tries a new time before it
// makes another, so they're never deeper than the day is long.
fn find_time(visit: Int, wishes: [Wish], edit given: Timetable, edit tried: Times) -> Bool {
  for time in wishes[visit].times {
    if tried[time] { continue }
    tried[time] = true
    if given.find(time) is some(holder) and not find_time(holder, wishes, edit given, edit tried) {
      continue
    }

    given[visit] = time
    return true
  }

  false
}
