// Gives as many visits as possible a different time each.
import ../share/clock { Slot }

// A visit's suggested time, and the times that it could have, soonest first.
pub data Wish { suggested: Slot, times: List<Slot> }

// A time for each visit, or none if it's left out.
pub type Timetable = List<Slot?>

// Whether each visit that's in has one of its own times, and no two have the same.
pub spec fn is_possible(given: [Slot?], wishes: [Wish]) -> Bool {
  given.size == wishes.size and every i in 0..given.size {
    if given[i] is some(time) {
      wishes[i].times.has(time) and every j in 0..given.size { j == i or given[j] != time }
    }
  }
}

pub spec fn visit_count(given: [Slot?]) -> Int { given.count(time => time is not none) }

// Visits are let in by their suggested times, and then in the order of `wishes`. They choose their
// times in the order of `wishes`.
pub fn fit(wishes: [Wish]) -> Timetable {
  claim is_possible(result, wishes)
  claim every other: Timetable {
    if is_possible(other, wishes) { visit_count(other) <= visit_count(result) }
  }

  var given = let_in(wishes)
  bring_forward(edit given, wishes)
  given
}

// A set of the day's times.
type Times = [Bool; clock.slots_per_day]

spec fn is_within(wish: Wish, times: Times) -> Bool {
  every time in wish.times { times[time] }
}

// Whether that time is taken, by a visit that has no time outside `times`.
spec fn is_stuck(time: Slot, times: Times, given: [Slot?], wishes: [Wish]) -> Bool {
  any i in 0..given.size {
    given[i] == time and i < wishes.size and is_within(wishes[i], times)
  }
}

fn let_in(wishes: [Wish]) -> Timetable {
  claim is_possible(result, wishes)
  claim every other: Timetable {
    if is_possible(other, wishes) { visit_count(other) <= visit_count(result) }
  }

  var given: Timetable = List.filled(wishes.size, none)

  // Once a visit has found no room, the times that were tried for it can never be freed.
  var full: Times = [false; clock.slots_per_day]
  order = List.filled_by(wishes.size, i => i).sorted_by(i => (wishes[i].suggested, i))
  for done, visit in order {
    // The full times are held by visits that have no others, and each visit that's been left out
    // wants only those. That's why no other timetable fits more.
    invariant every time: Slot {
      if full[time] { is_stuck(time, full, given, wishes) }
    }

    invariant every k in 0..done {
      given[order[k]] is not none or is_within(wishes[order[k]], full)
    }

    invariant every k in done..order.size { given[order[k]] is none }

    var tried = full
    if not find_time(visit, wishes, edit given, edit tried) { full = tried }
  }

  prove every other: Timetable {
    if is_possible(other, wishes) { visit_count(other) <= visit_count(given) }
  } by {
    none_fits_more(other, given, full, wishes)
  }

  given
}

// Gives each visit that's in, in turn, the earliest time that still leaves times for the rest.
fn bring_forward(edit given: Timetable, wishes: [Wish]) {
  proved require is_possible(given, wishes)
  claim is_possible(given, wishes) and has_same_visits(old given, given)

  var settled: Times = [false; clock.slots_per_day]
  for visit in 0..wishes.size {
    if given[visit] is none { continue }
    given[visit] = none
    var tried = copy settled
    _ = find_time(visit, wishes, edit given, edit tried)
    settled[given[visit] else panic("the time that it gave up is still free")] = true
  }
}

// Gives a visit the earliest of its untried times that's free, or that can be freed by moving other
// visits to untried times. If there's none, nothing moves.
fn find_time(visit: Int, wishes: [Wish], edit given: Timetable, edit tried: Times) -> Bool {
  proved require 0 <= visit < wishes.size and is_possible(given, wishes)
  proved require if given[visit] is some(time) { tried[time] }
  claim is_possible(given, wishes)
  claim every time: Slot {
    if (old tried)[time] { tried[time] }
  }

  claim if result {
    is_untried(given[visit], old tried) and every i in 0..given.size {
      i == visit
        or given[i] == (old given)[i]
        or (is_untried((old given)[i], old tried) and is_untried(given[i], old tried))
    }
  }

  claim if not result {
    identical(given, old given) and is_within(wishes[visit], tried) and every time: Slot {
      if tried[time] { (old tried)[time] or is_stuck(time, tried, given, wishes) }
    }
  }

  for time in wishes[visit].times {
    if tried[time] { continue }
    tried[time] = true

    // allow(may-not-terminate): each call tries a new time before it makes another.
    if given.find(time) is some(holder) and not find_time(holder, wishes, edit given, edit tried) {
      continue
    }

    given[visit] = time
    return true
  }

  false
}

spec fn is_untried(time: Slot?, tried: Times) -> Bool { time is some(slot) and not tried[slot] }

spec fn has_same_visits(one: [Slot?], other: [Slot?]) -> Bool {
  one.size == other.size and every i in 0..one.size { (one[i] is none) == (other[i] is none) }
}

proof fn same_visits(one: [Slot?], other: [Slot?]) {
  require has_same_visits(one, other)
  claim visit_count(one) == visit_count(other)

  if not one.is_empty() { same_visits(one[..one.size - 1], other[..other.size - 1]) }
}

// Each visit in another timetable can be paired with a different one of the given times: its time
// there if that's full, and otherwise the one that it's given here, which isn't full.
proof fn none_fits_more(other: [Slot?], given: [Slot?], full: Times, wishes: [Wish]) {
  require is_possible(given, wishes)
  require every time: Slot {
    if full[time] { is_stuck(time, full, given, wishes) }
  }

  require every i in 0..wishes.size { given[i] is not none or is_within(wishes[i], full) }
  claim if is_possible(other, wishes) { visit_count(other) <= visit_count(given) }

  if not is_possible(other, wishes) { return }
  paired =
    range_list(0, other.size).map(i => if is_untried(other[i], full) { given[i] } else { other[i] })
  same_visits(paired, other)
  no_more_than(paired, given)
}

proof fn no_more_than(one: [Slot?], other: [Slot?]) {
  require every i in 0..one.size {
    if one[i] is not none {
      other.has(one[i]) and every j in 0..i { one[j] != one[i] }
    }
  }

  claim visit_count(one) <= visit_count(other)

  pigeonhole(
    one.filter(time => time is not none),
    time => time,
    other.filter(time => time is not none),
  )
}

// Giving different visits different times of their own makes a possible timetable.
pub proof fn from_picks(visits: [Int], times: [Slot], wishes: [Wish]) {
  require visits.size == times.size and every k in 0..visits.size {
    0 <= visits[k] < wishes.size
      and wishes[visits[k]].times.has(times[k])
      and every j in 0..k { visits[j] != visits[k] and times[j] != times[k] }
  }

  claim any given: Timetable {
    is_possible(given, wishes) and times.size <= visit_count(given)
  }

  given = range_list(0, wishes.size)
    .map(i => if visits.find(i) is some(k) { some(times[k]) } else { none })
  prove every k in 0..visits.size { given[visits[k]] == times[k] }
  no_more_than(times.map(time => some(time)), given)
}
