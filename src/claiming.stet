// When a visit can be claimed, added to, finished, undone or handed back. Each function checks
// against the stay as it stands now, since the screen that asked may be out of date. Who may ask is
// in access.stet, and quiet time calls a visit off in stay.stet.
//
// A function here would panic if it broke a rule in the `where` of Stay or Visit, so `claim never
// panics` shows that it keeps them.
import calls
import time { Date }
import ../share/clock { When }
import ./errand { Listing }
import ./obstacle { Obstacle }
import ./stay { Stay }
import ./visit { Visit }

// Whether those are all the errands of a suggestion, and `when` is a permitted time that suits
// them.
pub spec fn is_good_claim(stay: Stay, when: When, errand_ids: [Text], now: When) -> Bool {
  not stay.quiet.covers(when)
    and not (when < now)
    and any suggestion in stay.plan(when.day, now).suggestions {
      suggestion.errands.map(errand => errand.id) == errand_ids
        and every errand in suggestion.errands { errand.window.has(when.slot) }
    }
}

spec fn differ_only_in_visits(before: Stay, after: Stay) -> Bool {
  after.room == before.room and after.quiet == before.quiet and after.entries == before.entries
}

// Claims the suggested visit that has just these errands. `when` can be any permitted time that
// suits them all.
pub fn claim_visit(
  edit stay: Stay,
  id: Str,
  staff_id: Str,
  when: When,
  errand_ids: [Text],
  now: When,
) {
  claim never panics
  claim succeeds == is_good_claim(old stay, when, errand_ids, now)
  claim if fails { stay == old stay }

  // It adds one visit, with all of a suggestion's errands, in the name that it's given.
  claim if succeeds {
    stay.visits.last() is some(added)
      and stay.visits == (old stay).visits + [added]
      and added.id == id
      and added.staff_id == staff_id
      and added.when == when
      and added.status is :claimed
      and added.errands.map(errand => errand.id) == errand_ids
      and any suggestion in (old stay).plan(when.day, now).suggestions {
        added.errands == suggestion.errands
      }
  }

  claim differ_only_in_visits(old stay, stay)

  if errand_ids.is_empty() { fail Obstacle.no_errands }
  check_may_knock(stay, when, now)
  if errand_ids.any(errand_id => stay.is_held(errand_id, when.day)) { fail Obstacle.taken }

  suggestions = stay.plan(when.day, now).suggestions
  matching = suggestions.filter(it => it.errands.map(errand => errand.id) == errand_ids)
  if matching.is_empty() { fail Obstacle.errands_changed }

  suggestion = matching.first_where(it => it.errands.all(errand => errand.window.has(when.slot)))
    else fail Obstacle.outside_window

  // allow(slow-guard): a stay lasts a few weeks, so it has few visits.
  stay.visits.push(Visit { id, when, errands: suggestion.errands, staff_id })
}

fn check_may_knock(stay: Stay, when: When, now: When) {
  if stay.quiet.covers(when) { fail Obstacle.quiet(when.slot) }
  if when < now { fail Obstacle.passed }
}

// Whether that errand is waiting on the visit's day, and its window has the visit's time.
spec fn can_join(stay: Stay, errand_id: Str, visit: Visit) -> Bool {
  named = stay.waiting_on(visit.when.day).filter(errand => errand.id == errand_id)
  not named.is_empty() and every errand in named { errand.window.has(visit.when.slot) }
}

// Adds an errand that's waiting to a visit that's claimed.
pub fn take_along(edit stay: Stay, position: Int, errand_id: Str, now: When) {
  require 0 <= position < stay.visits.size
  spec was = (old stay).visits[position]
  claim never panics
  claim if was.status is not :claimed or was.when < now { fails }
  claim if was.status is :claimed and not (was.when < now) and can_join(old stay, errand_id, was) {
    succeeds
  }

  claim if fails { stay == old stay }

  // The visit gains just that errand, which is due that day and wasn't in any visit.
  claim if succeeds {
    not (old stay).is_held(errand_id, was.when.day) and any entry in stay.entries {
      entry.errand.id == errand_id
        and entry.is_due_on(was.when.day)
        and stay.visits[position].errands == was.errands + [entry.errand]
    }
  }

  claim stay.visits == (old stay).visits.with_item_at(position, Visit {
    ..was,
    errands: stay.visits[position].errands,
  })

  claim differ_only_in_visits(old stay, stay)

  var visit = copy stay.visits[position]
  if visit.status is not :claimed { fail calls.invalid("That visit is no longer going ahead.") }
  check_may_knock(stay, visit.when, now) catch obstacle { fail obstacle.refusal() }
  errand = stay.waiting_on(visit.when.day).first_where(it => it.id == errand_id)
    else fail calls.invalid("That errand is no longer waiting.")
  if not errand.window.has(visit.when.slot) { fail Obstacle.outside_window.refusal() }

  visit.errands.push(errand)

  // allow(slow-guard): a stay lasts a few weeks, so it has few visits.
  stay.visits[position] = visit
}

// A visit that was called off can be finished too, since staff may have been already.
pub fn finish(edit stay: Stay, position: Int, now: When) {
  require 0 <= position < stay.visits.size
  spec was = (old stay).visits[position]
  spec is_claimed_again = was.status is :called_off and any errand in was.errands {
    (old stay).is_held_anywhere(Listing { errand_id: errand.id, day: was.when.day })
  }

  claim never panics
  claim fails == (now < was.opens() or is_claimed_again)
  claim if fails { stay == old stay }
  claim if succeeds {
    stay.visits == (old stay).visits.with_item_at(position, Visit { ..was, status: :done })
  }

  claim differ_only_in_visits(old stay, stay)

  var visit = copy stay.visits[position]
  if now < visit.opens() {
    fail calls.invalid(`That visit can't be marked done before {time} on its day.`)
      .with_value("time", clock.text(visit.opens().slot))
  }

  listings = visit.errands.map(errand => Listing { errand_id: errand.id, day: visit.when.day })
  if visit.status is :called_off and listings.any(it => stay.is_held_anywhere(it)) {
    fail calls.invalid("Those errands have been claimed again since.")
  }

  visit.status = :done

  // allow(slow-guard): a stay lasts a few weeks, so it has few visits.
  stay.visits[position] = visit
}

// Where an Undo has left a visit's errands.
pub type Undone = on_round | on_board

// Whether each of the visit's errands is still due as it was claimed, and no quiet time has met it.
pub spec fn can_come_back(stay: Stay, visit: Visit, now: When) -> Bool {
  not stay.quiet.calls_off(visit.when, now) and every errand in visit.errands {
    any entry in stay.entries {
      entry.errand == errand and stay.is_due(entry, visit.when.day)
    }
  }
}

// Whether just that visit has been claimed again as it was, or has gone.
pub spec fn is_undone(before: Stay, after: Stay, position: Int, undone: Undone) -> Bool {
  0 <= position < before.visits.size
    and differ_only_in_visits(before, after)
    and after.visits == match undone {
      :on_round =>
        before.visits.with_item_at(position, Visit { ..before.visits[position], status: :claimed })
      :on_board => before.visits[..position] + before.visits[position + 1..]
    }
}

// Takes back a Done. The visit is claimed again as it was, or else it goes and its errands are
// planned again. `can_go` is whether its holder is the one who asks, and is free at its time.
pub fn undo(edit stay: Stay, position: Int, can_go: Bool, now: When) -> Undone {
  require 0 <= position < stay.visits.size
  spec was = (old stay).visits[position]
  claim never panics
  claim fails == (was.status is not :done or was.when.day < now.day)
  claim if fails { stay == old stay } else { is_undone(old stay, stay, position, result) }
  claim if succeeds {
    (result is :on_round) == (can_go and can_come_back(old stay, was, now))
  }

  // No errand that was due stops being due.
  claim every entry in stay.entries {
    every day: Date {
      if (old stay).is_due(entry, day) { stay.is_due(entry, day) }
    }
  }

  // A visit that's put back leaves none of its errands to be brought again, and takes no other.
  claim if succeeds and result is :on_round {
    every entry in stay.entries {
      every day: Date {
        stay.is_waiting(entry.errand, day) == (old stay).is_waiting(entry.errand, day)
      }
    }
  }

  var visit = copy stay.visits[position]
  if visit.status is not :done { fail calls.invalid("That visit isn't marked done.") }
  if visit.when.day < now.day {
    fail calls.invalid("A visit from an earlier day can't be undone.")
  }

  has_same_errands = visit.errands.all(errand => {
    stay.entries.any(entry => entry.errand == errand and stay.is_due(entry, visit.when.day))
  })

  if not can_go or not has_same_errands or stay.quiet.calls_off(visit.when, now) {
    _ = stay.visits.remove(position)
    return :on_board
  }

  visit.status = :claimed

  // allow(slow-guard): a stay lasts a few weeks, so it has few visits.
  stay.visits[position] = visit
  :on_round
}

// The visit goes, and its errands are planned again.
pub fn hand_back(edit stay: Stay, position: Int, now: When) {
  require 0 <= position < stay.visits.size
  spec was = (old stay).visits[position]
  claim never panics
  claim fails == (was.status is :done and was.when.day < now.day)
  claim if fails { stay == old stay }
  claim if succeeds {
    stay.visits == (old stay).visits[..position] + (old stay).visits[position + 1..]
  }

  claim differ_only_in_visits(old stay, stay)

  visit = stay.visits[position]
  if visit.status is :done and visit.when.day < now.day {
    fail calls.invalid("A done visit from an earlier day can't be handed back.")
  }

  _ = stay.visits.remove(position)
}

// Hands back that person's visits that are still claimed for that day.
pub fn without_day(stay: Stay, staff_id: Str, day: Date) -> Stay {
  claim differ_only_in_visits(stay, result)
  claim every visit: Visit {
    result.visits.has(visit) == (stay.visits.has(visit) and not visit.is_claimed_by(staff_id, day))
  }

  Stay { ..stay, visits: stay.visits.filter(visit => not visit.is_claimed_by(staff_id, day)) }
}
