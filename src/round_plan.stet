// Plans a round that one person can walk. Looking at one claims and reserves nothing.
import calls
import time { Date }
import server/backend { Now, Staff }
import ../share/clock { Slot, When }
import ../share/room_order
import ./access
import ./agenda { DueErrand }
import ./busy { Diary }
import ./claiming
import ./obstacle { Obstacle }
import ./planner { Suggestion }
import ./rooms { Room, RoomNumber }
import ./round_promises as promises
import ./state { State }
import ./stay { Stay }
import ./timetable { Timetable, Wish }
import ./visits { RoundStop }

// Both ends count. The rooms go by their numbers, so a choice outlasts a check-out, and none means
// the board's first or last.
pub data Stretch {
  day: Date,
  first_room: RoomNumber?,
  last_room: RoomNumber?,
  from: Slot,
  until: Slot,
}

pub fn Stretch.has_room(self, number: Str) -> Bool {
  are_in_order(@first_room else number, number) and are_in_order(number, @last_room else number)
}

fn are_in_order(first: Str, last: Str) -> Bool { room_order.key(first) <= room_order.key(last) }

pub data PlannedVisit { room: Room, at: Slot, errands: List<DueErrand> }

// Both are in time order. The visits that didn't fit are at their suggested times.
pub data RoundPlan { day: Date, visits: List<PlannedVisit>, left_out: List<PlannedVisit> }

export query show(staff: Staff, db: State, now: Now, stretch: Stretch) -> RoundPlan {
  claim if succeeds {
    result.day == stretch.day
      and result.visits.all_distinct(visit => visit.at)
      and every visit in result.visits {
        promises.may_include(db, staff.id, stretch, promises.stop_for(visit), clock.at(now))
      }
  }

  // No other choice of visits and times would give her more.
  claim every other: List<RoundStop> {
    if succeeds and promises.are_apart(other) and every stop in other {
      promises.may_include(db, staff.id, stretch, stop, clock.at(now))
    } {
      other.size <= result.visits.size
    }
  }

  present = clock.at(now)
  if stretch.day > clock.last_planned_day(present.day) { fail Obstacle.too_far_ahead.refusal() }

  if stretch.first_room is some(first) and not stretch.has_room(first) {
    fail calls.invalid("The last room can't be before the first.")
  }

  if stretch.until < stretch.from { fail calls.invalid("A round can't end before it starts.") }

  arrange(candidates_in(db, staff, stretch, present), stretch.day)
}

// A suggested visit, and the times in the stretch for which she could claim it alone.
data Candidate { visit: PlannedVisit, times: List<Slot> }

// Whether that stop is this visit, at one of its times.
spec fn Candidate.allows(self, stop: RoundStop) -> Bool {
  @visit.room.guest_id == stop.guest_id
    and @visit.errands.map(errand => errand.id) == stop.errand_ids
    and @times.has(stop.at)
}

spec fn is_among(stop: RoundStop, candidates: [Candidate]) -> Bool {
  any candidate in candidates { candidate.allows(stop) }
}

// They're in room order, with a room's earlier visit first.
fn candidates_in(db: State, staff: Staff, stretch: Stretch, now: When) -> List<Candidate> {
  proved require not (clock.last_planned_day(now.day) < stretch.day)
  claim every stop: RoundStop {
    is_among(stop, result) == promises.may_include(db, staff.id, stretch, stop, now)
  }

  stays = access.all_stays(db, staff, now)
  diary = busy.diary(stays, staff.id, stretch.day)
  proof busy.diary_is_true(db, staff, staff.id, stretch.day, now)

  var candidates = List<Candidate>()
  for done, (guest_id, stay) in stays {
    invariant every stop: RoundStop {
      is_among(stop, candidates)
        == (promises.may_include(db, staff.id, stretch, stop, now)
          and any i in 0..done { stays[i].0 == stop.guest_id })
    }

    if not stretch.has_room(stay.room) { continue }
    candidates.append(considered(rooms.describe(db, guest_id, stay), stay, stretch, diary, now))
  }

  candidates
}

// A visit is considered even if she's busy at all of its times, so that she sees that it didn't
// fit.
fn considered(
  room: Room,
  stay: Stay,
  stretch: Stretch,
  diary: Diary,
  now: When,
) -> List<Candidate> {
  claim every stop: RoundStop {
    is_among(stop, result)
      == (stop.guest_id == room.guest_id
        and stretch.from <= stop.at <= stretch.until
        and diary.is_free(stop.at)
        and claiming.is_good_claim(
          stay,
          When { day: stretch.day, slot: stop.at },
          stop.errand_ids,
          now,
        ))
  }

  suggestions = stay.plan(stretch.day, now).suggestions
  suggestions.filter_map(suggestion => consider(suggestion, room, stay, stretch, diary, now))
}

fn consider(
  suggestion: Suggestion,
  room: Room,
  stay: Stay,
  stretch: Stretch,
  diary: Diary,
  now: When,
) -> Candidate? {
  claim every stop: RoundStop {
    (result is some(candidate) and candidate.allows(stop))
      == (stop.guest_id == room.guest_id
        and stop.errand_ids == suggestion.errands.map(errand => errand.id)
        and stretch.from <= stop.at <= stretch.until
        and diary.is_free(stop.at)
        and stay.permits(When { day: stretch.day, slot: stop.at }, now)
        and every errand in suggestion.errands { errand.window.has(stop.at) })
  }

  suitable = stay.times_for(suggestion.errands, stretch.day, now)
  times = suitable.filter(slot => stretch.from <= slot <= stretch.until)
  if times.is_empty() { return none }
  errands = suggestion.errands.map(errand => agenda.due(stay, errand, stretch.day))
  Candidate {
    visit: PlannedVisit { room, at: suggestion.at, errands },
    times: diary.free_among(times),
  }
}

fn arrange(candidates: [Candidate], day: Date) -> RoundPlan {
  claim result.day == day and result.visits.all_distinct(visit => visit.at)
  claim every visit in result.visits { is_among(promises.stop_for(visit), candidates) }
  claim every other: List<RoundStop> {
    if promises.are_apart(other) and every stop in other { is_among(stop, candidates) } {
      other.size <= result.visits.size
    }
  }

  wishes = candidates.map(it => Wish { suggested: it.visit.at, times: it.times })
  given = timetable.fit(wishes)
  var visits = List<PlannedVisit>(), left_out = List<PlannedVisit>()
  for i, it in candidates {
    invariant visits.size == timetable.visit_count(given[..i])
    invariant every visit in visits {
      is_among(promises.stop_for(visit), candidates) and any j in 0..i { given[j] == visit.at }
    }

    if given[i] is some(at) {
      visits.push(PlannedVisit { ..it.visit, at })
    } else {
      left_out.push(it.visit)
    }
  }

  prove every other: List<RoundStop> {
    if promises.are_apart(other) and every stop in other { is_among(stop, candidates) } {
      other.size <= visits.size
    }
  } by {
    is_a_timetable(other, candidates, wishes)
  }

  RoundPlan {
    day,
    visits: visits.sorted_by(it => it.at),
    left_out: left_out.sorted_by(it => it.at),
  }
}

// Any round of these visits is a possible timetable for them.
proof fn is_a_timetable(stops: [RoundStop], candidates: [Candidate], wishes: [Wish]) {
  require promises.are_apart(stops) and every stop in stops { is_among(stop, candidates) }
  require wishes.size == candidates.size
    and every i in 0..wishes.size { wishes[i].times == candidates[i].times }
  claim any given: Timetable {
    timetable.is_possible(given, wishes) and stops.size <= timetable.visit_count(given)
  }

  picks = stops.map(stop => candidates.find_where(it => it.allows(stop)) else 0)
  timetable.from_picks(picks, stops.map(stop => stop.at), wishes)
}
