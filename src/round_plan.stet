// Plans a round that one person can walk. Looking at one claims and reserves nothing.
import calls
import time { Date }
import server/backend { Now, Staff }
import ../share/clock { Slot, When }
import ../share/room_order
import ./access
import ./agenda { DueErrand }
import ./busy { Diary }
import ./obstacle { Obstacle }
import ./rooms { Room, RoomNumber }
import ./state { State }
import ./stay { Stay }
import ./timetable { Wish }

// Both ends count. The rooms go by their numbers, so a choice outlasts a check-out, and none means
// the board's first or last.
pub data Stretch {
  day: Date,
  first_room: RoomNumber?,
  last_room: RoomNumber?,
  from: Slot,
  until: Slot,
}

fn Stretch.has_room(self, number: Str) -> Bool {
  are_in_order(@first_room else number, number) and are_in_order(number, @last_room else number)
}

fn are_in_order(first: Str, last: Str) -> Bool { room_order.key(first) <= room_order.key(last) }

pub data PlannedVisit { room: Room, at: Slot, errands: List<DueErrand> }

// Both are in time order. The visits that didn't fit are at their suggested times.
pub data RoundPlan { day: Date, visits: List<PlannedVisit>, left_out: List<PlannedVisit> }

export query show(staff: Staff, db: State, now: Now, stretch: Stretch) -> RoundPlan {
  present = clock.at(now)
  if stretch.day > clock.last_planned_day(present.day) { fail Obstacle.too_far_ahead.refusal() }

  if stretch.first_room is some(first) and not stretch.has_room(first) {
    fail calls.invalid("The last room can't be before the first.")
  }

  if stretch.until < stretch.from { fail calls.invalid("A round can't end before it starts.") }

  stays = access.all_stays(db, staff, present)
  diary = busy.diary(stays, staff.id, stretch.day)
  candidates = stays.flat_map(((guest_id, stay)) => {
    considered(rooms.describe(db, guest_id, stay), stay, stretch, diary, present)
  })

  arrange(candidates, stretch.day)
}

// A suggested visit, and the times in the stretch for which she could claim it alone.
data Candidate { visit: PlannedVisit, times: List<Slot> }

// A visit is considered even if she's busy at all of its times, so that she sees that it didn't
// fit.
fn considered(
  room: Room,
  stay: Stay,
  stretch: Stretch,
  diary: Diary,
  now: When,
) -> List<Candidate> {
  if not stretch.has_room(stay.room) { return [] }
  stay.plan(stretch.day, now).suggestions.filter_map(suggestion => {
    suitable = stay.times_for(suggestion.errands, stretch.day, now)
    times = suitable.filter(slot => stretch.from <= slot <= stretch.until)
    if times.is_empty() { return none }
    errands = suggestion.errands.map(errand => agenda.due(stay, errand, stretch.day))
    some(Candidate {
      visit: PlannedVisit { room, at: suggestion.at, errands },
      times: times.filter(slot => diary.is_free(slot)),
    })
  })
}

// `candidates` are in room order, with a room's earlier visit first.
fn arrange(candidates: [Candidate], day: Date) -> RoundPlan {
  given = timetable.fit(candidates.map(it => Wish { suggested: it.visit.at, times: it.times }))
  var visits = List<PlannedVisit>(), left_out = List<PlannedVisit>()
  for i, it in candidates {
    if given[i] is some(at) {
      visits.push(PlannedVisit { ..it.visit, at })
    } else {
      left_out.push(it.visit)
    }
  }

  RoundPlan {
    day,
    visits: visits.sorted_by(it => it.at),
    left_out: left_out.sorted_by(it => it.at),
  }
}
