// What planning a round and claiming it promise, in terms of the saved stays. These are only for
// claims.
import time { Date }
import ../share/clock { When }
import ./round_plan { PlannedVisit, Stretch }
import ./state { State }
import ./visit { Visit }
import ./visit_promises { adds_claim, can_claim, differs_only_in_visits, is_claim }
import ./visits { RoundStop }

// ## Planning

pub spec fn stop_for(visit: PlannedVisit) -> RoundStop {
  RoundStop {
    guest_id: visit.room.guest_id,
    room: visit.room.number,
    at: visit.at,
    errand_ids: visit.errands.map(errand => errand.id),
  }
}

// It's in the chosen rooms and times, and she could claim it alone.
pub spec fn may_include(
  db: State,
  staff_id: Str,
  stretch: Stretch,
  stop: RoundStop,
  now: When,
) -> Bool {
  stretch.has_room(db.saved_stay(stop.guest_id).room)
    and stretch.from <= stop.at <= stretch.until
    and can_claim(
      db,
      staff_id,
      stop.guest_id,
      When { day: stretch.day, slot: stop.at },
      stop.errand_ids,
      now,
    )
}

// No time and no visit comes twice.
pub spec fn are_apart(stops: [RoundStop]) -> Bool {
  every i in 0..stops.size {
    every j in 0..i {
      stops[i].at != stops[j].at
        and (stops[i].guest_id != stops[j].guest_id or stops[i].errand_ids != stops[j].errand_ids)
    }
  }
}

// ## Claiming

spec fn is_made_from(visit: Visit, stop: RoundStop, day: Date, staff_id: Str) -> Bool {
  is_claim(visit, staff_id, When { day, slot: stop.at }, stop.errand_ids)
}

spec fn adds_stop(
  before: State,
  after: State,
  staff_id: Str,
  stop: RoundStop,
  day: Date,
  now: When,
) -> Bool {
  adds_claim(
    before,
    after,
    staff_id,
    stop.guest_id,
    When { day, slot: stop.at },
    stop.errand_ids,
    now,
  )
}

spec fn has_visit_for(db: State, stop: RoundStop, day: Date, staff_id: Str, now: When) -> Bool {
  stay = db.saved_stay(stop.guest_id)
  stay.lets_her_rest(now) and any visit in stay.visits { is_made_from(visit, stop, day, staff_id) }
}

// She has a visit for each stop, and nothing else has changed.
pub spec fn are_claimed(
  stops: [RoundStop],
  day: Date,
  before: State,
  after: State,
  staff_id: Str,
  now: When,
) -> Bool {
  (every stop in stops { has_visit_for(after, stop, day, staff_id, now) })
    and every guest_id: Text {
      identical(after.stays.row(guest_id), before.stays.row(guest_id))
        or has_gained(stops, day, before, after, guest_id, staff_id, now)
    }
}

spec fn has_gained(
  stops: [RoundStop],
  day: Date,
  before: State,
  after: State,
  guest_id: Str,
  staff_id: Str,
  now: When,
) -> Bool {
  (was, stay) = (before.stay_at(guest_id, now), after.saved_stay(guest_id))
  differs_only_in_visits(before, after, guest_id)
    and stay.lets_her_rest(now)
    and (every visit in was.visits { stay.visits.has(visit) })
    and every visit in stay.visits {
      was.visits.has(visit)
        or (not (visit.when < now)
          and after.is_alone_at_its_time(guest_id, visit, now)
          and any stop in stops {
            stop.guest_id == guest_id and is_made_from(visit, stop, day, staff_id)
          })
    }
}

pub proof fn takes_one_time(
  before: State,
  after: State,
  staff_id: Str,
  stop: RoundStop,
  day: Date,
  now: When,
) {
  require adds_stop(before, after, staff_id, stop, day, now)
  claim every when: When {
    after.is_busy(staff_id, when, now)
      == (when == When { day, slot: stop.at } or before.is_busy(staff_id, when, now))
  }
}

pub proof fn claims_one_more(
  stops: [RoundStop],
  stop: RoundStop,
  day: Date,
  first: State,
  before: State,
  after: State,
  staff_id: Str,
  now: When,
) {
  require are_claimed(stops, day, first, before, staff_id, now)
  require adds_stop(before, after, staff_id, stop, day, now)
  claim are_claimed(stops + [stop], day, first, after, staff_id, now)

  id = stop.guest_id
  added = after.saved_stay(id).visits.last() else return
  prove identical(before.stays.row(id), first.stays.row(id))
    or before.stay_at(id, now).visits == before.saved_stay(id).visits
  prove after.is_alone_at_its_time(id, added, now)
  prove every guest_id: Text {
    every visit in before.saved_stay(guest_id).visits {
      if visit.status is :claimed and before.is_alone_at_its_time(guest_id, visit, now) {
        after.is_alone_at_its_time(guest_id, visit, now)
      }
    }
  }

  prove is_made_from(added, stop, day, staff_id) and after.saved_stay(id).visits.has(added)
  prove if before.saved_stay(id).lets_her_rest(now) {
    every visit in before.saved_stay(id).visits { after.saved_stay(id).visits.has(visit) }
  }

  prove has_visit_for(after, stop, day, staff_id, now)
  prove every other in stops { has_visit_for(after, other, day, staff_id, now) }
  prove has_gained(stops + [stop], day, first, after, id, staff_id, now)
}
