// What claiming one visit and handing back a day promise, in terms of the saved stays. These are
// only for claims.
import ../share/clock { When }
import ./claiming
import ./state { State }
import ./visit { Visit }
import ./visits { HeldDay }

// The guest's stay has been saved again, and nothing but its visits has changed.
pub spec fn differs_only_in_visits(before: State, after: State, guest_id: Str) -> Bool {
  (was, stay) = (before.saved_stay(guest_id), after.saved_stay(guest_id))
  before.stays.row(guest_id) is not none
    and after.stays.row(guest_id)?.owner == guest_id
    and stay.room == was.room
    and stay.quiet == was.quiet
    and stay.entries == was.entries
}

// ## Claiming

pub spec fn can_claim(
  db: State,
  staff_id: Str,
  guest_id: Str,
  when: When,
  errand_ids: [Text],
  now: When,
) -> Bool {
  db.stays.row(guest_id) is not none
    and not (clock.last_planned_day(now.day) < when.day)
    and claiming.is_good_claim(db.stay_at(guest_id, now), when, errand_ids, now)
    and not db.is_busy(staff_id, when, now)
}

pub spec fn is_claim(visit: Visit, staff_id: Str, when: When, errand_ids: [Text]) -> Bool {
  visit.status is :claimed
    and visit.staff_id == staff_id
    and visit.when == when
    and visit.errands.map(errand => errand.id) == errand_ids
}

// That stay has gained one visit, for a time when its holder was free.
pub spec fn adds_claim(
  before: State,
  after: State,
  staff_id: Str,
  guest_id: Str,
  when: When,
  errand_ids: [Text],
  now: When,
) -> Bool {
  stay = after.saved_stay(guest_id)
  after.stays.differs_only_at(before.stays, guest_id)
    and differs_only_in_visits(before, after, guest_id)
    and not (when < now)
    and not before.is_busy(staff_id, when, now)
    and stay.visits.last() is some(visit)
    and stay.visits == before.stay_at(guest_id, now).visits + [visit]
    and is_claim(visit, staff_id, when, errand_ids)
}

// ## Handing back a day

spec fn is_given_up(visit: Visit, held: HeldDay) -> Bool {
  visit.status is :claimed and visit.staff_id == held.staff_id and visit.when.day == held.day
}

// The stay has lost just that person's visits that were still claimed for that day, if it had any.
pub spec fn is_handed_back(
  held: HeldDay,
  before: State,
  after: State,
  guest_id: Str,
  now: When,
) -> Bool {
  has_lost_day(held, before, after, guest_id, now)
    or (identical(after.stays.row(guest_id), before.stays.row(guest_id))
      and every visit in before.stay_at(guest_id, now).visits { not is_given_up(visit, held) })
}

pub spec fn has_lost_day(
  held: HeldDay,
  before: State,
  after: State,
  guest_id: Str,
  now: When,
) -> Bool {
  differs_only_in_visits(before, after, guest_id)
    and after.saved_stay(guest_id).lets_her_rest(now)
    and after.saved_stay(guest_id).has_nothing_new_since(before.saved_stay(guest_id))
    and every visit: Visit {
      after.saved_stay(guest_id).visits.has(visit)
        == (before.stay_at(guest_id, now).visits.has(visit) and not is_given_up(visit, held))
    }
}
