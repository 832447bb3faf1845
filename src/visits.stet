// Staff claim visits, and then finish them or hand them back.
import calls { Seen }
import time { Date }
import server/backend { Staff, Tx }
import ../share/clock { Slot, When }
import ./access
import ./agenda { VisitState }
import ./busy { Appointment, Diary }
import ./claiming
import ./obstacle { Obstacle }
import ./rooms { RoomNumber }
import ./state { State }
import ./stay { Stay }

// A suggested visit, as the person who claims it saw it.
pub data Proposal { guest_id: Text, day: Date, errand_ids: List<Text> }

// `claiming.claim_visit` compares the proposal with the saved stay, and says what has changed.
export mutation claim_visit(
  staff: Staff,
  edit db: State,
  edit tx: Tx,
  seen: Seen<Proposal>,
  at: Slot,
) {
  spec proposal = seen.value
  spec present = clock.at((old tx).now)
  spec when = When { day: proposal.day, slot: at }
  spec was = claiming.as_of((old db).saved_stay(proposal.guest_id), present)
  claim if (old db).saved_stay(proposal.guest_id).quiet.covers(when) { fails }
  claim succeeds
    == ((old db).stays.row(proposal.guest_id) is not none
      and not (clock.last_planned_day(present.day) < proposal.day)
      and claiming.is_good_claim(was, when, proposal.errand_ids, present)
      and not (old db).is_busy((old tx).user_id, when))
  claim if succeeds {
    db.saved_stay(proposal.guest_id).visits.last() is some(saved)
      and db.saved_stay(proposal.guest_id).visits == was.visits + [saved]
      and saved.staff_id == (old tx).user_id
      and saved.when == when
      and saved.status is :claimed
      and saved.errands.map(errand => errand.id) == proposal.errand_ids
  }

  claim db.stays.differs_only_at((old db).stays, proposal.guest_id)

  Proposal { guest_id, day, errand_ids } = seen.value
  now = clock.at(tx.now)
  diary = busy.diary(access.all_stays(db, staff, now), tx.user_id, day)
  claim_one(
    staff,
    edit db,
    edit tx,
    diary,
    guest_id,
    When { day, slot: at },
    errand_ids,
  ) catch obstacle {
    fail obstacle.refusal()
  }
}

// `diary` is the caller's, for that day.
fn claim_one(
  staff: Staff,
  edit db: State,
  edit tx: Tx,
  diary: Diary,
  guest_id: Str,
  when: When,
  errand_ids: [Text],
) {
  now = clock.at(tx.now)
  if when.day > clock.last_planned_day(now.day) { fail Obstacle.too_far_ahead }
  var stay = access.stay(db, staff, guest_id, now) catch _ { fail Obstacle.checked_out }
  claiming.claim_visit(edit stay, tx.new_id(), tx.user_id, when, errand_ids, now)
  if diary.room_at(when.slot) is some(room) { fail Obstacle.busy(when.slot, room) }
  db.save_stay(guest_id, stay)
}

// A round, as the person who claims it saw it. `room` is only for a refusal to name, since its
// guest may have checked out.
pub data RoundStop { guest_id: Text, room: RoomNumber, at: Slot, errand_ids: List<Text> }
pub data RoundProposal { day: Date, stops: List<RoundStop> }

// Claims the visits one by one. If one is refused, the store saves none of them.
export mutation claim_round(staff: Staff, edit db: State, edit tx: Tx, seen: Seen<RoundProposal>) {
  RoundProposal { day, stops } = seen.value
  if stops.is_empty() { fail calls.invalid("A round needs a visit.") }

  var diary = busy.diary(access.all_stays(db, staff, clock.at(tx.now)), tx.user_id, day)
  for stop in stops {
    when = When { day, slot: stop.at }
    claim_one(staff, edit db, edit tx, diary, stop.guest_id, when, stop.errand_ids) catch obstacle {
      fail obstacle.refusal_of_round(stop.room)
    }

    diary.appointments.push(Appointment { at: stop.at, room: stop.room })
  }
}

export mutation take_along(
  staff: Staff,
  edit db: State,
  edit tx: Tx,
  guest_id: Text,
  visit_id: Text,
  errand_id: Text,
) {
  now = clock.at(tx.now)
  var stay = access.stay(db, staff, guest_id, now)
  position = access.own_visit(tx, stay, visit_id)
  claiming.take_along(edit stay, position, errand_id, now)
  db.save_stay(guest_id, stay)
}

export mutation finish(
  staff: Staff,
  edit db: State,
  edit tx: Tx,
  guest_id: Text,
  seen: Seen<VisitState>,
) {
  now = clock.at(tx.now)
  var stay = access.stay(db, staff, guest_id, now)
  position = access.own_visit(tx, stay, seen.value.id)
  seen.check_unchanged(agenda.state_of(stay.visits[position]))
  claiming.finish(edit stay, position, now)
  db.save_stay(guest_id, stay)
}

// The visit goes and its errands are planned again. This also undoes a visit that was finished by
// mistake, and dismisses one that was called off.
export mutation hand_back(
  staff: Staff,
  edit db: State,
  edit tx: Tx,
  guest_id: Text,
  seen: Seen<VisitState>,
) {
  var stay = access.stay(db, staff, guest_id, clock.at(tx.now))
  position = access.visit_to_hand_back(tx, stay, seen.value.id)
  seen.check_unchanged(agenda.state_of(stay.visits[position]))
  _ = stay.visits.remove(position)
  db.save_stay(guest_id, stay)
}

// Someone's visits that are still claimed for one day, as the person who hands them back saw them.
pub data HeldDay { staff_id: Text, day: Date, visit_ids: Set<Text> }

export mutation hand_back_day(staff: Staff, edit db: State, edit tx: Tx, seen: Seen<HeldDay>) {
  HeldDay { staff_id, day, .. } = seen.value
  access.check_may_hand_back_for(tx, staff_id)
  stays = access.all_stays(db, staff, clock.at(tx.now))
  held = stays.flat_map(((_, stay)) => stay.visits.filter(it => it.is_claimed_by(staff_id, day)))
  seen.check_unchanged(HeldDay { staff_id, day, visit_ids: Set.of(held.map(it => it.id)) })

  for (guest_id, stay) in stays {
    kept = stay.visits.filter(it => not it.is_claimed_by(staff_id, day))
    if kept.size < stay.visits.size { db.save_stay(guest_id, Stay { ..stay, visits: kept }) }
  }
}
