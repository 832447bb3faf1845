// Staff claim visits, alone or as a round, and then finish, undo or hand back each one.
import calls { Seen }
import time { Date }
import server/backend { Staff, Tx }
import ../share/clock { Slot, When }
import ./access
import ./agenda { VisitState }
import ./busy { Appointment, Diary }
import ./claiming { Undone }
import ./obstacle { Obstacle }
import ./roles { Role }
import ./rooms { RoomNumber }
import ./round_promises
import ./state { State }
import ./stay_rules { Author }
import ./undo_promises
import ./visit_promises as promises

// A suggested visit, as the person who claims it saw it.
pub data Proposal { guest_id: Text, day: Date, errand_ids: List<Text> }

// `claiming.claim_visit` compares the proposal with the stay as it stands, and says what has
// changed.
export mutation claim_visit(
  staff: Staff,
  edit db: State,
  edit tx: Tx,
  seen: Seen<Proposal>,
  at: Slot,
) {
  spec proposal = seen.value
  spec present = clock.at((old tx).now)
  spec when = When { day: proposal.day, slot: at }
  spec user_id = (old tx).user_id
  claim succeeds
    == promises.can_claim(old db, user_id, proposal.guest_id, when, proposal.errand_ids, present)

  // Whatever `can_claim` comes to allow, nobody is sent to knock in the quiet hours that are saved.
  claim if (old db).saved_stay(proposal.guest_id).quiet.covers(when) { fails }
  claim if succeeds {
    promises.adds_claim(old db, db, user_id, proposal.guest_id, when, proposal.errand_ids, present)
  }

  claim db.stays.differs_only_at((old db).stays, proposal.guest_id)

  Proposal { guest_id, day, errand_ids } = seen.value
  now = clock.at(tx.now)
  diary = busy.diary(access.all_stays(db, staff, now), tx.user_id, day)
  proof busy.diary_is_true(db, staff, tx.user_id, day, now)
  claim_one(staff, edit db, diary, tx.new_id(), guest_id, at, errand_ids, now) catch obstacle {
    fail obstacle.refusal()
  }
}

// Claims a visit for the person and the day that the diary is for.
fn claim_one(
  staff: Staff,
  edit db: State,
  diary: Diary,
  id: Str,
  guest_id: Str,
  at: Slot,
  errand_ids: [Text],
  now: When,
) {
  proved require diary.is_true_to(db, now)
  spec due = When { day: diary.day, slot: at }
  claim succeeds == promises.can_claim(old db, diary.staff_id, guest_id, due, errand_ids, now)
  claim if fails { identical(db, old db) }
  claim if succeeds {
    promises.adds_claim(old db, db, diary.staff_id, guest_id, due, errand_ids, now)
  }

  when = When { day: diary.day, slot: at }
  if when.day > clock.last_planned_day(now.day) { fail Obstacle.too_far_ahead }
  var stay = access.stay(db, staff, guest_id, now) catch _ { fail Obstacle.checked_out }
  claiming.claim_visit(edit stay, id, diary.staff_id, when, errand_ids, now)
  if diary.room_at(at) is some(room) { fail Obstacle.busy(at, room) }
  db.save_stay(guest_id, stay)
}

// A round, as the person who claims it saw it. `room` is only for a refusal to name, since its
// guest may have checked out.
pub data RoundStop { guest_id: Text, room: RoomNumber, at: Slot, errand_ids: List<Text> }
pub data RoundProposal { day: Date, stops: List<RoundStop> }

// Claims the visits one by one. If one is refused, the store saves none of them.
export mutation claim_round(staff: Staff, edit db: State, edit tx: Tx, seen: Seen<RoundProposal>) {
  claim if succeeds {
    round_promises.are_claimed(
      seen.value.stops,
      seen.value.day,
      old db,
      db,
      (old tx).user_id,
      clock.at((old tx).now),
    )
  }

  RoundProposal { day, stops } = seen.value
  if stops.is_empty() { fail calls.invalid("A round needs a visit.") }

  now = clock.at(tx.now)
  var diary = busy.diary(access.all_stays(db, staff, now), tx.user_id, day)
  proof busy.diary_is_true(db, staff, tx.user_id, day, now)
  for done, stop in stops {
    invariant diary.staff_id == (old tx).user_id and diary.day == day and diary.is_true_to(db, now)

    // She has the visits so far, and nothing else has changed.
    invariant round_promises.are_claimed(stops[..done], day, old db, db, diary.staff_id, now)

    spec earlier = db
    claim_one(
      staff,
      edit db,
      diary,
      tx.new_id(),
      stop.guest_id,
      stop.at,
      stop.errand_ids,
      now,
    ) catch obstacle {
      fail obstacle.refusal_of_round(stop.room)
    }

    proof round_promises.takes_one_time(earlier, db, diary.staff_id, stop, day, now)
    proof round_promises.claims_one_more(
      stops[..done],
      stop,
      day,
      old db,
      earlier,
      db,
      diary.staff_id,
      now,
    )
    diary.appointments.push(Appointment { at: stop.at, room: stop.room })
  }
}

export mutation take_along(
  staff: Staff,
  edit db: State,
  edit tx: Tx,
  guest_id: Text,
  visit_id: Text,
  errand_id: Text,
) {
  now = clock.at(tx.now)
  var stay = access.stay(db, staff, guest_id, now)
  position = access.own_visit(tx, stay, visit_id)
  claiming.take_along(edit stay, position, errand_id, now)
  db.save_stay(guest_id, stay)
}

export mutation finish(
  staff: Staff,
  edit db: State,
  edit tx: Tx,
  guest_id: Text,
  seen: Seen<VisitState>,
) {
  now = clock.at(tx.now)
  var stay = access.stay(db, staff, guest_id, now)
  position = access.own_visit(tx, stay, seen.value.id)
  seen.check_unchanged(agenda.state_of(stay.visits[position]))
  claiming.finish(edit stay, position, now)
  db.save_stay(guest_id, stay)
}

// For a visit that was finished by mistake.
export mutation undo(
  staff: Staff,
  edit db: State,
  edit tx: Tx,
  guest_id: Text,
  seen: Seen<VisitState>,
) -> Undone {
  spec present = clock.at((old tx).now)
  spec author = Author { id: (old tx).user_id, role: roles.with_rank((old tx).role) }
  claim db.stays.differs_only_at((old db).stays, guest_id)
  claim if succeeds {
    undo_promises.keeps_rules(author, old db, db, guest_id, present)
  }

  claim if succeeds {
    any i, named in (old db).saved_stay(guest_id).visits {
      named.id == seen.value.id
        and undo_promises.is_undone_by(author, old db, db, guest_id, i, result, present)
    }
  }

  now = clock.at(tx.now)
  var stay = access.stay(db, staff, guest_id, now)
  position = access.own_or_managed_visit(tx, stay, seen.value.id)
  visit = copy stay.visits[position]
  seen.check_unchanged(agenda.state_of(visit))

  diary = busy.diary(access.all_stays(db, staff, now), visit.staff_id, visit.when.day)
  can_go = access.is_holder(tx, visit) and diary.is_free(visit.when.slot)
  proof busy.diary_is_true(db, staff, visit.staff_id, visit.when.day, now)
  undone = claiming.undo(edit stay, position, can_go, now)
  db.save_stay(guest_id, stay)
  proof undo_promises.undo_keeps_rules(author, old db, db, guest_id, position, undone, now)
  undone
}

// This also dismisses a visit that was called off.
export mutation hand_back(
  staff: Staff,
  edit db: State,
  edit tx: Tx,
  guest_id: Text,
  seen: Seen<VisitState>,
) {
  now = clock.at(tx.now)
  var stay = access.stay(db, staff, guest_id, now)
  position = access.own_or_managed_visit(tx, stay, seen.value.id)
  seen.check_unchanged(agenda.state_of(stay.visits[position]))
  claiming.hand_back(edit stay, position, now)
  db.save_stay(guest_id, stay)
}

// Someone's visits that are still claimed for one day, as the person who hands them back saw them.
pub data HeldDay { staff_id: Text, day: Date, visit_ids: Set<Text> }

export mutation hand_back_day(staff: Staff, edit db: State, edit tx: Tx, seen: Seen<HeldDay>) {
  spec present = clock.at((old tx).now)
  claim if fails { identical(db, old db) }
  claim if succeeds {
    (old tx).user_id == seen.value.staff_id or (old tx).role >= Role.manager.rank()
  }

  claim if succeeds {
    every guest_id: Text {
      promises.is_handed_back(seen.value, old db, db, guest_id, present)
    }
  }

  HeldDay { staff_id, day, .. } = seen.value
  access.check_holder_or_manager(tx, staff_id)
  stays = access.all_stays(db, staff, clock.at(tx.now))
  held = stays.flat_map(((_, stay)) => stay.visits.filter(it => it.is_claimed_by(staff_id, day)))
  seen.check_unchanged(HeldDay { staff_id, day, visit_ids: Set.of(held.map(it => it.id)) })

  for done, (guest_id, stay) in stays {
    invariant every id: Text {
      identical(db.stays.row(id), (old db).stays.row(id))
        or promises.has_lost_day(seen.value, old db, db, id, present)
    }

    invariant every i in 0..done {
      promises.is_handed_back(seen.value, old db, db, stays[i].0, present)
    }

    prove identical(stay, (old db).stay_at(guest_id, present))
    prove stay.has_nothing_new_since((old db).saved_stay(guest_id))
    if stay.visits.any(it => it.is_claimed_by(staff_id, day)) {
      spec earlier = db
      db.save_stay(guest_id, claiming.without_day(stay, staff_id, day))
      prove promises.has_lost_day(seen.value, old db, db, guest_id, present)
      prove every id: Text {
        id == guest_id
          or (identical(db.stays.row(id), earlier.stays.row(id))
            and identical(db.saved_stay(id), earlier.saved_stay(id)))
      }
    }
  }
}
