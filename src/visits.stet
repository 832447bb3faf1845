// Staff claim visits, and then finish them or hand them back.
import calls { Seen }
import time { Date }
import server/backend { Staff, Tx }
import ../share/clock { Slot, When }
import ./access
import ./agenda { VisitState }
import ./busy
import ./claiming
import ./state { State }

// A suggested visit, as the person who claims it saw it.
pub data Proposal { guest_id: Text, day: Date, errand_ids: List<Text> }

// `claiming.claim_visit` compares the proposal with the saved stay, and says what has changed.
export mutation claim_visit(
  staff: Staff,
  edit db: State,
  edit tx: Tx,
  seen: Seen<Proposal>,
  at: Slot,
) {
  spec proposal = seen.value
  spec present = clock.at((old tx).now)
  spec when = When { day: proposal.day, slot: at }
  spec was = claiming.as_of((old db).saved_stay(proposal.guest_id), present)
  claim if (old db).saved_stay(proposal.guest_id).quiet.covers(when) { fails }
  claim succeeds
    == ((old db).stays.row(proposal.guest_id) is not none
      and not (clock.last_planned_day(present.day) < proposal.day)
      and claiming.is_good_claim(was, when, proposal.errand_ids, present)
      and not (old db).is_busy((old tx).user_id, when))
  claim if succeeds {
    db.saved_stay(proposal.guest_id).visits.last() is some(saved)
      and db.saved_stay(proposal.guest_id).visits == was.visits + [saved]
      and saved.staff_id == (old tx).user_id
      and saved.when == when
      and saved.status is :claimed
      and saved.errands.map(errand => errand.id) == proposal.errand_ids
  }

  claim db.stays.differs_only_at((old db).stays, proposal.guest_id)

  Proposal { guest_id, day, errand_ids } = seen.value
  now = clock.at(tx.now)
  if day > clock.last_planned_day(now.day) {
    fail calls.invalid("That day isn't on the board yet.")
  }

  var stay = access.stay(db, staff, guest_id, now)
  claiming.claim_visit(edit stay, tx.new_id(), tx.user_id, When { day, slot: at }, errand_ids, now)
  if busy.diary(access.all_stays(db, staff, now), tx.user_id, day).room_at(at) is some(room) {
    fail calls.invalid(`You're already due at room {room} at {time}.`)
      .with_value("room", room)
      .with_value("time", clock.text(at))
  }

  db.save_stay(guest_id, stay)
}

export mutation take_along(
  staff: Staff,
  edit db: State,
  edit tx: Tx,
  guest_id: Text,
  visit_id: Text,
  errand_id: Text,
) {
  now = clock.at(tx.now)
  var stay = access.stay(db, staff, guest_id, now)
  position = access.own_visit(tx, stay, visit_id)
  claiming.take_along(edit stay, position, errand_id, now)
  db.save_stay(guest_id, stay)
}

export mutation finish(
  staff: Staff,
  edit db: State,
  edit tx: Tx,
  guest_id: Text,
  seen: Seen<VisitState>,
) {
  now = clock.at(tx.now)
  var stay = access.stay(db, staff, guest_id, now)
  position = access.own_visit(tx, stay, seen.value.id)
  seen.check_unchanged(agenda.state_of(stay.visits[position]))
  claiming.finish(edit stay, position, now)
  db.save_stay(guest_id, stay)
}

// The visit goes and its errands are planned again. This also undoes a visit that was finished by
// mistake, and dismisses one that was called off.
export mutation hand_back(
  staff: Staff,
  edit db: State,
  edit tx: Tx,
  guest_id: Text,
  seen: Seen<VisitState>,
) {
  var stay = access.stay(db, staff, guest_id, clock.at(tx.now))
  position = access.visit_to_hand_back(tx, stay, seen.value.id)
  seen.check_unchanged(agenda.state_of(stay.visits[position]))
  _ = stay.visits.remove(position)
  db.save_stay(guest_id, stay)
}
