// The staff's view of a day, in every room.
import time { Date }
import server/backend { Now, Staff }
import ../share/clock { When }
import ./access
import ./agenda { Agenda, ClaimedVisit, DailyErrand }
import ./agenda_promises as promises
import ./busy
import ./roles { Role }
import ./rooms { Room }
import ./state { State }
import ./stay { Stay }
import ./stay_rules
import ./visit { Visit }

pub data RoomDay { room: Room, agenda: Agenda }
pub data Board { now: When, day: Date, rooms: List<RoomDay> }

// Whether each room on the board keeps its promises about the saved stay, as that stands at `now`.
spec fn is_true_at(board: Board, db: State, now: Moment) -> Bool {
  board.now == clock.at(now) and every shown in board.rooms {
    db.stays.row(shown.room.guest_id) is not none
      and shows_stay(shown, db.stay_at(shown.room.guest_id, board.now), board.day, board.now)
  }
}

spec fn shows_stay(shown: RoomDay, stay: Stay, day: Date, now: When) -> Bool {
  shown.room.number == stay.room and promises.are_kept(shown.agenda, stay, day, now)
}

// Whether each card offers the viewer's latest free time, and none at which she's due at any room.
spec fn knows_when_she_is_busy(board: Board, db: State, staff: Staff) -> Bool {
  diary = busy.diary(access.all_stays(db, staff, board.now), staff.id, board.day)
  diary.is_true_to(db, board.now) and every shown in board.rooms {
    db.stays.row(shown.room.guest_id) is not none and every suggestion in shown.agenda.suggestions {
      promises.offers_free_times(
        suggestion,
        diary,
        db.stay_at(shown.room.guest_id, board.now),
        board.day,
        board.now,
      )
    }
  }
}

export query show(staff: Staff, db: State, now: Now, day: Date?) -> Board {
  claim if succeeds { is_true_at(result, db, now) }
  claim if succeeds { knows_when_she_is_busy(result, db, staff) }
  claim every guest_id: Text {
    if succeeds and db.stays.row(guest_id) is not none {
      any shown in result.rooms { shown.room.guest_id == guest_id }
    }
  }

  present = clock.at(now)
  stays = access.all_stays(db, staff, present)
  proof busy.diary_is_true(db, staff, staff.id, nearest_planned(day, present.day), present)
  board_of(db, staff, stays, stays, day, present)
}

// It shows just `stays`, but the viewer may be busy in any of `all_stays`.
fn board_of(
  db: State,
  staff: Staff,
  stays: [(Text, Stay)],
  all_stays: [(Text, Stay)],
  asked: Date?,
  now: When,
) -> Board {
  claim result.now == now and result.rooms.size == stays.size
  claim every i, shown in result.rooms {
    shown.room.guest_id == stays[i].0 and shows_stay(shown, stays[i].1, result.day, now)
  }

  claim result.day == nearest_planned(asked, now.day)
  claim every i, shown in result.rooms {
    every suggestion in shown.agenda.suggestions {
      promises.offers_free_times(
        suggestion,
        busy.diary(all_stays, staff.id, result.day),
        stays[i].1,
        result.day,
        now,
      )
    }
  }

  day = nearest_planned(asked, now.day)
  diary = busy.diary(all_stays, staff.id, day)
  room_days = stays.map(((guest_id, stay)) => RoomDay {
    room: rooms.describe(db, guest_id, stay),
    agenda: agenda.of(db, access.author(staff), diary, stay, day, now),
  })

  Board { now, day, rooms: room_days }
}

// A screen that's left open overnight asks for a day that has passed, and so gets today.
fn nearest_planned(asked: Date?, today: Date) -> Date {
  day = asked else today
  if day < today { today } else { min(day, clock.last_planned_day(today)) }
}

pub data RoomVisit { room: Room, is_quiet_now: Bool, visit: ClaimedVisit }

// All of someone's unfinished visits, which her screen calls My round. In the code, a round is just
// one planned stretch. `my_round` and `stops` keep their names, since open pages ask by those.
pub data Workload { now: When, stops: List<RoomVisit> }

// Whether it's one of this person's unfinished visits, as its stay stands at `now`.
spec fn is_own_unfinished(shown: RoomVisit, db: State, staff: Staff, now: When) -> Bool {
  db.stays.row(shown.room.guest_id) is not none
    and any visit in db.stay_at(shown.room.guest_id, now).visits {
      visit.staff_id == staff.id
        and visit.status is not :done
        and promises.describes(shown.visit, visit)
    }
}

spec fn has_own_visits(
  unfinished: [RoomVisit],
  guest_id: Str,
  visits: [Visit],
  staff: Staff,
) -> Bool {
  every visit in visits {
    if staff.role >= Role.staff.rank()
        and visit.staff_id == staff.id
        and visit.status is not :done {
      any it in unfinished {
        it.room.guest_id == guest_id and it.visit.state.id == visit.id
      }
    }
  }
}

// The visits that this person has claimed and not finished, on any day, soonest first.
export query my_round(staff: Staff, db: State, now: Now) -> Workload {
  claim if succeeds {
    every it in result.stops { is_own_unfinished(it, db, staff, clock.at(now)) }
  }

  // None is left out, so whoever holds a visit that's called off is told.
  claim every guest_id: Text {
    if succeeds and db.stays.row(guest_id) is not none {
      has_own_visits(result.stops, guest_id, db.stay_at(guest_id, clock.at(now)).visits, staff)
    }
  }

  (present, viewer) = (clock.at(now), access.author(staff))
  var unfinished = List<RoomVisit>()
  stays = access.all_stays(db, staff, present)
  for done, (guest_id, stay) in stays {
    invariant every i in 0..done {
      has_own_visits(unfinished, stays[i].0, stays[i].1.visits, staff)
    }

    invariant every it in unfinished { is_own_unfinished(it, db, staff, present) }

    for position, visit in stay.visits {
      invariant every i in 0..done {
        has_own_visits(unfinished, stays[i].0, stays[i].1.visits, staff)
      }

      invariant has_own_visits(unfinished, guest_id, stay.visits[..position], staff)
      invariant every it in unfinished { is_own_unfinished(it, db, staff, present) }

      if visit.status is :done or not stay_rules.holds(viewer, visit) { continue }
      unfinished.push(RoomVisit {
        room: rooms.describe(db, guest_id, stay),
        is_quiet_now: stay.quiet.covers(present),
        visit: agenda.describe(
          db,
          viewer,
          stay,
          visit,
          stay.plan(visit.when.day, present),
          visit.when.day,
        ),
      })
    }
  }

  Workload { now: present, stops: unfinished.sorted_by(it => it.visit.when) }
}

// `board` has just the one room.
pub data RoomDetail { board: Board, daily: List<DailyErrand> }

export query one_room(staff: Staff, db: State, now: Now, guest_id: Text, day: Date?) -> RoomDetail {
  claim if succeeds {
    is_true_at(result.board, db, now)
      and result.board.rooms.map(it => it.room.guest_id) == [guest_id]
  }

  claim if succeeds { knows_when_she_is_busy(result.board, db, staff) }

  present = clock.at(now)
  proof busy.diary_is_true(db, staff, staff.id, nearest_planned(day, present.day), present)
  stay = access.stay(db, staff, guest_id, present)
  daily = stay.entries.filter(entry => entry.is_daily).map(entry => agenda.daily(entry.errand))
  RoomDetail {
    board: board_of(
      db,
      staff,
      [(guest_id, stay)],
      access.all_stays(db, staff, present),
      day,
      present,
    ),
    daily: daily.sorted_by(errand => errand.window.earliest),
  }
}
