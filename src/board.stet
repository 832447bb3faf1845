// The staff's view of a day, in every room.
import time { Date }
import server/backend { Now, Staff }
import ../share/clock { When }
import ./access
import ./agenda { Agenda, ClaimedVisit, DailyErrand }
import ./rooms { Room }
import ./state { State }
import ./stay { Stay }
import ./stay_rules

pub data RoomDay { room: Room, agenda: Agenda }
pub data Board { now: When, day: Date, rooms: List<RoomDay> }

export query show(staff: Staff, db: State, now: Now, day: Date?) -> Board {
  present = clock.at(now)
  board_of(db, staff, access.all_stays(db, staff, present), day, present)
}

fn board_of(db: State, staff: Staff, stays: [(Text, Stay)], asked: Date?, now: When) -> Board {
  day = nearest_planned(asked, now.day)
  room_days = stays.map(((guest_id, stay)) => RoomDay {
    room: rooms.describe(db, guest_id, stay),
    agenda: agenda.of(db, access.author(staff), stay, day, now),
  })

  Board { now, day, rooms: room_days }
}

// A screen that's left open overnight asks for a day that has passed, and so gets today.
fn nearest_planned(asked: Date?, today: Date) -> Date {
  day = asked else today
  if day < today { today } else { min(day, clock.last_planned_day(today)) }
}

pub data Stop { room: Room, is_quiet_now: Bool, visit: ClaimedVisit }
pub data Round { now: When, stops: List<Stop> }

// The visits that this person has claimed and not finished, on any day, soonest first.
export query my_round(staff: Staff, db: State, now: Now) -> Round {
  (present, viewer) = (clock.at(now), access.author(staff))
  var stops = List<Stop>()
  for (guest_id, stay) in access.all_stays(db, staff, present) {
    for visit in stay.visits {
      if visit.status is :done or not stay_rules.holds(viewer, visit) { continue }
      stops.push(Stop {
        room: rooms.describe(db, guest_id, stay),
        is_quiet_now: stay.quiet.covers(present),
        visit: agenda.describe(
          db,
          viewer,
          stay,
          visit,
          stay.plan(visit.when.day, present),
          visit.when.day,
        ),
      })
    }
  }

  Round { now: present, stops: stops.sorted_by(stop => stop.visit.when) }
}

// `board` has just the one room.
pub data RoomDetail { board: Board, daily: List<DailyErrand> }

export query one_room(staff: Staff, db: State, now: Now, guest_id: Text, day: Date?) -> RoomDetail {
  present = clock.at(now)
  stay = access.stay(db, staff, guest_id, present)
  daily = stay.entries.filter(entry => entry.is_daily).map(entry => agenda.daily(entry.errand))
  RoomDetail {
    board: board_of(db, staff, [(guest_id, stay)], day, present),
    daily: daily.sorted_by(errand => errand.window.earliest),
  }
}
