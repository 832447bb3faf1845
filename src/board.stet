// The staff's view of a day, in every room.
import time { Date }
import server/backend { Now, Staff }
import ../share/clock { When }
import ./access
import ./agenda { Agenda }
import ./rooms { Room }
import ./state { State }

pub data RoomDay { room: Room, agenda: Agenda }
pub data Board { now: When, day: Date, rooms: List<RoomDay> }

export query show(staff: Staff, db: State, now: Now, day: Date?) -> Board {
  present = clock.at(now)
  shown_day = nearest_planned(day, present.day)
  room_days = access.all_stays(db, staff).map(((guest_id, stay)) => RoomDay {
    room: rooms.describe(db, guest_id, stay),
    agenda: agenda.of(db, access.author(staff), stay, shown_day, present),
  })

  Board { now: present, day: shown_day, rooms: room_days }
}

// A screen that's left open overnight asks for a day that has passed, and so gets today.
fn nearest_planned(asked: Date?, today: Date) -> Date {
  day = asked else today
  if day < today { today } else { min(day, clock.last_planned_day(today)) }
}
