// One person knocks at one room at a time, so a claimed visit takes up its holder's five minutes.
import time { Date }
import server/backend { Staff }
import ../share/clock { Slot, When }
import ./access
import ./state { State }
import ./stay { RoomNumber, Stay }

// A room that someone is due at.
pub data Appointment { at: Slot, room: RoomNumber }

pub data Diary { staff_id: Text, day: Date, appointments: List<Appointment> }

pub fn Diary.is_free(self, slot: Slot) -> Bool { @appointments.all(it => it.at != slot) }

pub fn Diary.free_among(self, times: [Slot]) -> List<Slot> {
  claim every slot: Slot { result.has(slot) == (times.has(slot) and @is_free(slot)) }

  times.filter(slot => @is_free(slot))
}

pub fn Diary.room_at(self, slot: Slot) -> RoomNumber? {
  claim (result is none) == @is_free(slot)

  @appointments.first_where(it => it.at == slot)?.room
}

// Whether it has just the times at which that person is busy.
pub spec fn Diary.is_true_to(self, db: State, now: When) -> Bool {
  every slot: Slot {
    @is_free(slot) != db.is_busy(@staff_id, When { day: @day, slot }, now)
  }
}

pub proof fn diary_is_true(db: State, staff: Staff, staff_id: Str, day: Date, now: When) {
  claim diary(access.all_stays(db, staff, now), staff_id, day).is_true_to(db, now)
}

pub fn diary(stays: [(Text, Stay)], staff_id: Str, day: Date) -> Diary {
  claim result.staff_id == staff_id and result.day == day
  claim every slot: Slot {
    result.is_free(slot)
      == every (_, stay) in stays { not stay.expects(staff_id, When { day, slot }) }
  }

  appointments = stays.flat_map(((_, stay)) => {
    held = stay.visits.filter(it => it.is_claimed_by(staff_id, day))
    held.map(visit => Appointment { at: visit.when.slot, room: stay.room })
  })

  Diary { staff_id, day, appointments }
}
