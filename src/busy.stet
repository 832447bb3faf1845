// One person knocks at one room at a time, so a claimed visit takes up its holder's five minutes.
import time { Date }
import ../share/clock { Slot, When }
import ./stay { RoomNumber, Stay }

// A room that someone is due at.
pub data Appointment { at: Slot, room: RoomNumber }

// One person's appointments on one day.
pub data Diary { appointments: List<Appointment> }

pub fn Diary.is_free(self, slot: Slot) -> Bool { @appointments.all(it => it.at != slot) }

pub fn Diary.room_at(self, slot: Slot) -> RoomNumber? {
  claim (result is none) == @is_free(slot)

  @appointments.first_where(it => it.at == slot)?.room
}

pub fn diary(stays: [(Text, Stay)], staff_id: Str, day: Date) -> Diary {
  claim every slot: Slot {
    result.is_free(slot)
      == every (_, stay) in stays { not stay.expects(staff_id, When { day, slot }) }
  }

  appointments = stays.flat_map(((_, stay)) => {
    held = stay.visits.filter(it => it.is_claimed_by(staff_id, day))
    held.map(visit => Appointment { at: visit.when.slot, room: stay.room })
  })

  Diary { appointments }
}
