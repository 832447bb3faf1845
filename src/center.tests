// What the scenes share. A scene starts at 17:00 on Monday, March 1 in Taiwan, and `at_dawn` moves
// it on to 06:00 on Tuesday, so that it has a whole day ahead.
import calls { ExportCall, Seen }
import time { Date }
import server/scenarios { TestClient, anonymous, checkpoint, wait }
import ../share/clock
import ../share/items { Item }
import ./account { mailed_code, signed_in }
import ./agenda
import ./board { RoomDay }
import ./errands
import ./main { play }
import ./people { invited }
import ./rooms
import ./visits { Proposal }
import ./reset

pub const today: Date = Date { year: 2027, month: 3, day: 2 }
pub const tomorrow: Date = Date { year: 2027, month: 3, day: 3 }

pub fn at_dawn(scene: fn()) {
  play(() => {
    wait(13h)
    scene()
  })
}

pub fn hired(name: Str) -> TestClient { invited(name, :staff).0 }

// Returns the guest, who has accepted her invitation and signed in, and her id.
pub fn checked_in(
  staff: TestClient,
  name: Str,
  room: Str,
  has_routine: Bool = false,
) -> (TestClient, Text) {
  since = checkpoint()
  id = staff.send(Server.rooms.check_in(name, "{name}@example.com", room, has_routine))
  anonymous().send(Server.reset.set_password(mailed_code(name, since), "a-password"))
  (signed_in(name), id)
}

pub fn clock_time(written: Literal) -> clock.ClockTime { clock.time_of(clock.slot(written)) }

// Enters an errand for today.
pub fn enter(staff: TestClient, guest_id: Str, item: Item, earliest: Literal, latest: Literal) {
  guests = Set.of([Text(guest_id)])
  staff.send(
    Server.errands.add(guests, item, today, clock_time(earliest), clock_time(latest), false)
  )
}

pub fn room_day(staff: TestClient, guest_id: Str, day: Date = today) -> RoomDay {
  shown = staff.send(Server.board.show(day))
  shown.rooms.first_where(it => it.room.guest_id == guest_id) else panic("she isn't checked in")
}

// The call that claims the room's first suggested visit today, as it stands now.
pub fn claiming_next(staff: TestClient, guest_id: Str) -> ExportCall<()> {
  suggestion = copy room_day(staff, guest_id).agenda.suggestions[0]
  proposal = Proposal { guest_id, day: today, errand_ids: suggestion.errands.map(it => it.id) }
  Server.visits.claim_visit(Seen.of(proposal), suggestion.at)
}

// Returns the room's first claimed visit today, as a screen would pass it.
pub fn seen_visit(staff: TestClient, guest_id: Str) -> Seen<agenda.VisitState> {
  Seen.of(room_day(staff, guest_id).agenda.visits[0].state)
}
