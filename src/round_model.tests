// Plans rounds for generated rooms, and compares the server with a plain model of the rules for a
// round in NOTES.md. Which times a visit could be claimed for is found by trying to claim it.
import calls { Seen }
import server/scenarios { TestClient, wait }
import ../share/clock { Slot }
import ./agenda { DueErrand }
import ./board
import ./center {
  Occupant, adding, at_dawn, checked_in, claiming_errands, claiming_round, hired, planned, room_day,
  today,
}
import ./my_room
import ./round_plan { PlannedVisit, Stretch }
import ./timetable { Wish, plain_fit }
import ./visits

// Times are counted in slots from 06:00, and are close together so that visits compete for them.
type Offset = Int where 0 <= it <= 4
type Length = Int where 0 <= it <= 2
type Which = Int where 0 <= it <= 2

const dawn = 72

type Event =
  | errand(room: Which, from: Offset, length: Length)
  | quiet(room: Which, from: Offset, length: Length)
  | claimed_by_mei(room: Which)
  | claimed_by_yu(room: Which)

type Errands = List<(Which, Offset, Length)> where 4 <= it.size <= 8
type Events = List<Event> where it.size <= 3

data Cast { mei: TestClient, yu: TestClient, rooms: List<Occupant> }

fn Cast.play(self, event: Event) {
  match event {
    :errand(room, from, length) =>
      @yu.send(adding(@rooms[room].id, :tea, dawn + from, dawn + from + length))
    :quiet(room, from, length) => {
      (start, end) = (clock.time_of(dawn + from), clock.time_of(dawn + from + length + 1))
      @rooms[room].guest.send(Server.my_room.add_quiet_hours(start, end))
    }
    :claimed_by_mei(room) => claim_next(@mei, @rooms[room].id)
    :claimed_by_yu(room) => claim_next(@yu, @rooms[room].id)
  }
}

fn claim_next(staff: TestClient, guest_id: Str) {
  suggestion = room_day(staff, guest_id).agenda.suggestions.first() else return
  expect is_claimed(staff, guest_id, suggestion.errands, suggestion.free_at else return)
}

fn is_claimed(staff: TestClient, guest_id: Str, errands: [DueErrand], at: Slot) -> Bool {
  staff.post_call(claiming_errands(guest_id, errands, at)).status() == 200
}

fn could_claim(staff: TestClient, visit: PlannedVisit, at: Slot) -> Bool {
  guest_id = visit.room.guest_id
  if not is_claimed(staff, guest_id, visit.errands, at) { return false }
  claimed = room_day(staff, guest_id).agenda.visits.last() else panic("it's been claimed")
  staff.send(Server.visits.hand_back(guest_id, Seen.of(claimed.state)))
  true
}

fn held(staff: TestClient) -> List<PlannedVisit> {
  stops = staff.send(Server.board.my_round()).stops.filter(it => it.visit.state.status is :claimed)
  stops.map(it => PlannedVisit { room: it.room, at: it.visit.when.slot, errands: it.visit.errands })
}

// `idle` has claimed nothing, so she can claim whatever Mei could were she free.
fn Cast.expect_plan_agrees(self, idle: TestClient, stretch: Stretch) {
  var slots = List<Slot>()
  for slot in stretch.from..=stretch.until { slots.push(slot) }
  suggested = @mei.send(Server.board.show(today)).rooms.flat_map(it => {
    it.agenda.suggestions.map(one => PlannedVisit {
      room: it.room,
      at: one.at,
      errands: one.errands,
    })
  })

  visits = suggested.filter(visit => slots.any(at => could_claim(idle, visit, at)))
  given = plain_fit(visits.map(visit => Wish {
    suggested: visit.at,
    times: slots.filter(at => could_claim(@mei, visit, at)),
  }))

  var fitted = List<PlannedVisit>(), left_out = List<PlannedVisit>()
  for i, visit in visits {
    if given[i] is some(at) {
      fitted.push(PlannedVisit { ..visit, at })
    } else {
      left_out.push(visit)
    }
  }

  plan = planned(@mei, stretch)
  expect plan.visits == fitted.sorted_by(it => it.at)
  expect plan.left_out == left_out.sorted_by(it => it.at)
}

test "a round is as the model has it, and is claimed just if each of its visits still could be" (
  errands: Errands,
  before: Events,
  meanwhile: Event?,
  skipped: (Length, Length),
) with scenarios {
  set_time_limit(5m)
  at_dawn(() => {
    (mei, yu) = (hired("Mei"), hired("Yu"))
    rooms = List.filled_by(3, i => {
      (guest, id) = checked_in(mei, "guest-{i}", "30{i}")
      Occupant { guest, id }
    })

    cast = Cast { mei, yu, rooms }
    for (room, from, length) in errands { cast.play(:errand(room, from, length)) }
    for event in before { cast.play(event) }
    (from, until) = (dawn + skipped.0, dawn + 6 - skipped.1)
    stretch = Stretch { day: today, first_room: none, last_room: none, from, until }
    cast.expect_plan_agrees(hired("Lan"), stretch)

    plan = planned(mei, stretch)
    if plan.visits.is_empty() { return }
    if meanwhile is some(event) { cast.play(event) }
    could_all = plan.visits.all(visit => could_claim(mei, visit, visit.at))
    expect could_all or meanwhile is not none
    had = held(mei)
    expect mei.post_call(claiming_round(plan)).status() == if could_all { 200 } else { 400 }
    expect held(mei) == if could_all { (had + plan.visits).sorted_by(it => it.at) } else { had }
  })
}
