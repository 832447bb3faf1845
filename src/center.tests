// What the scenes share. A scene starts at 17:00 on Monday, March 1 in Taiwan, and `at_dawn` moves
// it on to 06:00 on Tuesday, so that it has a whole day ahead.
//
// screens.tests reads the page. `signed_in` is in account.tests, and `invited` in people.tests.
import calls { ExportCall, Seen }
import tasks
import time { Date }
import server/scenarios { Reply, TestClient, anonymous, checkpoint, wait }
import ../share/clock { Slot }
import ../share/items { Item }
import ./account { mailed_code, signed_in }
import ./agenda { DueErrand }
import ./board { RoomDay }
import ./errands
import ./main { play }
import ./my_room
import ./people { invited }
import ./reset
import ./rooms { RoomNumber }
import ./round_plan { PlannedVisit, RoundPlan, Stretch }
import ./visits { HeldDay, Proposal, RoundProposal, RoundStop }

pub const today: Date = Date { year: 2027, month: 3, day: 2 }
pub const tomorrow: Date = Date { year: 2027, month: 3, day: 3 }

pub fn at_dawn(scene: fn()) {
  play(() => {
    wait(13h)
    scene()
  })
}

// Waits until this time today.
pub fn wait_until(written: Literal) {
  wait(today.at(time.TimeOfDay.parse(written) else panic("a time")) - 8h - Clock.now())
}

// ## People and errands

pub fn hired(name: Str) -> TestClient { invited(name, :staff).0 }

// Returns the guest, who has accepted her invitation and signed in, and her id.
pub fn checked_in(
  staff: TestClient,
  name: Str,
  room: Str,
  has_routine: Bool = false,
) -> (TestClient, Text) {
  since = checkpoint()
  id = staff.send(
    Server.rooms.check_in(name, "{name.lower_ascii()}@example.com", room, has_routine)
  )
  anonymous().send(Server.reset.set_password(mailed_code(name, since), "a-password"))
  (signed_in(name), id)
}

pub fn clock_time(written: Literal) -> clock.ClockTime { clock.time_of(clock.slot(written)) }

// Enters an errand for one day, or for every day from then on.
pub fn enter(
  staff: TestClient,
  guest_id: Str,
  item: Item,
  earliest: Literal,
  latest: Literal,
  day: Date = today,
  is_daily: Bool = false,
) {
  staff.send(adding(guest_id, item, clock.slot(earliest), clock.slot(latest), day, is_daily))
}

// The call that `enter` sends, for times that a scene works out.
pub fn adding(
  guest_id: Str,
  item: Item,
  earliest: Slot,
  latest: Slot,
  day: Date = today,
  is_daily: Bool = false,
) -> ExportCall<()> {
  (from, until) = (clock.time_of(earliest), clock.time_of(latest))
  Server.errands.add(Set.of([Text(guest_id)]), item, day, from, until, is_daily)
}

// Returns the room's earliest daily errand, as a screen would pass it.
pub fn seen_daily(staff: TestClient, guest_id: Str) -> Seen<agenda.DailyErrand> {
  Seen.of(staff.send(Server.board.one_room(guest_id, none)).daily[0])
}

// Changes that errand's window for every day.
pub fn retime_daily(staff: TestClient, guest_id: Str, earliest: Literal, latest: Literal) {
  (from, until) = (clock_time(earliest), clock_time(latest))
  staff.send(Server.errands.retime_daily(guest_id, seen_daily(staff, guest_id), from, until))
}

pub fn set_quiet(guest: TestClient, from: Literal, until: Literal) {
  guest.send(Server.my_room.add_quiet_hours(clock_time(from), clock_time(until)))
}

// ## Visits

pub fn room_day(staff: TestClient, guest_id: Str, day: Date = today) -> RoomDay {
  shown = staff.send(Server.board.show(day))
  shown.rooms.first_where(it => it.room.guest_id == guest_id) else panic("she isn't checked in")
}

// The call that claims the room's first suggested visit that day, as it stands now.
pub fn claiming_next(staff: TestClient, guest_id: Str, day: Date = today) -> ExportCall<()> {
  suggestion = copy room_day(staff, guest_id, day).agenda.suggestions[0]
  at = suggestion.free_at else panic("she has no free time")
  claiming_errands(guest_id, suggestion.errands, at, day)
}

// The same, for a time that its card may not offer.
pub fn claiming_at(
  staff: TestClient,
  guest_id: Str,
  at: Literal,
  day: Date = today,
) -> ExportCall<()> {
  suggestion = copy room_day(staff, guest_id, day).agenda.suggestions[0]
  claiming_errands(guest_id, suggestion.errands, clock.slot(at), day)
}

// The same, for any errands and time.
pub fn claiming_errands(
  guest_id: Str,
  errands: [DueErrand],
  at: Slot,
  day: Date = today,
) -> ExportCall<()> {
  proposal = Proposal { guest_id, day, errand_ids: errands.map(it => it.id) }
  Server.visits.claim_visit(Seen.of(proposal), at)
}

// Returns the room's first claimed visit that day, as a screen would pass it.
pub fn seen_visit(staff: TestClient, guest_id: Str, day: Date = today) -> Seen<agenda.VisitState> {
  Seen.of(room_day(staff, guest_id, day).agenda.visits[0].state)
}

// Returns the first visit on her My round, which also has those that are called off.
pub fn first_unfinished(holder: TestClient) -> Seen<agenda.VisitState> {
  Seen.of(holder.send(Server.board.my_round()).stops[0].visit.state)
}

// The call that undoes that visit. It ignores the answer, so that it can be listed with other
// calls.
pub fn undoing(guest_id: Str, seen: Seen<agenda.VisitState>) -> ExportCall<()> {
  call = Server.visits.undo(guest_id, seen)
  ExportCall { ..Server.visits.hand_back(guest_id, seen), path: call.path, body: call.body }
}

// Gives her visits that are still claimed, as in "301 11:30, 302 11:35".
pub fn held_by(staff: TestClient) -> Text {
  stops = staff.send(Server.board.my_round()).stops.filter(it => it.visit.state.status is :claimed)
  stops.map(it => "{it.room.number} {clock.text(it.visit.when.slot)}").join(", ")
}

// The call that hands back what this person has claimed for that day, or none if there's nothing.
pub fn handing_back_day(holder: TestClient, day: Date = today) -> ExportCall<()>? {
  all = holder.send(Server.board.my_round()).stops.map(stop => stop.visit)
  held = all.filter(it => it.state.status is :claimed and it.when.day == day)
  staff_id = (try held.first()).staff_id
  visit_ids = Set.of(held.map(it => it.state.id))
  Server.visits.hand_back_day(Seen.of(HeldDay { staff_id, day, visit_ids }))
}

// ## Planned rounds

pub fn stretch_of(
  first_room: RoomNumber? = none,
  last_room: RoomNumber? = none,
  from: Literal = "11:30",
  until: Literal = "12:30",
  day: Date = today,
) -> Stretch {
  Stretch { day, first_room, last_room, from: clock.slot(from), until: clock.slot(until) }
}

pub fn planned(staff: TestClient, stretch: Stretch = stretch_of()) -> RoundPlan {
  staff.send(Server.round_plan.show(stretch))
}

// Gives a line such as "301 11:30, 302 11:35".
pub fn rooms_and_times(visits: [PlannedVisit]) -> Text {
  visits.map(it => "{it.room.number} {clock.text(it.at)}").join(", ")
}

pub fn round_proposal(plan: RoundPlan) -> RoundProposal {
  stops = plan.visits.map(it => RoundStop {
    guest_id: it.room.guest_id,
    room: it.room.number,
    at: it.at,
    errand_ids: it.errands.map(errand => errand.id),
  })

  RoundProposal { day: plan.day, stops }
}

pub fn claiming_round(plan: RoundPlan) -> ExportCall<()> {
  Server.visits.claim_round(Seen.of(round_proposal(plan)))
}

// ## Races

// How many milliseconds each caller in a race hangs back. A call takes about four. A scene is too
// long for `simulate` to try many orders of it, but a test that takes these gets a new order with
// each one that's generated.
pub type Lag = Int where 0 <= it <= 4
pub type Lags = [Lag; 4]

// Has up to four people make their calls at once.
pub fn race<T: Owned>(entrants: [(TestClient, ExportCall<T>)], lags: Lags) -> List<Reply> {
  tasks.map_index(entrants.size, i => {
    wait(1ms * lags[i])
    entrants[i].0.post_call(entrants[i].1)
  })
}

// ## Ready-made mornings

// Mei and Yu are on the staff, and Ann is in room 301.
pub data Cast { mei: TestClient, yu: TestClient, ann: TestClient, ann_id: Text }

pub fn ann_in_301(has_routine: Bool = false) -> Cast {
  (mei, yu) = (hired("Mei"), hired("Yu"))
  (ann, ann_id) = checked_in(mei, "Ann", "301", has_routine: has_routine)
  Cast { mei, yu, ann, ann_id }
}

// Ann has only this errand, which Mei has claimed.
pub fn one_claimed(item: Item, earliest: Literal, latest: Literal, at: Literal) -> Cast {
  it = ann_in_301()
  enter(it.mei, it.ann_id, item, earliest, latest)
  it.mei.send(claiming_at(it.mei, it.ann_id, at))
  it
}

pub data Occupant { guest: TestClient, id: Text }

// Fills the rooms from 301 to `last`. Each has only lunch, from 11:30 to 12:30.
pub fn lunch_rooms(staff: TestClient, last: Int) -> List<Occupant> {
  List.filled_by(last - 300, i => {
    (guest, id) = checked_in(staff, "guest-{301 + i}", "{301 + i}")
    enter(staff, id, :lunch, "11:30", "12:30")
    Occupant { guest, id }
  })
}

// Four rooms at 09:00, with breakfast served, two of the lunches claimed and one errand flagged.
// Returns Mei, who is on the staff, and Ann, who is in room 301.
pub fn busy_morning() -> (TestClient, TestClient) {
  (mei, yu) = (hired("Mei"), hired("Yu"))
  rooms_in_use = [("Ann", "301"), ("Pei-Shan", "302"), ("Ya-Ting", "305"), ("Hsin-Yi", "501")]
  guests = rooms_in_use.map(((name, room)) => checked_in(mei, name, room, has_routine: true))
  for (guest, id) in guests {
    set_quiet(guest, "22:00", "07:00")
    mei.send(claiming_next(mei, id))
  }

  wait(3h)
  for (_, id) in guests { mei.send(Server.visits.finish(id, seen_visit(mei, id))) }
  set_quiet(guests[0].0, "12:15", "15:00")
  set_quiet(guests[1].0, "13:00", "16:30")
  guests[2].0.send(Server.my_room.rest_now(120))
  enter(mei, guests[0].1, :diapers, "10:00", "14:00")
  enter(mei, guests[1].1, :snack, "14:30", "16:00")
  enter(mei, guests[2].1, :water, "09:00", "11:15")
  mei.send(claiming_next(mei, guests[0].1))
  yu.send(claiming_next(yu, guests[3].1))
  enter(yu, guests[0].1, :towels, "09:00", "13:00")
  (mei, copy guests[0].0)
}
