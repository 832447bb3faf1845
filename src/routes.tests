// Searches for a request that breaks a rule or panics.
import calls { Seen }
import time { Date }
import server/access_test { Customer }
import server/request_search
import server/scenarios { TestClient }
import ../share/clock
import ../share/items { Item }
import ./account { signed_in }
import ./center {
  at_dawn, checked_in, claiming_next, claiming_round, clock_time, enter, handing_back_day, hired,
  planned, room_day, seen_visit, set_quiet, stretch_of, today,
}
import ./people { id_of }

// This sends generated requests, moves the clock and restarts the server. A failure usually means
// that an export is missing a refusal, so that its caller would get a 500.
test "no request breaks a rule or panics" with scenarios {
  set_time_limit(10m)
  request_search.run(at_dawn, each(1, 2, 3, 4), set_up, except: seldom_saved)
}

// The search sends these too, but can't read a mailed link, and only by luck names a visit or an
// errand as it stands. reset.tests sets passwords, and shifts.tests generates the rest.
const seldom_saved: [Str] = [
  "POST /_calls/reset/set_password",
  "POST /_calls/errands/stop_daily",
  "POST /_calls/visits/take_along",
  "POST /_calls/visits/hand_back",
  "POST /_calls/visits/hand_back_day",
]

// The search replays these requests with other ids, and often days later. So they're about a day
// that's far off where they can be, and there are several alike of whatever they use up.
fn set_up(name: Str) -> Customer {
  (manager, clerk) = (signed_in("admin"), hired("clerk-{name}"))
  (guest, guest_id) = checked_in(clerk, name, name)
  set_quiet(guest, "22:00", "05:00")
  change_errands(clerk, guest_id, clock.days_after(today, 14))
  make_visits(clerk, guest_id, clock.days_after(today, 13))
  for ahead in 9..=12 {
    claim_and_hand_back(clerk, guest_id, clock.days_after(today, ahead))
  }

  claim_and_hand_back_a_round(clerk, guest_id, clock.days_after(today, 12))
  change_an_account(manager, "new-{name}")
  Customer { people: [manager, clerk, guest] }
}

fn add_alike(
  clerk: TestClient,
  guest_id: Str,
  item: Item,
  day: Date,
  at: Literal,
  is_daily: Bool = false,
) {
  for _ in 0..4 { enter(clerk, guest_id, item, at, at, day, is_daily) }
}

fn change_errands(clerk: TestClient, guest_id: Str, day: Date) {
  add_alike(clerk, guest_id, :parcel, day, "10:00")
  add_alike(clerk, guest_id, :tea, day, "15:00", is_daily: true)
  room = clerk.send(Server.board.one_room(guest_id, day))
  parcels = room.board.rooms[0].agenda.suggestions[0].errands
  (ten, three) = (clock_time("10:00"), clock_time("15:00"))
  clerk.send(Server.errands.remove(guest_id, Seen.of(parcels[0])))
  clerk.send(Server.errands.reschedule(guest_id, Seen.of(parcels[1]), day, ten, ten))
  clerk.send(Server.errands.retime_daily(guest_id, Seen.of(room.daily[0]), three, three))
  clerk.send(Server.errands.stop_daily(guest_id, Seen.of(room.daily[1])))
}

fn make_visits(clerk: TestClient, guest_id: Str, day: Date) {
  add_alike(clerk, guest_id, :water, day, "10:00")
  clerk.send(claiming_next(clerk, guest_id, day: day))
  add_alike(clerk, guest_id, :towels, day, "10:00")
  visit = copy room_day(clerk, guest_id, day).agenda.visits[0]
  clerk.send(Server.visits.take_along(guest_id, visit.state.id, visit.offers[0].id))

  // These can be finished, since their windows are open. The latest is first, so none is an offer.
  times: [Literal] = ["21:00", "20:00", "19:00", "18:00"]
  for at in times {
    enter(clerk, guest_id, :soup, "06:00", at)
    clerk.send(claiming_next(clerk, guest_id))
  }

  clerk.send(Server.visits.hand_back(guest_id, seen_visit(clerk, guest_id)))
  clerk.send(Server.visits.finish(guest_id, seen_visit(clerk, guest_id)))
  _ = clerk.send(Server.visits.undo(guest_id, seen_visit(clerk, guest_id)))
  clerk.send(Server.visits.finish(guest_id, seen_visit(clerk, guest_id)))
}

// This leaves a claim that can be sent again just as it was.
fn claim_and_hand_back(clerk: TestClient, guest_id: Str, day: Date) {
  enter(clerk, guest_id, :soup, "20:00", "20:00", day: day)
  clerk.send(claiming_next(clerk, guest_id, day))
  clerk.send(Server.visits.hand_back(guest_id, seen_visit(clerk, guest_id, day)))
}

fn claim_and_hand_back_a_round(clerk: TestClient, guest_id: Str, day: Date) {
  enter(clerk, guest_id, :lunch, "11:30", "12:30", day: day)
  clerk.send(claiming_round(planned(clerk, stretch_of(day: day))))
  clerk.send(handing_back_day(clerk, day) else panic("she has just claimed a round"))
}

fn change_an_account(manager: TestClient, name: Str) {
  manager.send(Server.people.invite(name, "{name}@example.com", :staff))
  id = id_of(manager, name)
  manager.send(Server.people.set_role(id, :guest))
  manager.send(Server.people.set_disabled(id, true))
  manager.send(Server.people.withdraw(id))
}
