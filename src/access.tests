import calls { Edit, Seen }
import server/access_test { Customer }
import server/request_search
import server/scenarios { TestClient, anonymous }
import server/two_worlds
import ../share/items { Item }
import ./account { signed_in }
import ./agenda { DailyErrand, DueErrand }
import ./board
import ./center {
  at_dawn, checked_in, claiming_next, clock_time, enter, hired, room_day, seen_visit, today,
  tomorrow,
}
import ./errands
import ./main { play }
import ./my_room
import ./people { invited }
import ./rooms
import ./visits { Proposal }

// This fails if a user can see or change what's another's, or use what's only for staff. It finds
// each export by itself.
test "each route keeps users apart" with scenarios {
  set_time_limit(5m)
  access_test.run(at_dawn, set_up_users, [:shared("/_calls/reset/*")])
}

// The test above lets a `:shared` route send anything. This one plays a scene twice, changing only
// a secret, and fails if any route then sends an outsider something different.
test "only staff can tell what a member's email address is" with scenarios {
  set_time_limit(5m)
  two_worlds.run(play, worlds => {
    (admin, (bo, bo_id)) = (signed_in("admin"), invited("bo"))
    _ = worlds.secretly_either(
      owner: admin,
      outsiders: [copy bo, anonymous()],
      () => admin.post_call(Server.people.invite("Ann", "ann@example.com", :guest)),
      () => admin.post_call(Server.people.invite("Ann", "amy@example.com", :guest)),
    )

    for outsider in [bo, anonymous()] { try_timed_calls(outsider, bo_id) }
  })
}

type Happening = work_and_quiet_hours | rest | move | check_out

// Ann's room has a claimed visit in both worlds, so that there's one to call off, move or delete.
test "a guest can't tell anything of what goes on in another room" with scenarios {
  set_time_limit(10m)
  happening = each(Happening.all)
  two_worlds.run(at_dawn, worlds => {
    mei = hired("mei")
    (bo, bo_id) = checked_in(mei, "bo", "302", has_routine: true)
    (ann, ann_id) = checked_in(mei, "ann", "301", has_routine: true)
    for guest_id in [copy ann_id, bo_id] { mei.send(claiming_next(mei, guest_id)) }
    _ = worlds.secretly(owner: ann, outsiders: [copy bo, anonymous()], () => match happening {
      :work_and_quiet_hours => {
        mei.send(Server.visits.finish(ann_id, seen_visit(mei, ann_id)))
        enter(mei, ann_id, :parcel, "08:00", "09:00")
        mei.send(claiming_next(mei, ann_id))
        ann.post_call(Server.my_room.add_quiet_hours(clock_time("12:00"), clock_time("14:00")))
      }
      :rest => ann.post_call(Server.my_room.rest_now(240))
      :move => mei.post_call(Server.rooms.move(ann_id, Edit.of("301", "303")))
      :check_out => mei.post_call(Server.rooms.check_out(Seen.of(room_day(mei, ann_id).room)))
    })

    for outsider in [bo, anonymous()] { try_timed_calls(outsider, ann_id) }
  })
}

// This sends generated requests, moves the clock and restarts the server. A failure usually means
// that an export is missing a refusal, so that its caller would get a 500. Each seed takes
// about a minute, so there are only two.
test "no request breaks a rule or panics" with scenarios {
  set_time_limit(10m)
  request_search.run(at_dawn, each(1, 2), set_up_users)
}

// These take times that the test can't make up by itself.
fn try_timed_calls(outsider: TestClient, guest_id: Str) {
  noon = clock_time("12:00")
  errand = DueErrand {
    id: "1",
    day: today,
    item: :tea,
    window: Item.tea.usual_window(),
    is_daily: false,
  }

  daily = DailyErrand { id: "1", item: :tea, window: errand.window }
  proposal = Proposal { guest_id, day: today, errand_ids: ["1"] }
  staff_calls = [
    Server.errands.add(Set.of([Text(guest_id)]), :tea, today, noon, noon, false),
    Server.errands.reschedule(guest_id, Seen.of(errand), today, noon, noon),
    Server.errands.remove(guest_id, Seen.of(errand)),
    Server.errands.retime_daily(guest_id, Seen.of(daily), noon, noon),
    Server.visits.claim_visit(Seen.of(proposal), 144),
  ]

  _ = outsider.post_call(Server.my_room.add_quiet_hours(noon, clock_time("13:00")))
  for call in staff_calls {
    expect outsider.send(call) fails e and e.kind is :forbidden | :signed_out
  }
}

// List what a lower role may use after `except`, so that a route that's added later is refused too.
const only_for_managers = """
  /_calls/people/* except /_calls/people/list /_calls/people/invite /_calls/people/withdraw
  /_calls/people/set_disabled
  """

// This is called for each of two guests, on one server. If the test can't make an export work, it
// prints a line to add here, and a release waits for that.
fn set_up_users(name: Str) -> Customer {
  (manager, signed_out) = (signed_in("admin"), invited("old-{name}").0)
  expect signed_out.post("/_calls/sign_out", "").status() == 204
  (clerk, (leaver, leaver_id)) = (hired("clerk-{name}"), invited("left-{name}", :staff))
  (guest, guest_id) = checked_in(clerk, name, name, has_routine: true)
  work_in_room(clerk, guest_id)
  guest.send(Server.my_room.add_quiet_hours(clock_time("22:00"), clock_time("05:00")))
  Customer {
    people: [guest],
    staff: [copy manager, copy clerk],  // They may see every guest's data.
    staff_only: [
      "/_calls/board/*", "/_calls/errands/*", "/_calls/people/*", "/_calls/rooms/*",
      "/_calls/visits/*",
    ],
    refused: [(signed_out, "/_calls/account/me"), (clerk, only_for_managers)],
    leavers: [(leaver, manager.new_call(Server.people.set_disabled(leaver_id, true)))],
  }
}

// Sends the calls that the test can't make up by itself.
fn work_in_room(clerk: TestClient, guest_id: Str) {
  breakfast = copy room_day(clerk, guest_id, tomorrow).agenda.suggestions[0].errands[0]
  clerk.send(Server.errands.remove(guest_id, Seen.of(breakfast)))
  lunch = copy room_day(clerk, guest_id, tomorrow).agenda.suggestions[0].errands[0]
  noon = clock_time("12:00")
  clerk.send(Server.errands.reschedule(guest_id, Seen.of(lunch), tomorrow, noon, noon))
  trash = copy clerk.send(Server.board.one_room(guest_id, none)).daily[3]
  clerk.send(Server.errands.retime_daily(guest_id, Seen.of(trash), noon, clock_time("21:00")))

  for _ in 0..3 { clerk.send(claiming_next(clerk, guest_id)) }
  enter(clerk, guest_id, :water, "08:00", "09:00")
  visits = copy room_day(clerk, guest_id).agenda.visits
  clerk.send(Server.visits.take_along(guest_id, visits[0].state.id, visits[0].offers[0].id))
  clerk.send(Server.visits.finish(guest_id, Seen.of(visits[1].state)))
  clerk.send(Server.visits.hand_back(guest_id, Seen.of(visits[2].state)))
}
