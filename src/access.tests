import calls { Edit, ExportCall, Seen }
import server/access_test { Customer }
import server/scenarios { TestClient, anonymous, stored_rows }
import server/two_worlds
import ../share/clock
import ../share/items { Item }
import ./account { signed_in }
import ./agenda { DailyErrand, DueErrand }
import ./board
import ./center {
  adding, at_dawn, checked_in, claiming_errands, claiming_next, claiming_round, clock_time, enter,
  handing_back_day, hired, planned, room_day, seen_visit, stretch_of, today, undoing, wait_until,
}
import ./errands
import ./main { play }
import ./my_room
import ./people { id_of, invited }
import ./roles { Role }
import ./rooms
import ./visits { HeldDay, RoundProposal, RoundStop }

// This fails if a user can see or change what's another's, or use what's only for staff. It finds
// each export by itself.
test "each route keeps users apart" with scenarios {
  set_time_limit(5m)
  access_test.run(at_dawn, set_up_users, [:shared("/_calls/reset/*")])
}

// The test above lets a `:shared` route send anything. This one plays a scene twice, changing only
// a secret, and fails if any route then sends an outsider something different.
test "only staff can tell what a member's email address is" with scenarios {
  set_time_limit(5m)
  two_worlds.run(play, worlds => {
    (admin, (bo, bo_id)) = (signed_in("admin"), invited("bo"))
    _ = worlds.secretly_either(
      owner: admin,
      outsiders: [copy bo, anonymous()],
      () => admin.post_call(Server.people.invite("Ann", "ann@example.com", :guest)),
      () => admin.post_call(Server.people.invite("Ann", "amy@example.com", :guest)),
    )

    for outsider in [bo, anonymous()] { try_timed_calls(outsider, bo_id) }
  })
}

type Happening = work_and_quiet_hours | rest | move | check_out

// Ann's room has a claimed visit in both worlds, so that there's one to call off, move or delete.
test "a guest can't tell anything of what goes on in another room" with scenarios {
  set_time_limit(10m)
  happening = each(Happening.all)
  two_worlds.run(at_dawn, worlds => {
    mei = hired("mei")
    (bo, bo_id) = checked_in(mei, "bo", "302", has_routine: true)
    (ann, ann_id) = checked_in(mei, "ann", "301", has_routine: true)
    for guest_id in [copy ann_id, bo_id] { mei.send(claiming_next(mei, guest_id)) }
    wait_until("07:30")
    _ = worlds.secretly(owner: ann, outsiders: [copy bo, anonymous()], () => match happening {
      :work_and_quiet_hours => {
        mei.send(Server.visits.finish(ann_id, seen_visit(mei, ann_id)))
        enter(mei, ann_id, :parcel, "08:00", "09:00")
        mei.send(claiming_next(mei, ann_id))
        ann.post_call(Server.my_room.add_quiet_hours(clock_time("12:00"), clock_time("14:00")))
      }
      :rest => ann.post_call(Server.my_room.rest_now(240))
      :move => mei.post_call(Server.rooms.move(ann_id, Edit.of("301", "303")))
      :check_out => mei.post_call(Server.rooms.check_out(Seen.of(room_day(mei, ann_id).room)))
    })

    for outsider in [bo, anonymous()] { try_timed_calls(outsider, ann_id) }
  })
}

// The access test makes up its own requests, which can get no further than a refusal. Here each one
// is shown to be good, by the staff sending it afterward.
test "a guest can't make the staff's changes, even in her own room" with scenarios {
  change = each(StaffChange.all)
  at_dawn(() => {
    (mei, manager) = (hired("mei"), signed_in("admin"))
    ((ann, ann_id), (bo, _)) =
      (checked_in(mei, "ann", "301", has_routine: true), checked_in(mei, "bo", "302"))
    ((demoted, demoted_id), (disabled, disabled_id)) =
      (invited("yu", :staff), invited("lan", :staff))
    manager.send(Server.people.set_role(demoted_id, :guest))
    manager.send(Server.people.set_disabled(disabled_id, true))

    call = prepared(change, mei, ann_id)
    saved = stored_rows("stays")
    for (outsider, status) in [
      (ann, 403),
      (bo, 403),
      (demoted, 403),
      (disabled, 401),
      (anonymous(), 401),
    ] {
      expect outsider.post_call(call).status() == status
    }

    expect stored_rows("stays") == saved
    mei.send(call)
    expect stored_rows("stays") != saved
  })
}

// These take times that the test can't make up by itself.
fn try_timed_calls(outsider: TestClient, guest_id: Str) {
  noon = clock_time("12:00")
  errand = DueErrand {
    id: "1",
    day: today,
    item: :tea,
    window: Item.tea.usual_window(),
    is_daily: false,
  }

  daily = DailyErrand { id: "1", item: :tea, window: errand.window }
  stop = RoundStop { guest_id, room: "301", at: 144, errand_ids: ["1"] }
  staff_calls = [
    adding(guest_id, :tea, 144, 144),
    Server.errands.reschedule(guest_id, Seen.of(errand), today, noon, noon),
    Server.errands.remove(guest_id, Seen.of(errand)),
    Server.errands.retime_daily(guest_id, Seen.of(daily), noon, noon),
    claiming_errands(guest_id, [copy errand], 144),
    Server.visits.claim_round(Seen.of(RoundProposal { day: today, stops: [stop] })),
    Server.visits.hand_back_day(Seen.of(HeldDay {
      staff_id: guest_id,
      day: today,
      visit_ids: Set(),
    })),
  ]

  _ = outsider.post_call(Server.my_room.add_quiet_hours(noon, clock_time("13:00")))
  for call in staff_calls {
    expect outsider.send(call) fails e and e.kind is :forbidden | :signed_out
  }

  whole_day = stretch_of(from: "00:00", until: "23:55")
  expect planned(outsider, whole_day) fails e and e.kind is :forbidden | :signed_out
}

// List what a lower role may use after `except`, so that a route that's added later is refused too.
const only_for_managers = """
  /_calls/people/* except /_calls/people/list /_calls/people/invite /_calls/people/withdraw
  /_calls/people/set_disabled
  """

// This is called for each of two guests, on one server. If the test can't make an export work, it
// prints a line to add here, and a release waits for that.
fn set_up_users(name: Str) -> Customer {
  (manager, signed_out) = (signed_in("admin"), invited("old-{name}").0)
  expect signed_out.post("/_calls/sign_out", "").status() == 204
  (clerk, (leaver, leaver_id)) = (hired("clerk-{name}"), invited("left-{name}", :staff))
  give_staff_roles(manager, "new-{name}")
  spare_id =
    clerk.send(Server.rooms.check_in("spare-{name}", "spare-{name}@example.com", "{name}2", false))
  (guest, guest_id) = checked_in(clerk, name, name, has_routine: true)
  guest.send(Server.my_room.add_quiet_hours(clock_time("22:00"), clock_time("05:00")))
  work_in_room(clerk, guest_id, spare_id)
  Customer {
    people: [guest],
    staff: [copy manager, copy clerk],  // They may see every guest's data.
    staff_only: [
      "/_calls/board/*", "/_calls/errands/*", "/_calls/people/*", "/_calls/rooms/*",
      "/_calls/round_plan/*", "/_calls/visits/*",
    ],
    refused: [(signed_out, "/_calls/account/me"), (clerk, only_for_managers)],
    leavers: [(leaver, manager.new_call(Server.people.set_disabled(leaver_id, true)))],
  }
}

// A guest who has a room can't be given these, so the test needs someone who has none.
fn give_staff_roles(manager: TestClient, name: Str) {
  manager.send(Server.people.invite(name, "{name}@example.com", :guest))
  id = id_of(manager, name)
  for role in [Role.manager, :staff] { manager.send(Server.people.set_role(id, role)) }
}

// Sends the calls that the test can't make up by itself, and leaves it a visit with an errand on
// offer. Other people only try a call that works once if no other such call follows it. So there's
// just the claim, and the trash is given the times that it already has.
fn work_in_room(clerk: TestClient, guest_id: Str, spare_id: Str) {
  trash = Seen.of(clerk.send(Server.board.one_room(guest_id, none)).daily[3])
  clerk.send(Server.errands.retime_daily(guest_id, trash, clock_time("15:00"), clock_time("21:00")))
  clerk.send(claiming_next(clerk, guest_id))
  both = Set.of([Text(guest_id), Text(spare_id)])
  clerk.send(
    Server.errands.add(both, :water, today, clock_time("08:00"), clock_time("09:00"), false)
  )
}

type StaffChange =
  | add
  | remove
  | reschedule
  | retime_daily
  | stop_daily
  | claim_visit
  | claim_round
  | take_along
  | finish
  | undo
  | hand_back
  | hand_back_day
  | check_out

// Returns a call that will work in this guest's room, after claiming any visit that it needs.
fn prepared(change: StaffChange, clerk: TestClient, guest_id: Str) -> ExportCall<()> {
  (from, until) = (clock_time("09:00"), clock_time("10:00"))
  room = clerk.send(Server.board.one_room(guest_id, today))
  (errand, daily) =
    (Seen.of(room.board.rooms[0].agenda.suggestions[0].errands[0]), Seen.of(room.daily[0]))
  if change is :take_along | :finish | :undo | :hand_back | :hand_back_day {
    clerk.send(claiming_next(clerk, guest_id))
  }

  match change {
    :add => adding(guest_id, :tea, clock.slot("09:00"), clock.slot("10:00"))
    :remove => Server.errands.remove(guest_id, errand)
    :reschedule => Server.errands.reschedule(guest_id, errand, today, from, until)
    :retime_daily => Server.errands.retime_daily(guest_id, daily, from, until)
    :stop_daily => Server.errands.stop_daily(guest_id, daily)
    :claim_visit => claiming_next(clerk, guest_id)
    :claim_round => claiming_round(planned(clerk))
    :take_along => {
      enter(clerk, guest_id, :water, "08:00", "09:00")
      visit = copy room_day(clerk, guest_id).agenda.visits[0]
      Server.visits.take_along(guest_id, visit.state.id, visit.offers[0].id)
    }
    :finish => {
      wait_until("07:30")
      Server.visits.finish(guest_id, seen_visit(clerk, guest_id))
    }
    :undo => {
      wait_until("07:30")
      clerk.send(Server.visits.finish(guest_id, seen_visit(clerk, guest_id)))
      undoing(guest_id, seen_visit(clerk, guest_id))
    }
    :hand_back => Server.visits.hand_back(guest_id, seen_visit(clerk, guest_id))
    :hand_back_day => handing_back_day(clerk) else panic("she has just claimed a visit")
    :check_out => Server.rooms.check_out(Seen.of(room.board.rooms[0].room))
  }
}
