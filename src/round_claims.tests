// A round is claimed just as it was shown, or not at all.
import calls { Edit, ExportCall, Seen }
import server/scenarios { TestClient, kill, start, stored_rows }
import ./account { signed_in }
import ./board
import ./center {
  Lags, at_dawn, claiming_at, claiming_next, claiming_round, enter, held_by, hired, lunch_rooms,
  planned, race, room_day, rooms_and_times, round_proposal, seen_visit, set_quiet, stretch_of,
  today, wait_until,
}
import ./visits { RoundProposal, RoundStop }
import ../share/clock
import ./errands
import ./rooms

with scenarios

fn expect_refused(staff: TestClient, call: ExportCall<()>, reason: Str) {
  saved = stored_rows("stays")
  expect staff.send(call) fails e and e.message == "Nothing was claimed. {reason}"
  expect stored_rows("stays") == saved
}

test "the visits that didn't fit one round are left for the next" {
  set_time_limit(120s)
  at_dawn(() => {
    (mei, yu) = (hired("Mei"), hired("Yu"))
    guests = lunch_rooms(mei, 315)
    lunch = Seen.of(room_day(mei, guests[0].id).agenda.suggestions[0].errands[0])
    mei.send(Server.errands.remove(guests[0].id, lunch))
    enter(mei, guests[0].id, :linens, "09:00", "16:00")
    set_quiet(guests[14].guest, "12:00", "14:00")

    plan = planned(mei)
    expect rooms_and_times(plan.visits)
      == "302 11:30, 303 11:35, 304 11:40, 305 11:45, 306 11:50, 315 11:55, 307 12:00, "
        + "308 12:05, 309 12:10, 310 12:15, 311 12:20, 312 12:25, 313 12:30"
    expect rooms_and_times(plan.left_out) == "314 12:30, 301 16:00"
    mei.send(claiming_round(plan))
    expect held_by(mei) == rooms_and_times(plan.visits)
    expect mei.send(Server.board.show(today)).rooms.all(it => it.agenda.flags.is_empty())
    expect rooms_and_times(planned(yu).visits) == "301 11:30, 314 11:35"
  })
}

test "a round from a screen that's out of date is refused once its first time has passed" {
  at_dawn(() => {
    mei = hired("Mei")
    mei.send(claiming_at(mei, lunch_rooms(mei, 305)[4].id, "11:45"))
    wait_until("11:42")
    call = claiming_round(planned(mei, stretch_of("301", "303")))
    wait_until("11:45")
    expect_refused(mei, call, "The time for room 301 has passed.")
  })
}

table Change    | reason: Str {
  quiet_hours   | "The quiet hours of room 302 now cover 11:35."
  claimed_by_yu | "Someone has just claimed the visit to room 302."
  towels        | "The errands for room 302 have changed."
  checked_out   | "The guest in room 302 has checked out."
  made_busy     | "You can't go to room 302 at 11:35, since you're already due at room 304."
}

test "if one visit could no longer be claimed alone, none is, and she's told which and why" {
  change = each(Change.all)
  at_dawn(() => {
    (mei, yu) = (hired("Mei"), hired("Yu"))
    guests = lunch_rooms(mei, 304)
    call = claiming_round(planned(mei, stretch_of("301", "303")))
    it = guests[1]
    match change {
      :quiet_hours => set_quiet(it.guest, "11:00", "12:00")
      :claimed_by_yu => yu.send(claiming_next(yu, it.id))
      :towels => enter(yu, it.id, :towels, "09:00", "17:00")
      :checked_out => yu.send(Server.rooms.check_out(Seen.of(room_day(yu, it.id).room)))
      :made_busy => mei.send(claiming_at(mei, guests[3].id, "11:35"))
    }

    expect_refused(mei, call, change.reason)
  })
}

test "a round is still claimed as it was shown if a better one has become possible" {
  at_dawn(() => {
    (mei, yu) = (hired("Mei"), hired("Yu"))
    guests = lunch_rooms(mei, 303)
    yu.send(claiming_next(yu, guests[0].id))
    call = claiming_round(planned(mei))
    yu.send(Server.visits.hand_back(guests[0].id, seen_visit(yu, guests[0].id)))
    _ = yu.send(Server.rooms.move(guests[2].id, Edit.of("303", "401")))
    mei.send(call)
    expect held_by(mei) == "302 11:30, 401 11:35"
  })
}

test "a made-up round gets no further than its visits would one by one" {
  at_dawn(() => {
    mei = hired("Mei")
    _ = lunch_rooms(mei, 302)
    shown = round_proposal(planned(mei))
    (first, second) = (shown.stops[0], shown.stops[1])
    for (stop, reason) in [
      (
        RoundStop { ..second, at: first.at },
        "You can't go to room 302 at 11:30, since you're already due at room 301.",
      ),
      (RoundStop { ..first, at: second.at }, "Someone has just claimed the visit to room 301."),
      (RoundStop { ..second, errand_ids: [] }, "The errands for room 302 have changed."),
      (
        RoundStop { ..second, at: clock.slot("12:35") },
        "The time for room 302 is outside the window of one of its errands.",
      ),
    ] {
      made_up = RoundProposal { day: today, stops: [copy first, stop] }
      expect_refused(mei, Server.visits.claim_round(Seen.of(made_up)), reason)
    }

    far_off = RoundProposal { ..shown, day: clock.days_after(today, 15) }
    expect_refused(
      mei,
      Server.visits.claim_round(Seen.of(far_off)),
      "The visit to room 301 is on a day that isn't on the board yet.",
    )
    expect mei.send(Server.visits.claim_round(Seen.of(RoundProposal {
      day: today,
      stops: [],
    }))) fails e and e.message == "A round needs a visit."
  })
}

// Her two rounds want the same times, and Yu's has a room in common with each.
test "of rounds that race for the same times or rooms, one is claimed whole" (lags: Lags) {
  set_time_limit(5m)
  at_dawn(() => {
    (phone, tablet, yu) = (hired("Mei"), signed_in("Mei"), hired("Yu"))
    _ = lunch_rooms(phone, 304)
    racing = [
      (copy phone, claiming_round(planned(phone, stretch_of("301", "302")))),
      (tablet, claiming_round(planned(phone, stretch_of("303", "304")))),
      (copy yu, claiming_round(planned(yu, stretch_of("302", "303")))),
    ]

    simulate(only: [], () => {
      statuses = race(racing, lags).map(reply => reply.status())
      expect statuses.sorted() == [200, 400, 400]
      expect (held_by(phone), held_by(yu)) == match statuses.find(200) {
        some(0) => ("301 11:30, 302 11:35", "")
        some(1) => ("303 11:30, 304 11:35", "")
        else => ("", "302 11:30, 303 11:35")
      }
    })
  })
}

test "a round is saved whole and once, even if the server crashes or its disk fails" {
  set_time_limit(120s)
  at_dawn(() => {
    mei = hired("Mei")
    _ = lunch_rooms(mei, 303)
    (same_call, call) = (mei.with_header("idempotency-key", "round"), claiming_round(planned(mei)))
    _ = simulate(() => same_call.post_call(call))
    whole = "301 11:30, 302 11:35, 303 11:40"
    expect held_by(mei) == "" or held_by(mei) == whole
    same_call.send(call)
    kill()
    start([])
    expect held_by(mei) == whole
  })
}
