import server/scenarios { TestClient, stored_rows }
import ./center {
  at_dawn, checked_in, claiming_at, enter, hired, lunch_rooms, planned, room_day, rooms_and_times,
  set_quiet, stretch_of, today, tomorrow, wait_until,
}

with scenarios

test "a round goes from room to room, and looking saves nothing" {
  at_dawn(() => {
    mei = hired("Mei")
    _ = lunch_rooms(mei, 304)
    saved = stored_rows("stays")
    plan = planned(mei, stretch_of("301", "303"))
    expect rooms_and_times(plan.visits) == "301 11:30, 302 11:35, 303 11:40"
      and plan.left_out.is_empty()
    expect rooms_and_times(planned(mei, stretch_of("303", "303")).visits) == "303 11:30"
    expect rooms_and_times(planned(mei, stretch_of("303")).visits) == "303 11:30, 304 11:35"
    expect stored_rows("stays") == saved
  })
}

test "a room gives way to those that are quiet for most of the stretch" {
  at_dawn(() => {
    mei = hired("Mei")
    for it in lunch_rooms(mei, 303)[1..] { set_quiet(it.guest, "11:35", "12:30") }
    expect rooms_and_times(planned(mei).visits) == "302 11:30, 301 11:35, 303 12:30"
  })
}

test "a round leaves out times that have passed, and those at which she's busy" {
  at_dawn(() => {
    mei = hired("Mei")
    mei.send(claiming_at(mei, lunch_rooms(mei, 305)[4].id, "11:45"))
    wait_until("11:42")
    rooms_chosen = stretch_of("301", "303")
    expect rooms_and_times(planned(mei, rooms_chosen).visits) == "301 11:40, 302 11:50, 303 11:55"
    expect rooms_and_times(planned(hired("Yu"), rooms_chosen).visits)
      == "301 11:40, 302 11:45, 303 11:50"
  })
}

test "a visit is considered only if it has a time in the stretch, even one at which she's busy" {
  at_dawn(() => {
    mei = hired("Mei")
    guests = lunch_rooms(mei, 303)
    mei.send(claiming_at(mei, guests[0].id, "11:30"))
    set_quiet(guests[2].guest, "11:00", "11:35")
    enter(mei, guests[1].id, :dinner, "17:30", "18:30")
    plan = planned(mei, stretch_of(until: "11:30"))
    expect plan.visits.is_empty() and rooms_and_times(plan.left_out) == "302 12:30"
  })
}

test "a visit is never split to fit, and a room can be in a round twice" {
  at_dawn(() => {
    mei = hired("Mei")
    (_, ann_id) = checked_in(mei, "Ann", "301", has_routine: true)
    morning = planned(mei, stretch_of(from: "09:00", until: "11:25", day: tomorrow))
    expect morning.visits.is_empty() and morning.left_out.is_empty()
    whole_day = planned(mei, stretch_of(from: "00:00", until: "23:55", day: tomorrow)).visits
    expect rooms_and_times(whole_day) == "301 07:30, 301 11:30, 301 17:30"
    expect whole_day.map(it => it.errands)
      == room_day(mei, ann_id, tomorrow).agenda.suggestions.map(it => it.errands)
  })
}

test "rooms go in the board's order, and a backwards choice is refused" {
  at_dawn(() => {
    mei = hired("Mei")
    numbers: [Str] = ["1001", "B-1", "901", "902"]
    for number in numbers {
      enter(mei, checked_in(mei, "guest-{number}", number).1, :lunch, "11:30", "12:30")
    }

    expect rooms_and_times(planned(mei, stretch_of("902", "B-1")).visits)
      == "902 11:30, 1001 11:35, B-1 11:40"
    expect planned(mei, stretch_of("1001", "902")) fails e
      and e.message == "The last room can't be before the first."
    expect planned(mei, stretch_of(from: "12:30", until: "12:25")) fails e
      and e.message == "A round can't end before it starts."
    expect planned(mei, stretch_of(day: clock.days_after(today, 15))) fails e
      and e.message == "That day isn't on the board yet."
  })
}
