import ../share/window { between }
import ./claiming
import ./quiet { monday, on, tuesday }
import ./stay { entry, sample_stay, suggested }

const morning: When = on(monday, "08:00")
const breakfast: Errand = entry(:breakfast, "07:00", "07:55").errand

test "an errand can't be entered for a time that has passed, or too far ahead" {
  var stay = Stay { room: "301" }
  expect add(edit stay, breakfast, monday, false, morning) fails e
    and e.message == "That time has passed."
  expect add(edit stay, breakfast, monday, each(false, true), on(tuesday, "06:00")) fails e
    and e.message == "That day has passed."
  expect add(edit stay, breakfast, clock.days_after(monday, 15), false, morning) fails e
    and e.message.contains("two weeks")
  add(edit stay, breakfast, clock.days_after(monday, 14), false, morning)
  add(edit stay, breakfast, monday, false, on(monday, "07:55"))
}

test "a daily errand that's too late for today begins tomorrow" {
  var stay = Stay { room: "301" }
  add(edit stay, breakfast, monday, true, morning)
  expect stay.waiting_on(monday).is_empty() and stay.waiting_on(tuesday) == [breakfast]
}

test "removing or moving a daily errand changes only that day" {
  var stay = sample_stay()
  remove(edit stay, "linens", monday)
  reschedule(edit stay, "lunch", monday, "late-lunch", monday, between("13:00", "14:00"), morning)
  expect suggested(stay, monday, morning) == ["14:00 late-lunch"]
  expect suggested(stay, tuesday, morning) == ["12:30 lunch"]
  expect remove(edit stay, each("lunch", "linens"), monday) fails e and e.kind is :not_found
}

test "a daily errand can be changed or stopped for every day" {
  var stay = sample_stay()
  retime_daily(edit stay, "lunch", between("12:00", "13:00"))
  expect suggested(stay, tuesday, morning) == ["13:00 lunch"]
  stop_daily(edit stay, "lunch")
  expect suggested(stay, monday, morning) == ["16:00 linens"]
    and stay.waiting_on(tuesday).is_empty()
}

test "an errand can't be changed under the person who has claimed it" {
  var stay = sample_stay()
  claiming.claim_visit(edit stay, "1", "mei", on(monday, "12:30"), ["lunch", "linens"], morning)
  later = between("13:00", "14:00")
  expect remove(edit stay, "linens", monday) fails e and e.message.contains("handed back")
  expect reschedule(edit stay, "lunch", monday, "2", monday, later, morning) fails e
    and e.message.contains("handed back")
  expect retime_daily(edit stay, "lunch", later) fails e and e.message.contains("handed back")
  expect stop_daily(edit stay, "lunch") fails e and e.message.contains("handed back")
  remove(edit stay, "lunch", tuesday)
}
