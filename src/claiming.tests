import ./quiet { Quiet, monday, on, period, tuesday }
import ./stay { entry, sample_stay, suggested }

const morning: When = on(monday, "08:00")
const lunchtime: When = on(monday, "11:30")

fn claim_both(edit stay: Stay, at: Literal, now: When = morning) {
  claim_visit(
    edit stay,
    "visit-{stay.visits.size}",
    "mei",
    on(monday, at),
    ["lunch", "linens"],
    now,
  )
}

fn claimed_for_noon() -> Stay {
  var stay = sample_stay()
  claim_both(edit stay, "12:00")
  stay
}

fn quiet_from(from: Literal, until: Literal) -> Quiet { Quiet { daily: [period(from, until)] } }

test "a claimed visit leaves that day's plan, and can't be claimed again" {
  var stay = claimed_for_noon()
  expect suggested(stay, monday, morning).is_empty()
  expect suggested(stay, tuesday, morning) == ["12:30 lunch"]
  expect claim_both(edit stay, "12:30") fails e
    and e.refusal().message == "Someone has just claimed that visit."
}

test "a claim has to be whole, in every window, and not in the past" {
  var stay = sample_stay()
  expect claim_visit(edit stay, "1", "mei", on(monday, "12:30"), ["lunch"], morning) fails e
    and e.refusal().message.contains("errands have changed")
  expect claim_both(edit stay, each("11:25", "12:35")) fails e
    and e.refusal().message.contains("outside the window")
  expect claim_both(edit stay, "11:30", now: on(monday, "11:35")) fails e
    and e.refusal().message == "That time has passed."
  claim_both(edit stay, "11:30", now: on(monday, "11:30"))
}

test "a claim is refused if new quiet hours cover it" {
  var stay = sample_stay()
  stay.set_quiet(quiet_from("12:30", "14:00"), morning)
  expect claim_both(edit stay, "12:30") fails e
    and e.refusal().message.contains("quiet hours now cover 12:30")
  claim_both(edit stay, "12:25")
}

test "new quiet hours call off a claimed visit, and its errands are planned again" {
  var stay = claimed_for_noon()
  stay.set_quiet(quiet_from("12:05", "14:00"), morning)
  expect stay.visits[0].status is :claimed
  stay.set_quiet(quiet_from("12:00", "14:00"), morning)
  expect stay.visits[0].status is :called_off
  expect suggested(stay, monday, morning) == ["11:55 lunch+linens"]
}

test "new quiet hours call off a late visit if they fall between its time and now" {
  var stay = claimed_for_noon()
  stay.set_quiet(quiet_from("12:25", "14:00"), on(monday, "12:20"))
  expect stay.visits[0].status is :claimed
  stay.set_quiet(quiet_from("12:05", "12:10"), on(monday, "12:20"))
  expect stay.visits[0].status is :called_off
}

test "a late visit that's done stays done when quiet hours begin" {
  var stay = claimed_for_noon()
  stay.set_quiet(quiet_from("12:15", "14:00"), morning)
  finish(edit stay, 0, on(monday, "12:10"))
  expect stay.as_of(on(monday, "12:15")) == stay
}

test "a visit that's done stays done under new quiet hours" {
  var stay = claimed_for_noon()
  finish(edit stay, 0, lunchtime)
  stay.set_quiet(quiet_from("12:00", "14:00"), lunchtime)
  expect stay.visits[0].status is :done and suggested(stay, monday, morning).is_empty()
}

test "a visit that was called off can be finished, unless it has been claimed again" {
  var stay = claimed_for_noon()
  stay.set_quiet(quiet_from("12:00", "14:00"), morning)
  var reclaimed = copy stay
  claim_both(edit reclaimed, "11:55")
  expect finish(edit reclaimed, 0, lunchtime) fails e and e.message.contains("claimed again")
  finish(edit stay, 0, lunchtime)
  expect suggested(stay, monday, morning).is_empty()
}

test "tomorrow's visit can't be finished today" {
  var stay = sample_stay()
  claim_visit(edit stay, "1", "mei", on(tuesday, "12:30"), ["lunch"], morning)
  expect finish(edit stay, 0, on(monday, each("08:00", "23:55"))) fails e
    and e.message == "That visit can't be marked done before 11:30 on its day."
}

test "an errand can be taken along once, if the visit is in its window and still to come" {
  var stay = claimed_for_noon()
  stay.entries.extend([entry(:towels, "09:00", "18:00"), entry(:tea, "15:00", "16:00")])
  expect take_along(edit stay, 0, "tea", morning) fails e and e.message.contains("outside")
  expect take_along(edit stay, 0, "towels", on(monday, "12:05")) fails e
    and e.message.contains("passed")
  take_along(edit stay, 0, "towels", morning)
  expect take_along(edit stay, 0, "towels", morning) fails e
    and e.message.contains("no longer waiting")
  expect stay.visits[0].errands.map(it => it.id) == ["lunch", "linens", "towels"]
}
