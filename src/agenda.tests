import ./claiming
import ./quiet { Quiet, monday, on, period, tuesday }
import ./stay { sample_stay }

fn agenda_of(stay: Stay, day: Date, now: When) -> Agenda {
  of(State {}, Author { id: "mei", role: :staff }, busy.diary([], "mei", day), stay, day, now)
}

fn flags_on(stay: Stay, day: Date, now: When) -> List<Text> {
  agenda_of(stay, day, now).flags.map(it => "{it.errand.id} {it.errand.day.day} {it.reason.name}")
}

test "a flag says whether an errand is overdue, or all that's left of its window is quiet" {
  stay = Stay { ..sample_stay(), quiet: Quiet { daily: [period("12:00", "17:00")] } }
  expect flags_on(stay, monday, on(monday, "11:55")).is_empty()
  expect flags_on(stay, monday, on(monday, "12:30"))
    == ["lunch 1 quiet_hours", "linens 1 quiet_hours"]
  expect flags_on(stay, monday, on(monday, "12:35")) == ["lunch 1 overdue", "linens 1 quiet_hours"]
}

test "a missed errand stays flagged the next day, unless it's daily" {
  expect flags_on(sample_stay(), tuesday, on(tuesday, "08:00")) == ["linens 1 overdue"]
  expect flags_on(sample_stay(), tuesday, on(monday, "18:00")).is_empty()
}

test "an errand that was claimed isn't flagged the next day" {
  var stay = sample_stay()
  claiming.claim_visit(
    edit stay,
    "1",
    "mei",
    on(monday, "12:30"),
    ["lunch", "linens"],
    on(monday, "08:00"),
  )
  expect flags_on(stay, tuesday, on(tuesday, "08:00")).is_empty()
}

test "the errands of a visit that's called off overnight are flagged, unless they're daily" {
  var stay = Stay { ..sample_stay(), quiet: Quiet { daily: [period("01:00", "06:00")] } }
  noon = on(monday, "12:00")
  claiming.claim_visit(edit stay, "1", "mei", noon, ["lunch", "linens"], noon)
  now = on(tuesday, "08:00")
  expect flags_on(stay.as_of(now), tuesday, now) == ["linens 1 overdue"]
}

fn earlier_times_at(now: Literal) -> List<Text> {
  stay = Stay { ..sample_stay(), quiet: Quiet { daily: [period("12:00", "12:10")] } }
  agenda_of(stay, monday, on(monday, now)).suggestions[0].earlier.map(clock.text)
}

test "the earlier times suit every errand, and aren't quiet or past" {
  expect earlier_times_at("08:00") == ["11:30", "11:45", "12:15"]
  expect earlier_times_at("11:35") == ["11:35", "11:45", "12:15"]
  expect earlier_times_at("12:30").is_empty()
}
