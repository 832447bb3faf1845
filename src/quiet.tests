pub const monday: Date = Date { year: 2027, month: 3, day: 1 }
pub const tuesday: Date = Date { year: 2027, month: 3, day: 2 }

pub fn on(day: Date, written: Literal) -> When { When { day, slot: clock.slot(written) } }

pub fn period(from: Literal, until: Literal) -> Period {
  Period { from: clock.slot(from), until: clock.slot(until) }
}

test "quiet hours include their start, but not their end" {
  quiet = Quiet { daily: [period("13:00", "15:00")] }
  expect not quiet.covers(on(monday, "12:55")) and quiet.covers(on(monday, "13:00"))
  expect quiet.covers(on(tuesday, "14:55")) and not quiet.covers(on(tuesday, "15:00"))
}

test "quiet hours can run overnight" {
  quiet = Quiet { daily: [period("22:00", "07:00")] }
  expect not quiet.covers(on(monday, "21:55")) and quiet.covers(on(monday, "23:55"))
  expect quiet.covers(on(monday, "00:00")) and not quiet.covers(on(monday, "07:00"))
}

test "a nap can pass midnight, and doesn't come round again" {
  quiet = Quiet { nap: Nap { from: on(monday, "23:30"), until: on(tuesday, "00:30") } }
  expect quiet.covers(on(monday, "23:30")) and quiet.covers(on(tuesday, "00:25"))
  expect not quiet.covers(on(monday, "00:25")) and not quiet.covers(on(tuesday, "00:30"))
  expect not quiet.covers(on(tuesday, "23:30"))
}

test "quiet hours call off a late visit once they begin, even on a later day" {
  quiet = Quiet { daily: [period("01:00", "02:00")] }
  late = on(monday, "21:00")
  expect not quiet.calls_off(late, on(tuesday, "00:55"))
  expect quiet.calls_off(late, on(tuesday, each("01:00", "02:00", "23:55")))
  expect quiet.calls_off(late, on(Date { year: 2028, month: 1, day: 1 }, "00:00"))
  expect not quiet.calls_off(on(monday, "02:00"), on(monday, "23:55"))
  expect not Quiet {}.calls_off(late, on(tuesday, "23:55"))
}

test "a nap calls off the visits that are in it or were late for it, and no later one" {
  quiet = Quiet { nap: Nap { from: on(monday, "23:30"), until: on(tuesday, "00:30") } }
  expect quiet.calls_off(on(monday, "08:30"), on(monday, "23:30"))
  expect quiet.calls_off(on(tuesday, "00:25"), on(monday, "23:30"))
  expect not quiet.calls_off(on(tuesday, "00:30"), on(tuesday, each("00:00", "09:00")))
}

test "quiet times that touch or overlap are one stretch" {
  quiet = Quiet {
    daily: [period("22:00", "07:00"), period("13:00", "14:00"), period("13:30", "15:00")],
    nap: Nap { from: on(monday, "15:00"), until: on(monday, "15:30") },
  }

  shown = quiet.stretches_on(monday).map(it => "{clock.text(it.earliest)} {clock.text(it.latest)}")
  expect shown == ["00:00 06:55", "13:00 15:25", "22:00 23:55"]
}
