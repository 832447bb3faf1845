fn at_utc(written: Str) -> Text {
  now = at(time.parse(written) else panic("not a time"))
  "{now.day} {text(now.slot)}"
}

expect at_utc("2027-03-01T01:04:59Z") == "2027-03-01 09:00"
expect at_utc("2027-03-01T01:05:00Z") == "2027-03-01 09:05"
expect at_utc("2027-12-31T15:59:59Z") == "2027-12-31 23:55"
expect at_utc("2027-12-31T16:00:00Z") == "2028-01-01 00:00"

test "a slot comes back from a form as it went in" (any_slot: Slot) {
  expect slot_of(time_of(any_slot)) == any_slot
}

test "a slot starts just as the one before it ends" (any_slot: Slot) {
  when = When { day: Date { year: 2027, month: 3, day: 2 }, slot: any_slot }
  expect at(start_of(when)) == when and at(start_of(when) - 1ms) < when
}
