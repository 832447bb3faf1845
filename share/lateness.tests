fn march(day: Int, at: Literal) -> When {
  When { day: time.Date.of(2027, 3, day) else panic("not a day"), slot: clock.slot(at) }
}

test is_still_expected {
  march(2, "18:30"), march(2, "06:00") => true
  march(2, "12:00"), march(2, "12:30") => true
  march(2, "12:00"), march(2, "12:35") => false
  march(2, "23:50"), march(3, "00:20") => true
  march(2, "23:50"), march(3, "00:25") => false
  march(2, "23:50"), march(4, "00:00") => false
}
