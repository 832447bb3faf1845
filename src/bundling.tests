import ../share/window { between }

fn knocks_for(windows: [Window]) -> List<Text> { fewest_knocks(windows).map(clock.text) }

expect knocks_for([]).is_empty()

test "windows that overlap share a knock at the earliest deadline" {
  expect knocks_for([between("09:00", "17:00"), between("11:30", "12:30")]) == ["12:30"]
}

test "windows that only touch share a knock, and those five minutes apart don't" {
  expect knocks_for([between("10:00", "11:00"), between("09:00", "10:00")]) == ["10:00"]
  expect knocks_for([between("10:05", "11:00"), between("09:00", "10:00")]) == ["10:00", "11:00"]
}

// The busiest time is 11:00, and starting with that would take three knocks.
test "it isn't drawn to the time when most windows are open" {
  windows = [
    between("09:00", "10:00"), between("10:00", "11:00"), between("10:00", "11:00"),
    between("11:00", "12:00"), between("11:00", "12:00"), between("12:00", "13:00"),
  ]

  expect knocks_for(windows) == ["10:00", "12:00"]
}
