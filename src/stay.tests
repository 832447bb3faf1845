import ../share/items { Item }
import ../share/window { between }
import ./quiet { monday, on, period, tuesday }

// The errand's id is its item's name.
pub fn entry(item: Item, earliest: Literal, latest: Literal, is_daily: Bool = false) -> Entry {
  errand = Errand { id: item.name, item, window: between(earliest, latest) }
  Entry { errand, first_day: monday, is_daily }
}

// Lunch comes every day, and linens on Monday.
pub fn sample_stay() -> Stay {
  Stay {
    room: "301",
    entries: [entry(:lunch, "11:30", "12:30", is_daily: true), entry(:linens, "09:00", "16:00")],
  }
}

pub fn suggested(stay: Stay, day: Date, now: When) -> List<Text> {
  stay.plan(day, now).suggestions
    .map(it => "{clock.text(it.at)} {it.errands.map(one => one.id).join("+")}")
}

test "a daily errand is planned each day, and any other only on its own" {
  expect suggested(sample_stay(), monday, on(monday, "08:00")) == ["12:30 lunch+linens"]
  expect suggested(sample_stay(), tuesday, on(monday, "18:00")) == ["12:30 lunch"]
}

test "an errand is flagged once its last five minutes are over" {
  expect sample_stay().plan(monday, on(monday, "12:30")).flagged.is_empty()
  expect sample_stay().plan(monday, on(monday, "12:35")).flagged.map(it => it.id) == ["lunch"]
  expect suggested(sample_stay(), monday, on(monday, "12:35")) == ["16:00 linens"]
}

test "no stay can have a claimed visit in quiet hours, or an errand in two visits" {
  errands: List<Errand> = [entry(:lunch, "11:30", "12:30").errand]
  visit = Visit { id: "1", when: on(monday, "12:00"), errands, staff_id: "mei" }
  expect not respects_quiet([visit], Quiet { daily: [period("12:00", "13:00")] })
  expect not share_no_errand([visit, Visit { ..visit, id: "2", status: :done }])
  expect share_no_errand([visit, Visit { ..visit, id: "2", status: :called_off }])
  expect share_no_errand([visit, Visit { ..visit, id: "2", when: on(tuesday, "12:00") }])
}
