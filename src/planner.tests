import ../share/items { Item }
import ../share/window { between }

fn errand(item: Item, earliest: Literal, latest: Literal) -> Errand {
  Errand { id: item.name, item, window: between(earliest, latest) }
}

// Plans a day that's quiet from 13:00 to 15:00, and gives a line for each part of the plan.
fn described(errands: [Errand], claimed: Literal? = none) -> List<Text> {
  quiet = between("13:00", "14:55")
  permitted = List.filled_by(288, i => Slot(i)).filter(slot => not quiet.has(slot))
  made = plan(
    errands,
    permitted,
    permitted.filter(slot => claimed is some(at) and slot == clock.slot(at)),
  )
  made.suggestions.map(it => "{clock.text(it.at)} {it.errands.map(one => one.id).join("+")}")
    + made.offers.map(it => "{it.errand.id} along at {clock.text(it.at)}")
    + made.flagged.map(it => "{it.id} flagged")
}

expect described([]).is_empty()

test "a deadline in quiet hours moves to just before them" {
  errands = [errand(:linens, "09:00", "16:00"), errand(:lunch, "12:00", "13:30")]
  expect described(errands) == ["12:55 linens+lunch"]
}

test "errands that overlap only in quiet hours can't share a visit" {
  errands = [errand(:lunch, "12:00", "14:00"), errand(:snack, "13:30", "16:00")]
  expect described(errands) == ["12:55 lunch", "16:00 snack"]
}

test "an errand that's all in quiet hours is flagged, and one that reaches their end isn't" {
  errands = [errand(:tea, "13:00", "14:55"), errand(:snack, "13:00", "15:00")]
  expect described(errands) == ["15:00 snack", "tea flagged"]
}

test "an errand goes along with a claimed visit, unless it fits a knock that's needed anyway" {
  errands = [
    errand(:towels, "11:00", "12:30"), errand(:water, "09:00", "18:00"),
    errand(:dinner, "17:30", "18:00"),
  ]

  expect described(errands, claimed: "12:00") == ["18:00 water+dinner", "towels along at 12:00"]
}

type Early = Int where 0 <= it < 8

// Tries every set of the permitted times.
fn fewest_by_trying(errands: [Errand], permitted: [Slot]) -> Int {
  possible = errands.filter(it => permitted.any(time => it.window.has(time)))
  var fewest = permitted.size
  for choice in 0..(1 << permitted.size) {
    var times = List<Slot>()
    for i, time in permitted {
      if (choice >> i) & 1 == 1 { times.push(time) }
    }

    if possible.all(it => times.any(time => it.window.has(time))) {
      fewest = min(fewest, times.size)
    }
  }

  fewest
}

test "a plan is as short as any, has no empty visit, and has each errand once" (
  ends: List<(Early, Early)>,
  is_open: [Bool; 8],
) {
  permitted = List.filled_by(8, i => Slot(i)).filter(slot => is_open[slot])
  errands = List.filled_by(ends.size, i => {
    (a, b) = ends[i]
    Errand { id: "{i}", item: :tea, window: Window { earliest: min(a, b), latest: max(a, b) } }
  })

  made = plan(errands, permitted, [])
  expect made.suggestions.size == fewest_by_trying(errands, permitted)
  expect made.suggestions.all(it => not it.errands.is_empty())
  placed = made.suggestions.flat_map(it => it.errands) + made.flagged
  expect placed.map(it => it.id).sorted() == errands.map(it => it.id).sorted()
}
