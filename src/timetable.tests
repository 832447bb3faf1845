fn wish(suggested: Slot, times: [Slot]) -> Wish { Wish { suggested, times } }

fn times_in(wishes: [Wish]) -> List<Int> { fit(wishes).map(time => time else -1) }

test "an earlier room gives way to one that has no other time" {
  expect times_in([wish(3, [0, 1, 2, 3]), wish(3, [0, 3]), wish(3, [0, 3])]) == [1, 0, 3]
}

test "the visit that's suggested later is left out, whatever its room" {
  expect times_in([wish(9, [0, 1]), wish(1, [0, 1]), wish(1, [0, 1])]) == [-1, 0, 1]
}

test "a visit that has no time is left out" {
  expect times_in([]).is_empty() and times_in([wish(0, []), wish(0, [0])]) == [-1, 0]
}

// Each visit can have its own time or the next, and the last has only the day's first.
test "one visit can move all the others along, for a whole day" {
  var wishes = List.filled_by(287, i => wish(0, [i, i + 1]))
  wishes.push(wish(0, [0]))
  expect times_in(wishes) == List.filled_by(288, i => (i + 1) % 288)
}

// ## A model that tries every choice of times

// Whether these visits can have different times, without using any that's taken.
fn can_all_fit(visits: [List<Slot>], taken: [Slot]) -> Bool {
  times = visits.first() else return true
  times.any(time => not taken.has(time) and can_all_fit(visits[1..], taken + [time]))
}

fn most_that_fit(visits: [List<Slot>], taken: [Slot]) -> Int {
  times = visits.first() else return 0
  free = times.filter(time => not taken.has(time))
  with_it = free.map(time => 1 + most_that_fit(visits[1..], taken + [time])).max() else 0
  max(with_it, most_that_fit(visits[1..], taken))
}

// This follows NOTES.md word for word, on which visits get into a round and at what times.
pub fn plain_fit(wishes: [Wish]) -> List<Slot?> {
  var chosen = List<Int>()
  for visit in List.filled_by(wishes.size, i => i).sorted_by(i => wishes[i].suggested) {
    if can_all_fit((chosen + [visit]).map(i => copy wishes[i].times), []) { chosen.push(visit) }
  }

  chosen.sort()
  var given: List<Slot?> = List.filled(wishes.size, none), taken = List<Slot>()
  for done, visit in chosen {
    rest = chosen[done + 1..].map(i => copy wishes[i].times)
    possible =
      wishes[visit].times.filter(it => not taken.has(it) and can_all_fit(rest, taken + [it]))
    time = possible.min() else panic("they all fit")
    given[visit] = time
    taken.push(time)
  }

  given
}

// `times` has a bit for each of five times, so that visits often want the same ones.
type Bits = Int where 0 <= it < 32
type Suggested = Int where 4 <= it <= 6
type Drawn = List<(Suggested, Bits)> where 3 <= it.size <= 7

fn times_from(bits: Bits) -> List<Slot> {
  all: List<Slot> = [0, 1, 2, 3, 4]
  all.filter(time => (bits >> time) % 2 == 1)
}

fn expect_same_as_plain(wishes: [Wish]) {
  given = fit(wishes)
  expect given == plain_fit(wishes)
  expect given.count(it => it is not none) == most_that_fit(wishes.map(it => copy it.times), [])
}

test "it agrees with the model, and no other choice fits more" (drawn: Drawn) {
  expect_same_as_plain(drawn.map(((suggested, bits)) => wish(suggested, times_from(bits))))
}

test "that's so for any four visits and three times" {
  for choice in 0..8.pow(4) {
    expect_same_as_plain(List.filled_by(4, i => wish(4 + i % 2, times_from(choice / 8.pow(i) % 8))))
  }
}
