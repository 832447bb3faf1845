// The board's order as NOTES.md words it, in a model that shares no code with `key`.

// Each hyphen, run of digits or letter is one piece, as its kind and its value.
fn pieces(number: Str) -> List<(Int, Int)> {
  var found = List<(Int, Int)>()
  for c in number.bytes {
    if not c.is_digit() {
      found.push(if c == '-' { (0, 0) } else { (2, Int(c)) })
    } else if edit found.last() is some(run) and run.0 == 1 {
      run.1 = run.1 * 10 + Int(c - '0')
    } else {
      found.push((1, Int(c - '0')))
    }
  }

  found
}

pub fn plainly_precedes(one: Str, other: Str) -> Bool {
  (ours, theirs) = (pieces(one), pieces(other))
  for i in 0..min(ours.size, theirs.size) {
    if ours[i] != theirs[i] { return ours[i] < theirs[i] }
  }

  if ours.size != theirs.size { return ours.size < theirs.size }
  if one.size != other.size { one.size < other.size } else { one < other }
}

// There are few symbols, so that two numbers often begin alike.
const symbols = "-0129AZ"

pub type Symbol = Int where 0 <= it < symbols.size
type Half = List<Symbol> where it.size <= 4

pub fn spelled(drawn: [Symbol]) -> Text { drawn.map(it => symbols[it..it + 1]).join("") }

test "any two numbers are in the model's order" (start: Half, one_end: Half, other_end: Half) {
  (one, other) = (spelled(start + one_end), spelled(start + other_end))
  expect (key(one) < key(other)) == plainly_precedes(one, other)
  expect (key(one) == key(other)) == (one == other)
}

test "so is each pair of numbers of up to three characters" {
  ends: List<Text> = [""] + List.filled_by(symbols.size, i => spelled([i]))
  numbers = Set.of(ends.flat_map(a => ends.flat_map(b => ends.map(c => "{a}{b}{c}")))).keys()
  sorted = numbers.sorted_by(it => key(it))
  for i in 1..sorted.size { expect plainly_precedes(sorted[i - 1], sorted[i]) }
}

const in_order: List<Text> = [
  "-", "-1", "0", "00", "1", "01", "001", "1-", "1-1", "01-1", "1-01", "1-2", "01A", "1B", "2",
  "10", "9999999", "10000000", "A", "A-", "A-9", "A1", "AA", "Z",
]

expect in_order.reversed().sorted_by(it => key(it)) == in_order
