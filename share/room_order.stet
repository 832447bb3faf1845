// The order of the rooms on the board.

// Shorter numbers go first, so that 901 is before 1001.
pub fn key(number: Str) -> (Int, Text) { (number.size, number) }
