// The order of the rooms on the board.
import extra/text_order

// Numbers are compared from the left, with a run of digits taken by its value. A hyphen is before
// digits, and digits are before letters. Of a tie such as 1 and 01, the shorter goes first.
pub fn key(typed: Str) -> (Text, Int, Text) {
  number = typed.trim().upper_ascii()
  (text_order.sort_key(number), number.size, number)
}
