// One guest's stay. All that's known about her room is in this one value, so its rules are part of
// its type, and checking out leaves nothing behind.

pub type RoomNumber = Text
  where not it.is_blank() and it.char_count() <= 8, "Enter a room number of up to 8 characters."

pub data Stay { room: RoomNumber }
