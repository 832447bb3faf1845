// The center's clock. A day is cut into slots of five minutes, which is about how long a visit
// takes, and every time in the app is one of those.
import time { Date, TimeOfDay }

pub const slots_per_hour = 12
pub const slots_per_day = 288
const minutes_per_slot = 5

// Taiwan has no daylight saving time.
const ahead_of_utc = 8h

// Slot 0 starts at midnight, and slot 287 at 23:55.
pub type Slot = Int where 0 <= it < slots_per_day

// A slot as a form's field holds it.
pub type ClockTime = TimeOfDay
  where it.minute % minutes_per_slot == 0 and it.second == 0 and it.ms == 0,
    "Choose a time on a five-minute mark, such as 10:05."

pub fn slot_of(time_of_day: TimeOfDay) -> Slot {
  time_of_day.hour * slots_per_hour + time_of_day.minute / minutes_per_slot
}

pub fn time_of(slot: Slot) -> ClockTime {
  TimeOfDay {
    hour: slot / slots_per_hour,
    minute: slot % slots_per_hour * minutes_per_slot,
    second: 0,
    ms: 0,
  }
}

// Gives a time such as 09:05.
pub fn text(slot: Slot) -> Text {
  shown = time_of(slot)
  "{shown.hour.zero_pad(2)}:{shown.minute.zero_pad(2)}"
}

// One slot of one day.
pub data When { day: Date, slot: Slot }

pub When is Ordered

pub fn at(moment: Moment) -> When {
  local = moment + ahead_of_utc
  When { day: time.date(local), slot: slot_of(time.time_of_day(local)) }
}

pub fn start_of(when: When) -> Moment { when.day.at(time_of(when.slot)) - ahead_of_utc }

// The first slot that doesn't start before `moment`.
pub fn at_or_after(moment: Moment) -> When { at(moment + 1m * minutes_per_slot - 1ms) }

pub fn days_after(day: Date, count: Int) -> Date {
  day.plus_days(count) else panic("the center's days are far from the years 0 and 9999")
}

// The board looks two weeks ahead.
pub fn last_planned_day(today: Date) -> Date { days_after(today, 14) }

// Reads a time such as "09:05" that's written in the source.
pub fn slot(written: Literal) -> Slot {
  slot_of(TimeOfDay.parse(written) else panic("a time is written as 09:05"))
}
