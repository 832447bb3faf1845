// What staff have been asked to bring to a room.
import time { Date }
import ../share/items { Item }
import ../share/window { Window }

pub data Errand { key id: Text, item: Item, window: Window }

// An errand as it was entered, for one day or for every day from then on.
pub data Entry { errand: Errand, first_day: Date, is_daily: Bool, skipped_days: List<Date> = [] }

pub fn Entry.is_due_on(self, day: Date) -> Bool {
  claim if day < @first_day { not result }
  claim if not @is_daily { result == (day == @first_day) }
  claim if @is_daily and not (day < @first_day) { result != @skipped_days.has(day) }

  if @is_daily { day >= @first_day and not @skipped_days.has(day) } else { day == @first_day }
}
