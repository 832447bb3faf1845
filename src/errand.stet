// What staff have been asked to bring to a room.
import time { Date }
import ../share/items { Item }
import ../share/window { Window }

pub data Errand { key id: Text, item: Item, window: Window }

// How a visit knows an errand. Moving the errand lists it afresh, with a new id.
pub data Listing { errand_id: Text, day: Date }

// An errand as it was entered, for one day or for every day from then on. `moved_from` has its
// earlier listings, since a visit that was called off may still know it by one of those.
pub data Entry {
  errand: Errand,
  first_day: Date,
  is_daily: Bool,
  skipped_days: List<Date> = [],
  moved_from: List<Listing> = [],
}

pub fn Entry.listings(self) -> List<Listing> {
  @moved_from + [Listing { errand_id: @errand.id, day: @first_day }]
}

pub fn Entry.is_due_on(self, day: Date) -> Bool {
  claim if day < @first_day { not result }
  claim if not @is_daily { result == (day == @first_day) }
  claim if @is_daily and not (day < @first_day) { result != @skipped_days.has(day) }

  if @is_daily { day >= @first_day and not @skipped_days.has(day) } else { day == @first_day }
}
