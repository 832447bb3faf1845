// The times between which an errand may be brought.
import ./clock { Slot }

pub data Window { earliest: Slot, latest: Slot } where earliest <= latest

pub fn Window.has(self, slot: Int) -> Bool { @earliest <= slot <= @latest }

// Makes a window from times such as "09:05" that are written in the source.
pub fn between(earliest: Literal, latest: Literal) -> Window {
  Window { earliest: clock.slot(earliest), latest: clock.slot(latest) }
}
