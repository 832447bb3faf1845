// A room's day as the staff's screens show it.
import time { Date }
import ../share/clock { Slot, When }
import ../share/items { Item }
import ../share/window { Window }
import ./errand { Errand }
import ./planner
import ./stay { Stay }

// One errand on one day.
pub data DueErrand { key id: Text, day: Date, item: Item, window: Window, is_daily: Bool }

// `earlier` has other times that would suit the whole visit.
pub data Suggestion { at: Slot, errands: List<DueErrand>, earlier: List<Slot> }

// Why an errand has no permitted time.
pub type Reason = quiet_hours | overdue

pub data Flag { errand: DueErrand, reason: Reason }

pub data Agenda { quiet: List<Window>, suggestions: List<Suggestion>, flags: List<Flag> }

pub fn of(stay: Stay, day: Date, now: When) -> Agenda {
  plan = stay.plan(day, now)
  var flags = if day == now.day { left_from_earlier_days(stay, day) } else { [] }
  for errand in plan.flagged {
    is_overdue = When { day, slot: errand.window.latest } < now
    flags.push(Flag {
      errand: due(stay, errand, day),
      reason: if is_overdue { :overdue } else { :quiet_hours },
    })
  }

  Agenda {
    quiet: stay.quiet.stretches_on(day),
    suggestions: plan.suggestions.map(it => Suggestion {
      at: it.at,
      errands: it.errands.map(errand => due(stay, errand, day)),
      earlier: earlier_times(stay, it, day, now),
    }),
    flags,
  }
}

pub fn due(stay: Stay, errand: Errand, day: Date) -> DueErrand {
  is_daily = stay.entries.any(entry => entry.is_daily and entry.errand.id == errand.id)
  DueErrand { id: errand.id, day, item: errand.item, window: errand.window, is_daily }
}

// A daily errand isn't carried over, since today's takes its place.
fn left_from_earlier_days(stay: Stay, today: Date) -> List<Flag> {
  left = stay.entries.filter(entry => {
    not entry.is_daily
      and entry.first_day < today
      and not stay.is_held(entry.errand.id, entry.first_day)
  })

  left.map(entry => Flag { errand: due(stay, entry.errand, entry.first_day), reason: :overdue })
}

// The first possible time and each quarter of an hour after it, which keeps the menu short.
fn earlier_times(stay: Stay, suggestion: planner.Suggestion, day: Date, now: When) -> List<Slot> {
  possible = stay.permitted_slots(day, now).filter(slot => {
    slot < suggestion.at and suggestion.errands.all(errand => errand.window.has(slot))
  })

  possible.filter(slot => slot == possible.first() or slot % (clock.slots_per_hour / 4) == 0)
}
