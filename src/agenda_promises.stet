// What a room's agenda promises the staff, in terms of its stay. These are only for claims, and
// call nothing in agenda.stet.
import time { Date }
import ../share/clock { Slot, When }
import ./agenda { Agenda, ClaimedVisit, DueErrand, Flag, Suggestion }
import ./busy { Diary }
import ./claiming
import ./errand { Errand }
import ./stay { Stay }
import ./visit { Visit }

pub spec fn are_kept(shown: Agenda, stay: Stay, day: Date, now: When) -> Bool {
  (every suggestion in shown.suggestions { is_sound(suggestion, stay, day, now) })
    and stay.needs_knocks(shown.suggestions.size, day, now)
    and (every flag in shown.flags { is_deserved(flag, stay, now) })
    and forgets_no_errand(shown, stay, day)
    and (if day == now.day { flags_missed_errands(shown.flags, stay, day) })
    and lists_standing_visits(shown.visits, stay, day, now)
    and stay.quiet.is_drawn_by(shown.quiet, day)
    and shown.is_quiet_now == stay.quiet.covers(now)
}

pub spec fn stands_for(shown: DueErrand, errand: Errand, day: Date) -> Bool {
  Errand { id: shown.id, item: shown.item, window: shown.window } == errand and shown.day == day
}

pub spec fn is_among(errand: Errand, shown: [DueErrand], day: Date) -> Bool {
  any one in shown { stands_for(one, errand, day) }
}

spec fn is_waiting(shown: DueErrand, stay: Stay) -> Bool {
  stay.is_waiting(Errand { id: shown.id, item: shown.item, window: shown.window }, shown.day)
}

pub spec fn is_sound(suggestion: Suggestion, stay: Stay, day: Date, now: When) -> Bool {
  (every errand in suggestion.errands { errand.day == day and is_waiting(errand, stay) })
    and is_good_time(suggestion.at, suggestion.errands, stay, day, now)
    and (if suggestion.free_at is some(slot) {
      is_good_time(slot, suggestion.errands, stay, day, now)
    })
    and every slot in suggestion.earlier {
      suggestion.free_at is some(latest)
        and slot < latest
        and is_good_time(slot, suggestion.errands, stay, day, now)
    }
}

// She's free at each time that she's offered, and at no good time that's later than `free_at`.
pub spec fn offers_free_times(
  suggestion: Suggestion,
  diary: Diary,
  stay: Stay,
  day: Date,
  now: When,
) -> Bool {
  (if suggestion.free_at is some(slot) { diary.is_free(slot) })
    and (every slot in suggestion.earlier { diary.is_free(slot) })
    and every slot: Slot {
      if diary.is_free(slot) and is_good_time(slot, suggestion.errands, stay, day, now) {
        suggestion.free_at is some(latest) and slot <= latest
      }
    }
}

// A knock then would wake nobody and suit every errand, and a claim for it would be accepted from
// anyone who is free.
pub spec fn is_good_time(
  slot: Slot,
  errands: [DueErrand],
  stay: Stay,
  day: Date,
  now: When,
) -> Bool {
  when = When { day, slot }
  not stay.quiet.covers(when)
    and not (when < now)
    and (every errand in errands { errand.window.earliest <= slot <= errand.window.latest })
    and claiming.is_good_claim(stay, when, errands.map(errand => errand.id), now)
}

// Its errand is waiting and has no permitted time left. It's overdue just if its window has closed.
pub spec fn is_deserved(flag: Flag, stay: Stay, now: When) -> Bool {
  DueErrand { day, window, .. } = flag.errand
  is_waiting(flag.errand, stay)
    and (every slot: Slot {
      if window.has(slot) { not stay.permits(When { day, slot }, now) }
    })
    and (flag.reason is :overdue) == (When { day, slot: window.latest } < now)
}

// Each errand that's due is in a listed visit or a suggestion, is offered to a listed visit that's
// still claimed, or is flagged.
pub spec fn forgets_no_errand(shown: Agenda, stay: Stay, day: Date) -> Bool {
  every entry in stay.entries {
    if stay.is_due(entry, day) {
      (any visit in shown.visits {
        visit.when.day == day and any errand in visit.errands { errand.id == entry.errand.id }
      })
        or (any suggestion in shown.suggestions { is_among(entry.errand, suggestion.errands, day) })
        or (any visit in shown.visits {
          visit.state.status is :claimed and is_among(entry.errand, visit.offers, day)
        })
        or (any flag in shown.flags { stands_for(flag.errand, entry.errand, day) })
    }
  }
}

// A one-off errand that was missed on an earlier day is still flagged.
pub spec fn flags_missed_errands(flags: [Flag], stay: Stay, today: Date) -> Bool {
  every entry in stay.entries {
    if not entry.is_daily
        and entry.first_day < today
        and not stay.was_brought(entry)
        and not stay.is_held(entry.errand.id, entry.first_day) {
      any flag in flags { stands_for(flag.errand, entry.errand, entry.first_day) }
    }
  }
}

// It lists no visit that's called off, and none that's claimed is left out. Those from earlier days
// are listed today.
pub spec fn lists_standing_visits(shown: [ClaimedVisit], stay: Stay, day: Date, now: When) -> Bool {
  (every listed in shown {
    listed.state.status is not :called_off and any visit in stay.visits { describes(listed, visit) }
  })
    and every visit in stay.visits {
      if visit.status is :claimed and (visit.when.day == day or visit.when.day < day == now.day) {
        any listed in shown { describes(listed, visit) }
      }
    }
}

// It has the visit's times, status and errands. What's offered to it suits its time.
pub spec fn describes(shown: ClaimedVisit, visit: Visit) -> Bool {
  shown.state.id == visit.id
    and shown.state.status == visit.status
    and shown.when == visit.when
    and shown.opens == visit.opens()
    and shown.errands.size == visit.errands.size
    and (every i, errand in visit.errands { stands_for(shown.errands[i], errand, visit.when.day) })
    and every offer in shown.offers {
      visit.status is :claimed and offer.day == visit.when.day and offer.window.has(visit.when.slot)
    }
}
