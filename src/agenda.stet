// A room's day as the staff's screens show it.
import time { Date }
import ../share/clock { Slot, When }
import ../share/items { Item }
import ../share/window { Window }
import ./account
import ./agenda_promises as promises
import ./busy { Diary }
import ./errand { Errand }
import ./planner { Plan }
import ./state { State }
import ./stay { Stay }
import ./stay_rules { Author }
import ./visit { Status, Visit }

// One errand on one day.
pub data DueErrand { key id: Text, day: Date, item: Item, window: Window, is_daily: Bool }

// A daily errand, on all of its days.
pub data DailyErrand { key id: Text, item: Item, window: Window }

// `free_at` is the latest time that suits the whole visit and at which the viewer is free, and
// `earlier` has some others.
pub data Suggestion { at: Slot, errands: List<DueErrand>, free_at: Slot?, earlier: List<Slot> }

// Why an errand has no permitted time.
pub type Reason = quiet_hours | overdue

pub data Flag { errand: DueErrand, reason: Reason }

// What a decision about a claimed visit depends on.
pub data VisitState { id: Text, status: Status, errand_count: Int }

// It can be marked done from `opens` on. `offers` has the waiting errands that could go along.
// `may_hand_back` is also whether the viewer may undo it. Open pages ask for it by that name.
pub data ClaimedVisit {
  state: VisitState,
  when: When,
  opens: When,
  errands: List<DueErrand>,
  offers: List<DueErrand>,
  staff_id: Text,
  staff: Text,
  is_mine: Bool,
  may_hand_back: Bool,
}

pub data Agenda {
  quiet: List<Window>,
  is_quiet_now: Bool,
  suggestions: List<Suggestion>,
  visits: List<ClaimedVisit>,
  flags: List<Flag>,
}

// `diary` is the viewer's, for that day.
pub fn of(db: State, viewer: Author, diary: Diary, stay: Stay, day: Date, now: When) -> Agenda {
  claim every suggestion in result.suggestions {
    promises.offers_free_times(suggestion, diary, stay, day, now)
  }

  claim promises.are_kept(result, stay, day, now)

  plan = stay.plan(day, now)
  left_over = if day == now.day { left_from_earlier_days(stay, day) } else { [] }
  listed = stay.visits.filter(visit => is_listed(visit, day, now.day))
  suggestions = plan.suggestions.map(it => suggest(stay, it, diary, day, now))
  visits = listed.map(visit => describe(db, viewer, stay, visit, plan, day))
  flags = left_over + plan.flagged.map(errand => flag(due(stay, errand, day), now))

  prove every visit in stay.visits {
    if visit.status is not :called_off and visit.when.day == day {
      any shown in visits { promises.describes(shown, visit) }
    }
  }

  prove every entry in stay.entries {
    if stay.is_held(entry.errand.id, day) {
      any shown in visits {
        shown.when.day == day and any errand in shown.errands { errand.id == entry.errand.id }
      }
    }
  }

  prove every offer in plan.offers {
    any shown in visits {
      shown.state.status is :claimed and promises.is_among(offer.errand, shown.offers, day)
    }
  }

  prove every planned in plan.suggestions {
    every errand in planned.errands {
      any shown in suggestions { promises.is_among(errand, shown.errands, day) }
    }
  }

  prove every errand in plan.flagged {
    any shown in flags { promises.stands_for(shown.errand, errand, day) }
  }

  Agenda {
    quiet: stay.quiet.stretches_on(day),
    is_quiet_now: stay.quiet.covers(now),
    suggestions,
    visits,
    flags,
  }
}

fn suggest(
  stay: Stay,
  planned: planner.Suggestion,
  diary: Diary,
  day: Date,
  now: When,
) -> Suggestion {
  proved require stay.plan(day, now).suggestions.has(planned)
  claim promises.is_sound(result, stay, day, now)
  claim promises.offers_free_times(result, diary, stay, day, now)
  claim every errand in planned.errands { promises.is_among(errand, result.errands, day) }

  errands = planned.errands.map(errand => due(stay, errand, day))
  suitable = stay.times_for(planned.errands, day, now)
  prove errands.map(errand => errand.id) == planned.errands.map(errand => errand.id)
  prove every slot: Slot {
    suitable.has(slot) == promises.is_good_time(slot, errands, stay, day, now)
  }

  free = diary.free_among(suitable)
  free_at = free.max()
  earlier = shortlist(free.filter(slot => slot != free_at))
  Suggestion { at: planned.at, errands, free_at, earlier }
}

fn flag(errand: DueErrand, now: When) -> Flag {
  is_overdue = When { day: errand.day, slot: errand.window.latest } < now
  Flag { errand, reason: if is_overdue { :overdue } else { :quiet_hours } }
}

// Today's agenda keeps the visits that are still claimed from earlier days.
fn is_listed(visit: Visit, day: Date, today: Date) -> Bool {
  match visit.status {
    :claimed => visit.when.day == day or (day == today and visit.when.day < today)
    :done => visit.when.day == day
    :called_off => false
  }
}

// `plan` is the plan for `day`.
pub fn describe(
  db: State,
  viewer: Author,
  stay: Stay,
  visit: Visit,
  plan: Plan,
  day: Date,
) -> ClaimedVisit {
  proved require every offer in plan.offers { offer.errand.window.has(offer.at) }
  claim promises.describes(result, visit)
  claim every offer in plan.offers {
    if visit.status is :claimed and visit.when == When { day, slot: offer.at } {
      promises.is_among(offer.errand, result.offers, day)
    }
  }

  offers = plan.offers.filter(
    offer => visit.status is :claimed and visit.when == When { day, slot: offer.at }
  )
  ClaimedVisit {
    state: state_of(visit),
    when: visit.when,
    opens: visit.opens(),
    errands: visit.errands.map(errand => due(stay, errand, visit.when.day)),
    offers: offers.map(offer => due(stay, offer.errand, day)),
    staff_id: visit.staff_id,
    staff: account.name_of(db, visit.staff_id),
    is_mine: stay_rules.holds(viewer, visit),
    may_hand_back: stay_rules.is_holder_or_manager(viewer, visit.staff_id),
  }
}

pub fn state_of(visit: Visit) -> VisitState {
  VisitState { id: visit.id, status: visit.status, errand_count: visit.errands.size }
}

pub fn due(stay: Stay, errand: Errand, day: Date) -> DueErrand {
  is_daily = stay.entries.any(entry => entry.is_daily and entry.errand.id == errand.id)
  DueErrand { id: errand.id, day, item: errand.item, window: errand.window, is_daily }
}

pub fn daily(errand: Errand) -> DailyErrand {
  DailyErrand { id: errand.id, item: errand.item, window: errand.window }
}

// A daily errand isn't carried over, since today's takes its place.
fn left_from_earlier_days(stay: Stay, today: Date) -> List<Flag> {
  claim promises.flags_missed_errands(result, stay, today)

  left = stay.entries.filter(entry => {
    not entry.is_daily
      and entry.first_day < today
      and not stay.was_brought(entry)
      and not stay.is_held(entry.errand.id, entry.first_day)
  })

  left.map(entry => Flag { errand: due(stay, entry.errand, entry.first_day), reason: :overdue })
}

// The first time and each quarter of an hour after it, which keeps the menu short.
fn shortlist(times: [Slot]) -> List<Slot> {
  claim every slot in result { times.has(slot) }

  times.filter(slot => slot == times.first() or slot % (clock.slots_per_hour / 4) == 0)
}
