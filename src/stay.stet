// One guest's stay. All that's known about her room is in this one value, so its rules are part of
// its type, and checking out leaves nothing behind.
import time { Date }
import ../share/clock { Slot, When }
import ./errand { Entry, Errand, Listing }
import ./planner { Plan }
import ./quiet { Quiet }
import ./visit { Visit }

pub type RoomNumber = Text
  where 1 <= it.trim().size <= 8
      and it.trim().bytes.all(c => c is '0'..='9' | 'a'..='z' | 'A'..='Z' | '-'),
    "Enter a room number such as 301 or B-12, with up to 8 characters."

pub data Stay {
  room: RoomNumber,
  quiet: Quiet = Quiet {},
  entries: List<Entry> = [],
  visits: List<Visit> = [],
} where respects_quiet(visits, quiet) and share_no_errand(visits)

pub fn respects_quiet(visits: [Visit], quiet: Quiet) -> Bool {
  visits.all(visit => visit.status is not :claimed or not quiet.covers(visit.when))
}

pub fn share_no_errand(visits: [Visit]) -> Bool {
  visits.all(one => visits.all(other => not one.clashes_with(other) or one.id == other.id))
}

// ## Calling visits off

// The stay as it stands at `now`, with the visits that quiet time has reached since it was saved
// called off. No job has to save that as it happens, since they're found again at each opening, and
// the stay's next change saves them.
pub fn Stay.as_of(self, now: When) -> Stay {
  claim result.lets_her_rest(now)
  claim result.quiet == @quiet and result.room == @room and result.entries == @entries
  claim are_called_off(@visits, result.visits, @quiet, now)

  var stay = copy self
  if @visits.any(visit => visit.status is :claimed and @quiet.calls_off(visit.when, now)) {
    stay.set_quiet(@quiet, now)
  }

  stay
}

// Saves new quiet hours, and calls off the claimed visits that they meet.
pub fn Stay.set_quiet(edit self, quiet: Quiet, now: When) {
  claim never panics
  claim @quiet == quiet and @room == (old self).room and @entries == (old self).entries
  claim @lets_her_rest(now)
  claim are_called_off((old self).visits, @visits, quiet, now)

  visits = @visits.map(visit => {
    is_off = visit.status is :claimed and quiet.calls_off(visit.when, now)
    Visit { ..visit, status: if is_off { :called_off } else { visit.status } }
  })

  // allow(slow-guard): a stay lasts a few weeks, so it has few visits.
  self = Stay { ..self, quiet, visits }
}

// Whether `after` is `before` with just the claimed visits that `quiet` meets called off.
spec fn are_called_off(before: [Visit], after: [Visit], quiet: Quiet, now: When) -> Bool {
  after.size == before.size and every i, visit in before {
    if visit.status is :claimed and quiet.calls_off(visit.when, now) {
      after[i] == Visit { ..visit, status: :called_off }
    } else {
      after[i] == visit
    }
  }
}

// No claimed visit has any quiet time between its own time and now.
pub spec fn Stay.lets_her_rest(self, now: When) -> Bool {
  every visit in @visits {
    every time: When {
      if visit.status is :claimed and visit.when <= time <= now { not @quiet.covers(time) }
    }
  }
}

// Each of its visits was already there, or has been called off.
pub spec fn Stay.has_nothing_new_since(self, saved: Stay) -> Bool {
  every visit in @visits { visit.status is :called_off or saved.visits.has(visit) }
}

// ## Planning

pub fn Stay.is_held(self, errand_id: Str, day: Date) -> Bool {
  claim result == any visit in @visits { visit.holds(errand_id, day) }

  @visits.any(visit => visit.holds(errand_id, day))
}

// Whether a visit has that errand, as it's listed there or as it was before or after a move.
pub fn Stay.is_held_anywhere(self, listing: Listing) -> Bool {
  @is_held(listing.errand_id, listing.day) or @entries.any(entry => {
    entry.listings().has(listing) and entry.listings().any(it => @is_held(it.errand_id, it.day))
  })
}

// Whether the errand was moved out of a called-off visit that has since been marked done.
pub fn Stay.was_brought(self, entry: Entry) -> Bool {
  entry.moved_from.any(earlier => @is_held(earlier.errand_id, earlier.day))
}

pub fn Stay.is_due(self, entry: Entry, day: Date) -> Bool {
  entry.is_due_on(day) and not @was_brought(entry)
}

// The errands that are due on `day`, and that nobody has claimed.
pub fn Stay.waiting_on(self, day: Date) -> List<Errand> {
  claim every errand in result { not @is_held(errand.id, day) }
  claim every errand in result {
    any entry in @entries { entry.errand == errand and @is_due(entry, day) }
  }

  claim every entry in @entries {
    if @is_due(entry, day) {
      result.has(entry.errand) == not @is_held(entry.errand.id, day)
    }
  }

  due = @entries.filter(entry => @is_due(entry, day)).map(entry => entry.errand)
  due.filter(errand => not @is_held(errand.id, day))
}

pub fn Stay.permits(self, when: When, now: When) -> Bool {
  claim result == (not (when < now) and not @quiet.covers(when))

  when >= now and not @quiet.covers(when)
}

pub fn Stay.permitted_slots(self, day: Date, now: When) -> List<Slot> {
  claim every slot: Slot { result.has(slot) == @permits(When { day, slot }, now) }

  var slots = List<Slot>()
  for slot in 0..clock.slots_per_day {
    if @permits(When { day, slot }, now) { slots.push(slot) }
  }

  slots
}

// The permitted times that suit all of these errands, soonest first.
pub fn Stay.times_for(self, errands: [Errand], day: Date, now: When) -> List<Slot> {
  claim every slot: Slot {
    result.has(slot)
      == (@permits(When { day, slot }, now) and every errand in errands { errand.window.has(slot) })
  }

  @permitted_slots(day, now).filter(slot => errands.all(errand => errand.window.has(slot)))
}

pub fn Stay.is_expecting_a_visit(self, when: When) -> Bool {
  @visits.any(visit => visit.status is :claimed and visit.when == when)
}

// Whether that person is due at this room then.
pub fn Stay.expects(self, staff_id: Str, when: When) -> Bool {
  claim result == any visit in @visits {
    visit.status is :claimed and visit.staff_id == staff_id and visit.when == when
  }

  @visits.any(visit => visit.occupies(staff_id, when))
}

pub spec fn Stay.has_time_for(self, errand: Errand, day: Date, now: When) -> Bool {
  any slot: Slot {
    errand.window.has(slot) and @permits(When { day, slot }, now)
  }
}

pub spec fn Stay.is_waiting(self, errand: Errand, day: Date) -> Bool {
  not @is_held(errand.id, day)
    and any entry in @entries { entry.errand == errand and @is_due(entry, day) }
}

// Whether knocking at `times`, as well as for the claimed visits that are still to come, is
// permitted and serves every waiting errand that there's time for.
pub spec fn Stay.is_served_by(self, times: [Slot], day: Date, now: When) -> Bool {
  (every slot in times { @permits(When { day, slot }, now) }) and every entry in @entries {
    if @is_waiting(entry.errand, day) and @has_time_for(entry.errand, day, now) {
      (any slot in times { entry.errand.window.has(slot) }) or any visit in @visits {
        visit.status is :claimed
          and visit.when.day == day
          and not (visit.when < now)
          and entry.errand.window.has(visit.when.slot)
      }
    }
  }
}

pub spec fn Stay.needs_knocks(self, count: Int, day: Date, now: When) -> Bool {
  every times: List<Slot> {
    if @is_served_by(times, day, now) { count <= times.size }
  }
}

pub fn Stay.plan(self, day: Date, now: When) -> Plan {
  // The board never sends anyone to wake a guest, back in time, or with an errand at a wrong time.
  claim every suggestion in result.suggestions {
    not @quiet.covers(When { day, slot: suggestion.at })
      and not (When { day, slot: suggestion.at } < now)
      and every errand in suggestion.errands {
        errand.window.earliest <= suggestion.at <= errand.window.latest
      }
  }

  claim every suggestion in result.suggestions { not suggestion.errands.is_empty() }

  // An errand is only offered to a visit that someone is going to make.
  claim every offer in result.offers {
    any visit in @visits {
      visit.status is :claimed and visit.when == When { day, slot: offer.at }
    }
  }

  // An errand that's offered is in no suggestion, so its guest isn't told of it either.
  claim every offer in result.offers {
    every suggestion in result.suggestions { not suggestion.errands.has(offer.errand) }
  }

  // No errand is forgotten, and none is flagged while there's a time for it.
  claim every entry in @entries {
    if @is_due(entry, day) and not @is_held(entry.errand.id, day) {
      result.places(entry.errand) == @has_time_for(entry.errand, day, now)
        and result.flagged.has(entry.errand) == not @has_time_for(entry.errand, day, now)
    }
  }

  // It makes up no errand, and has none that someone has claimed.
  claim every suggestion in result.suggestions {
    every errand in suggestion.errands { @is_waiting(errand, day) }
  }

  claim every offer in result.offers {
    @is_waiting(offer.errand, day) and offer.errand.window.has(offer.at)
  }

  claim every errand in result.flagged { @is_waiting(errand, day) }

  // No other times would serve the room with fewer new knocks.
  claim @needs_knocks(result.suggestions.size, day, now)

  permitted = @permitted_slots(day, now)
  claimed = permitted.filter(slot => @is_expecting_a_visit(When { day, slot }))
  planner.plan(@waiting_on(day), permitted, claimed)
}
