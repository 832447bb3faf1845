// A guest's own room. No export here takes a room or a guest, so there's no way to ask for another.
import calls
import time { Date }
import server/backend { Now, Tx, User }
import ../share/clock { ClockTime, Slot, When }
import ../share/items { Item }
import ../share/window { Window }
import ./access
import ./account
import ./my_room_promises as promises
import ./quiet { Nap, Period, Quiet }
import ./state { State }
import ./stay { Stay }
import ./visit { Visit }

pub type Progress = expected | claimed(staff: Text) | done

pub data Knock { at: Slot, items: List<Item>, progress: Progress }

// `blocked` has what can't be brought, since all that's left of its window is quiet.
pub data GuestDay { day: Date, quiet: List<Window>, knocks: List<Knock>, blocked: List<Item> }

pub data QuietHours { from: Slot, until: Slot }

// A visit that's still claimed though its time has passed, on any day.
pub data LateVisit { when: When, items: List<Item>, staff: Text }

// The earliest of `late` is first. Today's are among today's knocks too.
pub data MyRoom {
  number: Text,
  now: When,
  is_quiet_now: Bool,
  resting_until: Slot?,
  quiet_hours: List<QuietHours>,
  late: List<LateVisit>,
  today: GuestDay,
  tomorrow: GuestDay,
}

// This is none for someone who isn't checked in.
export query show(user: User, db: State, now: Now) -> MyRoom? {
  claim if succeeds {
    (result is none) == (db.stays.row(user.id)?.owner != user.id)
  }

  claim if succeeds and result is some(shown) {
    access.own_stay(db, user, clock.at(now)) is some(own)
      and promises.are_kept(shown, own, clock.at(now))
  }

  present = clock.at(now)
  stay = try access.own_stay(db, user, present)
  standing = stay.visits.filter(visit => visit.status is not :called_off)
  describe(stay, standing.map(visit => booking_of(db, visit)), present)
}

// A visit that's claimed or done, as its guest may know it.
data Booking { when: When, items: List<Item>, progress: Progress }

spec fn Booking.is_of(self, visit: Visit) -> Bool {
  @when == visit.when and @items == visit.errands.map(it => it.item) and match visit.status {
    :claimed => @progress is :claimed(_)
    :done => @progress is :done
    :called_off => false
  }
}

spec fn are_bookings_of(bookings: [Booking], stay: Stay) -> Bool {
  (every booking in bookings {
    any visit in stay.visits { booking.is_of(visit) }
  })
    and every visit in stay.visits {
      visit.status is :called_off or any booking in bookings { booking.is_of(visit) }
    }
}

fn booking_of(db: State, visit: Visit) -> Booking {
  Booking {
    when: visit.when,
    items: visit.errands.map(errand => errand.item),
    progress: if visit.status is :done {
      :done
    } else {
      :claimed(account.name_of(db, visit.staff_id))
    },
  }
}

// This isn't given the State, so it has nothing of any other room to show.
fn describe(stay: Stay, bookings: [Booking], now: When) -> MyRoom {
  proved require stay.lets_her_rest(now) and are_bookings_of(bookings, stay)
  claim promises.are_kept(result, stay, now)

  MyRoom {
    number: stay.room,
    now,
    is_quiet_now: stay.quiet.covers(now),
    resting_until: if stay.quiet.nap is some(nap) and now < nap.until {
      nap.until.slot
    } else {
      none
    },
    quiet_hours: stay.quiet.daily.map(period => QuietHours {
      from: period.from,
      until: period.until,
    }),
    late: late_visits(bookings, now),
    today: describe_day(stay, bookings, now.day, now),
    tomorrow: describe_day(stay, bookings, clock.days_after(now.day, 1), now),
  }
}

fn describe_day(stay: Stay, bookings: [Booking], day: Date, now: When) -> GuestDay {
  proved require stay.lets_her_rest(now) and are_bookings_of(bookings, stay)
  claim result.day == day and stay.quiet.is_drawn_by(result.quiet, day)
  claim every knock in result.knocks { promises.is_real(knock, stay, day, now) }
  claim every knock in result.knocks { promises.lets_her_rest(knock, stay, day, now) }
  claim promises.leaves_out_no_knock(result, stay, now)
  claim promises.lists_what_is_blocked(result, stay, now)

  plan = stay.plan(day, now)
  expected = plan.suggestions.map(it => Knock {
    at: it.at,
    items: it.errands.map(errand => errand.item),
    progress: :expected,
  })

  booked = bookings.filter(it => it.when.day == day).map(knock_for)
  blocked = plan.flagged.filter(errand => When { day, slot: errand.window.latest } >= now)
  GuestDay {
    day,
    quiet: stay.quiet.stretches_on(day),
    knocks: (expected + booked).sorted_by(knock => knock.at),
    blocked: blocked.map(errand => errand.item),
  }
}

fn late_visits(bookings: [Booking], now: When) -> List<LateVisit> {
  claim every late in result {
    late.when < now and any it in bookings {
      it.when == late.when and it.items == late.items and it.progress is :claimed(_)
    }
  }

  claim every it in bookings {
    if it.when < now and it.progress is :claimed(_) {
      any late in result { late.when == it.when and late.items == it.items }
    }
  }

  late = bookings.filter_map(it => {
    :claimed(staff) = it.progress else return none
    if it.when < now { LateVisit { when: it.when, items: it.items, staff } } else { none }
  })

  late.sorted_by(it => it.when)
}

fn knock_for(booking: Booking) -> Knock {
  Knock { at: booking.when.slot, items: booking.items, progress: booking.progress }
}

const max_periods = 8

// Periods are added and removed one at a time, so that two of her devices can't undo each other.
export mutation add_quiet_hours(
  user: User,
  edit db: State,
  edit tx: Tx,
  from: ClockTime,
  until: ClockTime,
) {
  // What she asks for is saved, and the quiet time that she had is kept.
  claim if succeeds {
    any saved in db.saved_stay(user.id).quiet.daily {
      saved.from == clock.slot_of(from) and saved.until == clock.slot_of(until)
    }
  }

  claim every when: When {
    if (old db).saved_stay(user.id).quiet.covers(when) { db.saved_stay(user.id).quiet.covers(when) }
  }

  (start, end) = (clock.slot_of(from), clock.slot_of(until))
  if start == end {
    fail calls.invalid("Quiet hours can't end at the time they start.", field: "until")
  }

  period = Period { from: start, until: end }
  var quiet = own_quiet(db, user, tx)
  if quiet.daily.has(period) { return }
  if quiet.daily.size >= max_periods {
    fail calls.invalid("You can have up to eight periods of quiet hours. Remove one first.")
  }

  quiet.daily.push(period)
  quiet.daily.sort_by(it => it.from)
  save_quiet(edit db, user, quiet, tx)
}

export mutation remove_quiet_hours(user: User, edit db: State, edit tx: Tx, hours: QuietHours) {
  var quiet = own_quiet(db, user, tx)
  quiet.daily.retain(period => period.from != hours.from or period.until != hours.until)
  save_quiet(edit db, user, quiet, tx)
}

pub type RestMinutes = Int where 5 <= it <= 240, "A rest can last up to four hours."

// The end is rounded up, so that she gets at least as long as she asked for.
export mutation rest_now(user: User, edit db: State, edit tx: Tx, minutes: RestMinutes) {
  claim succeeds == ((old db).stays.row(user.id)?.owner == user.id)
  claim if succeeds {
    db.saved_stay(user.id).quiet.nap is some(rest)
      and rest.from == clock.at(tx.now)
      and rest.until == clock.at_or_after(tx.now + 1m * minutes)
  }

  claim db.saved_stay(user.id).quiet.daily == (old db).saved_stay(user.id).quiet.daily

  nap = Nap { from: clock.at(tx.now), until: clock.at_or_after(tx.now + 1m * minutes) }
  save_quiet(edit db, user, Quiet { ..own_quiet(db, user, tx), nap }, tx)
}

export mutation end_rest(user: User, edit db: State, edit tx: Tx) {
  save_quiet(edit db, user, Quiet { ..own_quiet(db, user, tx), nap: none }, tx)
}

fn own_quiet(db: State, user: User, tx: Tx) -> Quiet { checked_in_stay(db, user, tx).quiet }

fn save_quiet(edit db: State, user: User, quiet: Quiet, tx: Tx) {
  var stay = checked_in_stay(db, user, tx)
  stay.set_quiet(quiet, clock.at(tx.now))
  db.save_stay(user.id, stay)
}

fn checked_in_stay(db: State, user: User, tx: Tx) -> Stay {
  access.own_stay(db, user, clock.at(tx.now))
    else fail calls.forbidden("You aren't checked in to a room.")
}
