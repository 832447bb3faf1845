// What a guest's screen promises her, in terms of her stay. These are only for claims, and call
// nothing in my_room.stet.
import time { Date }
import ../share/clock { When }
import ../share/items { Item }
import ./my_room { GuestDay, Knock, MyRoom }
import ./stay { Stay }
import ./visit { Status }

pub spec fn are_kept(shown: MyRoom, stay: Stay, now: When) -> Bool {
  shown.number == stay.room
    and shown.now == now
    and shown.is_quiet_now == stay.quiet.covers(now)
    and shown.today.day == now.day
    and some(shown.tomorrow.day) == now.day.plus_days(1)
    and (every late in shown.late {
      late.when < now
        and has_visit(stay, :claimed, late.when, late.items)
        and meets_no_quiet(stay, late.when, now)
    })
    and leaves_out_no_late_visit(shown, stay, now)
    and are_kept_on(shown.today, stay, now)
    and are_kept_on(shown.tomorrow, stay, now)
}

// However long ago it was due, its holder may still knock.
spec fn leaves_out_no_late_visit(shown: MyRoom, stay: Stay, now: When) -> Bool {
  every visit in stay.visits {
    if visit.status is :claimed and visit.when < now {
      any late in shown.late {
        late.when == visit.when and late.items == visit.errands.map(it => it.item)
      }
    }
  }
}

pub spec fn are_kept_on(shown: GuestDay, stay: Stay, now: When) -> Bool {
  stay.quiet.is_drawn_by(shown.quiet, shown.day)
    and (every knock in shown.knocks {
      is_real(knock, stay, shown.day, now) and lets_her_rest(knock, stay, shown.day, now)
    })
    and leaves_out_no_knock(shown, stay, now)
    and lists_what_is_blocked(shown, stay, now)
}

// She's never told to expect a knock in her quiet time, or that someone is still coming who was due
// before it.
pub spec fn lets_her_rest(knock: Knock, stay: Stay, day: Date, now: When) -> Bool {
  knock.progress is :done or meets_no_quiet(stay, When { day, slot: knock.at }, now)
}

spec fn meets_no_quiet(stay: Stay, when: When, now: When) -> Bool {
  not stay.quiet.covers(when) and every time: When {
    if when <= time <= now { not stay.quiet.covers(time) }
  }
}

// It's one that the staff's board suggests, or a visit that's claimed or done, as it says. It lists
// just the errands that are in that suggestion or visit.
pub spec fn is_real(knock: Knock, stay: Stay, day: Date, now: When) -> Bool {
  when = When { day, slot: knock.at }
  match knock.progress {
    :expected => any suggestion in stay.plan(day, now).suggestions {
      suggestion.at == knock.at and suggestion.errands.map(errand => errand.item) == knock.items
    }
    :claimed(_) => has_visit(stay, :claimed, when, knock.items)
    :done => has_visit(stay, :done, when, knock.items)
  }
}

spec fn has_visit(stay: Stay, status: Status, when: When, items: [Item]) -> Bool {
  any visit in stay.visits {
    visit.status == status and visit.when == when and visit.errands.map(it => it.item) == items
  }
}

// No knock that's suggested or claimed for that day comes as a surprise.
pub spec fn leaves_out_no_knock(shown: GuestDay, stay: Stay, now: When) -> Bool {
  has_claimed_visits(shown.knocks, stay, shown.day)
    and every suggestion in stay.plan(shown.day, now).suggestions {
      any knock in shown.knocks { knock.at == suggestion.at and knock.progress is :expected }
    }
}

spec fn has_claimed_visits(knocks: [Knock], stay: Stay, day: Date) -> Bool {
  every visit in stay.visits {
    if visit.status is :claimed and visit.when.day == day {
      any knock in knocks {
        knock.at == visit.when.slot and knock.progress is :claimed(_)
      }
    }
  }
}

// She's told just what her quiet time keeps out, and isn't blamed for a window that has closed.
pub spec fn lists_what_is_blocked(shown: GuestDay, stay: Stay, now: When) -> Bool {
  every item: Item {
    shown.blocked.has(item) == any entry in stay.entries {
      entry.errand.item == item
        and stay.is_waiting(entry.errand, shown.day)
        and not stay.has_time_for(entry.errand, shown.day, now)
        and not (When { day: shown.day, slot: entry.errand.window.latest } < now)
    }
  }
}
