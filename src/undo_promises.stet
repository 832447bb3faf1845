// What an Undo promises of the saved stays, and why that keeps the store's rules.
import ../share/clock { When }
import ./claiming { Undone }
import ./state { State }
import ./stay_rules { Author }
import ./visit { Visit }

// Whether the author has undone that one visit, and it has come back just if it should have.
pub spec fn is_undone_by(
  author: Author,
  before: State,
  after: State,
  guest_id: Str,
  position: Int,
  undone: Undone,
  now: When,
) -> Bool {
  was = before.stay_at(guest_id, now)
  visit = was.visits.get(position) else return false
  is_own = author.role is not :guest and author.id == visit.staff_id
  visit.status is :done
    and not (visit.when.day < now.day)
    and (is_own or author.role is :manager)
    and after.stays.differs_only_at(before.stays, guest_id)
    and claiming.is_undone(was, after.saved_stay(guest_id), position, undone)
    and (undone is :on_round)
      == (is_own
        and claiming.can_come_back(was, visit, now)
        and not before.is_busy(visit.staff_id, visit.when, now))
}

// Whether a change to that guest's stay passes what `State.rules` asks of visits.
pub spec fn keeps_rules(
  author: Author,
  before: State,
  after: State,
  guest_id: Str,
  now: When,
) -> Bool {
  (saved, stay) = (before.saved_stay(guest_id), after.saved_stay(guest_id))
  stay.quiet == saved.quiet
    and stay_rules.allow(author, saved, stay, now)
    and stay_rules.is_up_to_date(stay, now)
    and stay_rules.claims_only_ahead(saved, stay, now)
    and stay_rules.finishes_only_once_open(saved, stay, now)
    and stay_rules.keeps_what_was_done(saved, stay, now)
    and every visit in stay.visits {
      if stay_rules.is_new_claim(saved, visit) { after.is_alone_at_its_time(guest_id, visit, now) }
    }
}

pub proof fn undo_keeps_rules(
  author: Author,
  before: State,
  after: State,
  guest_id: Str,
  position: Int,
  undone: Undone,
  now: When,
) {
  require is_undone_by(author, before, after, guest_id, position, undone, now)
  claim keeps_rules(author, before, after, guest_id, now)

  (saved, stay) = (before.saved_stay(guest_id), after.saved_stay(guest_id))
  was = before.stay_at(guest_id, now)
  done = was.visits[position]
  put_back = Visit { ..done, status: :claimed }
  prove saved.visits.has(done) and Visit { ..put_back, status: :done } == done
  prove was.has_nothing_new_since(saved)
  prove every visit in stay.visits {
    was.visits.has(visit) or (undone is :on_round and visit == put_back)
  }

  prove every visit in was.visits { visit == done or stay.visits.has(visit) }
  prove if undone is :on_round { after.is_alone_at_its_time(guest_id, put_back, now) }
}
