// Who may change a stay's room, errands and visits, and when. `State.rules` asks this of every
// change. `saved` is always the stored row, which quiet time may since have overtaken.
import ../share/clock { When }
import ./roles { Role }
import ./stay { Stay }
import ./visit { Visit }

// Whoever is making the change.
pub data Author { id: Text, role: Role }

pub fn allow(author: Author, saved: Stay, after: Stay, now: When) -> Bool {
  // The mutations ask `holds` and `is_holder_or_manager` too, so these claims don't.
  spec was = saved.as_of(now)
  claim if result and author.role is :guest {
    after.room == saved.room and after.entries == saved.entries
  }

  // Nobody makes or alters a visit in another's name, except to save that quiet time called it off.
  claim every visit in after.visits {
    if result and (author.role is :guest or visit.staff_id != author.id) {
      was.visits.has(visit)
        or (visit.status is :called_off
          and after.quiet.calls_off(visit.when, now)
          and was.visits.has(Visit { ..visit, status: :claimed }))
    }
  }

  // Only a manager takes away another's visit.
  claim every visit in saved.visits {
    if result
        and (author.role is :guest or (author.role is :staff and visit.staff_id != author.id)) {
      any kept in after.visits { kept.id == visit.id and kept.staff_id == visit.staff_id }
    }
  }

  // What quiet time has called off since the last save isn't this author's doing, or theirs to
  // undo.
  before = saved.as_of(now)
  is_staff = author.role is not :guest
  (is_staff or (after.room == before.room and after.entries == before.entries))
    and after.visits.all(
      visit => before.visits.has(visit) or may_write(author, visit, before, after, now)
    )
    and before.visits.all(
      visit => is_kept(visit, after) or is_holder_or_manager(author, visit.staff_id)
    )
}

fn may_write(author: Author, visit: Visit, before: Stay, after: Stay, now: When) -> Bool {
  is_called_off_by_quiet = visit.status is :called_off
    and after.quiet.calls_off(visit.when, now)
    and before.visits.has(Visit { ..visit, status: :claimed })
  holds(author, visit) or is_called_off_by_quiet
}

fn is_kept(visit: Visit, after: Stay) -> Bool {
  after.visits.any(other => other.id == visit.id and other.staff_id == visit.staff_id)
}

pub fn holds(author: Author, visit: Visit) -> Bool {
  author.role is not :guest and author.id == visit.staff_id
}

// Whether the author may hand back or undo the visits of that holder.
pub fn is_holder_or_manager(author: Author, holder_id: Str) -> Bool {
  (author.role is not :guest and author.id == holder_id) or author.role is :manager
}

pub fn is_up_to_date(stay: Stay, now: When) -> Bool {
  claim result == stay.lets_her_rest(now)

  stay.visits.all(
    visit => visit.status is not :claimed or not stay.quiet.calls_off(visit.when, now)
  )
}

// Whether each claimed visit that's new or changed is still to come, or is one of today's that was
// done and has been put back as it was.
pub fn claims_only_ahead(saved: Stay, after: Stay, now: When) -> Bool {
  after.visits.all(visit => {
    visit.status is not :claimed
      or visit.when >= now
      or saved.visits.has(visit)
      or (visit.when.day == now.day and saved.visits.has(Visit { ..visit, status: :done }))
  })
}

// Whether a change has claimed this visit, or has given it another time or holder.
pub fn is_new_claim(saved: Stay, visit: Visit) -> Bool {
  claim if visit.status is not :claimed or saved.visits.has(visit) { not result }

  visit.status is :claimed
    and not saved.visits.any(it => it.occupies(visit.staff_id, visit.when) and it.id == visit.id)
}

// Whether all the windows have opened in each done visit that's new or changed.
pub fn finishes_only_once_open(saved: Stay, after: Stay, now: When) -> Bool {
  after.visits.all(visit => {
    visit.status is not :done
      or visit.errands.all(it => When { day: visit.when.day, slot: it.window.earliest } <= now)
      or saved.visits.has(visit)
  })
}

// Whether each done visit whose day is over is still there, just as it was.
pub fn keeps_what_was_done(saved: Stay, after: Stay, now: When) -> Bool {
  saved.visits.all(visit => {
    visit.status is not :done or visit.when.day >= now.day or after.visits.has(visit)
  })
}
