// Who may change a stay's room, errands and visits. `State.rules` asks this of every change.
import ../share/clock { When }
import ./claiming
import ./roles { Role }
import ./stay { Stay }
import ./visit { Visit }

// Whoever is making the change.
pub data Author { id: Text, role: Role }

pub fn allow(author: Author, saved: Stay, after: Stay, now: When) -> Bool {
  // What quiet time has called off since the last save isn't this author's doing, or theirs to
  // undo.
  before = claiming.as_of(saved, now)
  is_staff = author.role is not :guest
  (is_staff or (after.room == before.room and after.entries == before.entries))
    and after.visits.all(
      visit => before.visits.has(visit) or may_write(author, visit, before, after, now)
    )
    and before.visits.all(visit => is_kept(visit, after) or may_hand_back(author, visit))
}

fn may_write(author: Author, visit: Visit, before: Stay, after: Stay, now: When) -> Bool {
  is_called_off_by_quiet = visit.status is :called_off
    and after.quiet.calls_off(visit.when, now)
    and before.visits.has(Visit { ..visit, status: :claimed })
  holds(author, visit) or is_called_off_by_quiet
}

fn is_kept(visit: Visit, after: Stay) -> Bool {
  after.visits.any(other => other.id == visit.id and other.staff_id == visit.staff_id)
}

pub fn holds(author: Author, visit: Visit) -> Bool {
  author.role is not :guest and author.id == visit.staff_id
}

pub fn may_hand_back(author: Author, visit: Visit) -> Bool {
  holds(author, visit) or author.role is :manager
}
