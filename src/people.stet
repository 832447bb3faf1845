// What staff and managers do to other people's accounts. Each can change those of a lower rank, and
// managers can also demote or disable each other. Nobody can change their own, so a manager is
// always left.
//
// Nothing here sets a password or an address, since whoever can do that can sign in as anyone, and
// read what's private to them. People choose their own passwords, by a link that's mailed to them.
import calls
import fields
import server/backend { After, Staff, Tx }
import server/members
import server/password_reset
import ../share/clock { When }
import ./access
import ./account
import ./account { UserName }
import ./account_mail
import ./roles
import ./roles { Role }
import ./state { database, State }
import ./stay { Stay }

// If the role went to whoever joined first, a stranger could take over a new server. If no manager
// can sign in, a new ADMIN_EMAIL adds another, who can then disable the old ones.
pub fn add_first_manager() {
  members.add_admin_from_env_with(
    "ADMIN_EMAIL",
    "ADMIN_PASSWORD",
    database,
    Role.manager.rank(),
    (draft, manager) => { draft.state.names.insert(manager.id, "Manager") },
  )
}

pub data Person {
  key id: Text,
  name: Text,
  email: Text,
  role: Role,
  is_invited: Bool,
  is_disabled: Bool,
  may_change: Bool,
}

pub Person is fields.Fields

export query list(staff: Staff) -> List<Person> {
  database.members().list().items.map(member => Person {
    id: member.id,
    name: account.name_of(database.state(), member.id),
    email: member.name,
    role: roles.with_rank(member.role),
    is_invited: member.invited,
    is_disabled: member.disabled,
    may_change: member.role < staff.role
      or (member.role == staff.role
        and staff.role >= Role.manager.rank()
        and member.id != staff.id),
  })
}

// Adds a member, and mails them a link. Until they've used it, inviting them again sends a new one.
// Checking the mail settings needs a port, which a transaction can't use. So this returns `After`,
// and Invitation's `save` is the transaction.
export mutation invite(_: Staff, name: UserName, email: Text, role: Role) -> After<Invitation, ()> {
  account_mail.check_can_send()
  After(Invitation { name, email, role })
}

data Invitation { name: UserName, email: Text, role: Role }

Invitation is backend.Change {
  fn save(self, staff: Staff, edit db: State, edit tx: Tx) {
    if @role is not :guest { roles.check_at_least(staff.role, :manager) }
    member = password_reset.invite(edit tx, @email, members.as_staff(staff), database)
    give_role(staff, db, edit tx, member.id, @role)
    db.names.put(member.id, @name)
  }
}

// Removes someone who hasn't accepted, which ends their link and frees their address.
export mutation withdraw(staff: Staff, edit db: State, edit tx: Tx, id: Text) {
  check_has_no_room(db, id)
  members.withdraw_invitation(edit tx, id, members.as_staff(staff), database)
  db.names.remove(id)
}

export mutation set_role(staff: Staff, edit db: State, edit tx: Tx, id: Text, role: Role) {
  roles.check_at_least(staff.role, :manager)
  give_role(staff, db, edit tx, id, role)
  if role is :guest { hand_back_unfinished(staff, edit db, tx, id) }
}

fn give_role(staff: Staff, db: State, edit tx: Tx, id: Str, role: Role) {
  if role is not :guest { check_has_no_room(db, id) }
  members.set_role(edit tx, id, role.rank(), members.as_staff(staff), database)
}

fn check_has_no_room(db: State, id: Str) {
  if db.stays.has(id) {
    fail calls.invalid("Check this guest out of her room first.")
  }
}

// For someone who has left. They're signed out and can't sign in.
export mutation set_disabled(
  staff: Staff,
  edit db: State,
  edit tx: Tx,
  id: Text,
  is_disabled: Bool,
) {
  if is_disabled {
    members.disable(edit tx, id, members.as_staff(staff), database)
    hand_back_unfinished(staff, edit db, tx, id)
  } else {
    members.enable(edit tx, id, members.as_staff(staff), database)
  }
}

// Someone who is no longer on the staff can't make their visits, so those go back on the board.
fn hand_back_unfinished(staff: Staff, edit db: State, tx: Tx, leaver_id: Str) {
  for (guest_id, stay) in access.all_stays(db, staff, clock.at(tx.now)) {
    invariant every id: Text {
      identical(db.stays.row(id), (old db).stays.row(id))
        or (staff.role >= Role.manager.rank()
          and has_only_lost_visits(old db, db, id, clock.at(tx.now)))
    }

    kept = stay.visits.filter(visit => visit.staff_id != leaver_id or visit.status is :done)
    if kept.size == stay.visits.size { continue }
    roles.check_at_least(staff.role, :manager)
    prove identical(stay, (old db).stay_at(guest_id, clock.at(tx.now)))
    prove stay.has_nothing_new_since((old db).saved_stay(guest_id))
    db.save_stay(guest_id, Stay { ..stay, visits: kept })
    prove has_only_lost_visits(old db, db, guest_id, clock.at(tx.now))
  }
}

spec fn has_only_lost_visits(before: State, after: State, guest_id: Str, now: When) -> Bool {
  (was, stay) = (before.stay_at(guest_id, now), after.saved_stay(guest_id))
  after.stays.row(guest_id)?.owner == guest_id
    and stay.quiet == was.quiet
    and (every visit in stay.visits { was.visits.has(visit) })
    and stay.has_nothing_new_since(before.saved_stay(guest_id))
    and every visit in before.saved_stay(guest_id).visits {
      visit.status is not :done or stay.visits.has(visit)
    }
}
