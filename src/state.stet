// What the server saves, and the rules that every change has to follow. Rows are held in memory,
// and each change is synced to a log on disk before the reply is sent.
import server/members
import server/private_rows { Private }
import server/saved_state
import server/store
import ../share/clock { When }
import ./roles { Role }
import ./stay { Stay }
import ./stay_rules { Author }
import ./visit { Visit }

// A form shows the message that follows each `where`.
pub type UserName = Text
  where not it.is_blank() and it.char_count() <= 100, "Enter a name of up to 100 characters."

pub type State {
  // By user id. Show these to others, and not email addresses.
  pub names: store.Table<Text, UserName> = store.Table(),

  // By the guest's user id. Only access.stet can look inside one.
  pub stays: store.Table<Text, Private<Stay>, store.InMemory, StayIndexes> = store.Table(),
}

pub State is store.Tables

// For claims: a guest's stay as it's saved, or an empty one if she has none.
pub spec fn State.saved_stay(self, guest_id: Str) -> Stay { opened(@stays.row(guest_id)) }

// For claims: whether that person is due at some room then. For a time that's still to come, the
// saved rows are enough to tell, since none of those visits is late.
pub spec fn State.is_busy(self, staff_id: Str, when: When) -> Bool {
  any guest_id: Text { @saved_stay(guest_id).expects(staff_id, when) }
}

// For claims: whether this visit to that guest is the only one that its holder has claimed for its
// time. A late one may still be saved as claimed after quiet time has called it off.
pub spec fn State.is_alone_at_its_time(self, guest_id: Str, visit: Visit, now: When) -> Bool {
  every other_id: Text {
    every other in @saved_stay(other_id).visits {
      if other.status is :claimed
          and other.staff_id == visit.staff_id
          and other.when == visit.when
          and not @saved_stay(other_id).quiet.calls_off(other.when, now) {
        other_id == guest_id and other.id == visit.id
      }
    }
  }
}

pub fn State.save_stay(edit self, guest_id: Str, take stay: Stay) {
  claim identical(@saved_stay(guest_id), old stay)

  @stays.put(guest_id, Private(guest_id, stay))
}

pub data StayIndexes { room: store.Index<Text> }

pub StayIndexes is store.Indexes<Text, Private<Stay>> {
  fn add_keys(edit self, _guest_id: Text, stored: Private<Stay>) {
    @room.add_unique(stored.read_for_index(@room).room)
  }
}

pub const database = saved_state.Database<State>.new()

// Users sign in with an email address that they've shown is theirs. Their session is in a cookie.
pub const store_options: saved_state.Options = saved_state.Options {
  members: members.Options {
    token_transport: :cookie,
    names: :confirmed_emails,
    top_role: Role.manager.rank(),  // so that a manager who leaves can be removed by another
  },
}

pub State is saved_state.Stored {
  keeps_members = true
  keeps_jobs = true
  staff_role = Role.staff.rank()  // The lowest rank for an export that takes `Staff`.

  // This runs after every change, whichever mutation or job made it. If a rule is broken, nothing
  // is saved. A rule that has a `proved require` is also proved for every mutation.
  fn rules(before: State, after: State, edit tx: saved_state.Tx) {
    State { names, stays } = after
    is_staff = tx.role >= Role.staff.rank()

    only_own_name = names.all_changes(before.names, (member_id, _, _) => member_id == tx.user_id)
    kept_names = tx.keeps_rule("only staff can set someone else's name", only_own_name or is_staff)
    proved require kept_names

    owned_by_guest = stays.all_changes(before.stays, (guest_id, _, stored) => {
      stored is none or stored?.owner == guest_id
    })

    kept_owners = tx.keeps_rule("a stay belongs to its guest", owned_by_guest)
    proved require kept_owners

    only_staff_check_in = stays.all_changes(before.stays, (_, old_stay, new_stay) => {
      is_staff or (old_stay is not none and new_stay is not none)
    })

    kept_check_ins = tx.keeps_rule("only staff can check a guest in or out", only_staff_check_in)
    proved require kept_check_ins

    // Staff see every room, so nobody may have both that role and a room, whichever comes first.
    no_guest_promoted =
      tx.members.new_roles().all(given => given.role < Role.staff.rank() or not stays.has(given.id))
    no_staff_checked_in = stays.all_changes(before.stays, (guest_id, old_stay, _) => {
      old_stay is not none or (tx.members.get(guest_id)?.role else 0) < Role.staff.rank()
    })

    tx.guard_rule("no guest is on the staff", no_guest_promoted and no_staff_checked_in)

    only_own_quiet = stays.all_changes(before.stays, (guest_id, old_stay, new_stay) => {
      guest_id == tx.user_id or new_stay is none or opened(new_stay).quiet == opened(old_stay).quiet
    })

    kept_quiet = tx.keeps_rule("only the guest can set her quiet hours", only_own_quiet)
    proved require kept_quiet

    author = Author { id: tx.user_id, role: roles.with_rank(tx.role) }
    now = clock.at(tx.now)
    only_own_work = stays.all_changes(before.stays, (_, old_stay, new_stay) => {
      new_stay is none or stay_rules.allow(author, opened(old_stay), opened(new_stay), now)
    })

    kept_work =
      tx.keeps_rule("only staff change errands, and each changes their own visits", only_own_work)
    proved require kept_work

    // These two catch a change that goes by an earlier time than the real one.
    is_up_to_date = stays.all_changes(
      before.stays,
      (_, _, new_stay) => stay_rules.is_up_to_date(opened(new_stay), now),
    )
    kept_rest =
      tx.keeps_rule("no visit is saved as claimed once quiet time has met it", is_up_to_date)
    proved require kept_rest

    only_ahead = stays.all_changes(
      before.stays,
      (_, old_stay, new_stay) => stay_rules.claims_only_ahead(
        opened(old_stay),
        opened(new_stay),
        now,
      ),
    )
    kept_ahead =
      tx.keeps_rule("no visit is newly claimed or added to once its time has passed", only_ahead)
    proved require kept_ahead

    only_once_open = stays.all_changes(before.stays, (_, old_stay, new_stay) => {
      stay_rules.finishes_only_once_open(opened(old_stay), opened(new_stay), now)
    })

    kept_windows =
      tx.keeps_rule("no visit is marked done before its windows have opened", only_once_open)
    proved require kept_windows

    stays_done = stays.all_changes(before.stays, (_, old_stay, new_stay) => {
      new_stay is none or stay_rules.keeps_what_was_done(opened(old_stay), opened(new_stay), now)
    })

    kept_done = tx.keeps_rule("a done visit stays done once its day is over", stays_done)
    proved require kept_done

    // This looks only at new claims, since an earlier release saved visits for the same time.
    one_at_a_time = stays.all_changes(before.stays, (guest_id, old_stay, new_stay) => {
      saved = opened(old_stay)
      opened(new_stay).visits.all(visit => {
        not stay_rules.is_new_claim(saved, visit) or has_its_time_alone(after, guest_id, visit, now)
      })
    })

    kept_apart = tx.keeps_rule("no claim is for a time when its holder is busy", one_at_a_time)
    proved require kept_apart
  }
}

// This is only for the rules. It's asked for each visit of a round, so it copies no stay.
fn has_its_time_alone(state: State, guest_id: Str, visit: Visit, now: When) -> Bool {
  claim result == state.is_alone_at_its_time(guest_id, visit, now)

  state.stays.all().all(row => {
    stored = row.value()
    stay = stored.read(private_rows.read_as(stored.owner)) else panic("its owner can read it")
    stay.visits.all(other => {
      not other.occupies(visit.staff_id, visit.when)
        or (row.key() == guest_id and other.id == visit.id)
        or stay.quiet.calls_off(other.when, now)
    })
  })
}

// This is only for the rules. They compare a new stay with an empty one, so that it can't arrive
// with a rule already broken.
fn opened(stored: Private<Stay>?) -> Stay {
  row = stored else return Stay { room: "0" }
  row.read(private_rows.read_as(row.owner)) else panic("its owner can read it")
}
