// What the server saves, and the rules that every change has to follow. Rows are held in memory,
// and each change is synced to a log on disk before the reply is sent.
import server/members
import server/private_rows { Private }
import server/saved_state { Tx }
import server/store
import ../share/clock { When }
import ./roles { Role }
import ./stay { Stay }
import ./stay_rules { Author }
import ./visit { Visit }

// A form shows the message that follows each `where`.
pub type UserName = Text
  where not it.is_blank() and it.char_count() <= 100, "Enter a name of up to 100 characters."

pub type State {
  // By user id. Show these to others, and not email addresses.
  pub names: store.Table<Text, UserName> = store.Table(),

  // By the guest's user id. Only access.stet can look inside one.
  pub stays: store.Table<Text, Private<Stay>, store.InMemory, StayIndexes> = store.Table(),
}

pub State is store.Tables

// For claims: a guest's stay as it's saved, or an empty one if she has none.
pub spec fn State.saved_stay(self, guest_id: Str) -> Stay { opened(@stays.row(guest_id)) }

// For claims: the same stay as it stands at `now`, which is how access.stet opens it.
pub spec fn State.stay_at(self, guest_id: Str, now: When) -> Stay {
  @saved_stay(guest_id).as_of(now)
}

// For claims: whether that person is due at some room then. In every claim, she's free if she isn't
// busy. A late visit keeps her busy at its own time, until quiet time calls it off.
pub spec fn State.is_busy(self, staff_id: Str, when: When, now: When) -> Bool {
  any guest_id: Text { @stay_at(guest_id, now).expects(staff_id, when) }
}

// For claims: whether its holder would be free but for this visit to that guest. `is_busy` is asked
// before a claim, and this after it, when the visit itself makes her busy.
pub spec fn State.is_alone_at_its_time(self, guest_id: Str, visit: Visit, now: When) -> Bool {
  every other_id: Text {
    every other in @stay_at(other_id, now).visits {
      if other.status is :claimed
          and other.staff_id == visit.staff_id
          and other.when == visit.when {
        other_id == guest_id and other.id == visit.id
      }
    }
  }
}

pub fn State.save_stay(edit self, guest_id: Str, take stay: Stay) {
  claim identical(@saved_stay(guest_id), old stay)

  @stays.put(guest_id, Private(guest_id, stay))
}

pub data StayIndexes { room: store.Index<Text> }

pub StayIndexes is store.Indexes<Text, Private<Stay>> {
  fn add_keys(edit self, _guest_id: Text, stored: Private<Stay>) {
    @room.add_unique(stored.read_for_index(@room).room)
  }
}

pub const database = saved_state.Database<State>.new()

// Users sign in with an email address that they've shown is theirs. Their session is in a cookie.
pub const store_options: saved_state.Options = saved_state.Options {
  members: members.Options {
    token_transport: :cookie,
    names: :confirmed_emails,
    top_role: Role.manager.rank(),  // so that a manager who leaves can be removed by another
  },
}

pub State is saved_state.Stored {
  keeps_members = true
  keeps_jobs = true
  staff_role = Role.staff.rank()  // The lowest rank for an export that takes `Staff`.

  // This runs after every change, whichever mutation or job made it. If a rule is broken, nothing
  // is saved. A rule that has a `proved require` is also proved for every mutation. Keep one
  // such rule here, since only then does the prover pass on those of the functions that it calls.
  fn rules(before: State, after: State, edit tx: Tx) {
    State { names, stays: _ } = after  // A new table won't compile until it's listed here.
    only_own_name = tx.keeps_rule(
      "only staff can set someone else's name",
      is_by_staff(tx) or names.all_changes(before.names, (id, _, _) => id == tx.user_id),
    )
    proved require only_own_name

    rules_for_check_ins(before, after, edit tx)
    rules_for_authors(before, after, edit tx)
    rules_for_visit_times(before, after, edit tx)
  }
}

// Who may have a stay, and who begins and ends it.
fn rules_for_check_ins(before: State, after: State, edit tx: Tx) {
  owned_by_guest = tx.keeps_rule(
    "a stay belongs to its guest",
    after.stays.all_changes(before.stays, (id, _, row) => row is none or row?.owner == id),
  )
  proved require owned_by_guest

  only_staff_check_in = tx.keeps_rule(
    "only staff can check a guest in or out",
    is_by_staff(tx) or after.stays.all_changes(before.stays, (_, old_row, new_row) => {
      old_row is not none and new_row is not none
    }),
  )
  proved require only_staff_check_in

  tx.guard_rule("no guest is on the staff", keeps_guests_off_the_staff(before, after, tx))
}

// Who may change each part of a stay.
fn rules_for_authors(before: State, after: State, edit tx: Tx) {
  (author, now) = (Author { id: tx.user_id, role: roles.with_rank(tx.role) }, clock.at(tx.now))
  only_own_quiet = tx.keeps_rule(
    "only the guest can set her quiet hours",
    all_saves(before, after, (id, saved, stay) => id == author.id or stay.quiet == saved.quiet),
  )
  proved require only_own_quiet

  only_own_work = tx.keeps_rule(
    "only staff change errands, and each changes their own visits",
    all_saves(before, after, (_, saved, stay) => stay_rules.allow(author, saved, stay, now)),
  )
  proved require only_own_work
}

// When a visit may be claimed or done, whoever asks.
fn rules_for_visit_times(before: State, after: State, edit tx: Tx) {
  now = clock.at(tx.now)

  // These two catch a change that goes by an earlier time than the real one.
  is_up_to_date = tx.keeps_rule(
    "no visit is saved as claimed once quiet time has met it",
    all_saves(before, after, (_, _, stay) => stay_rules.is_up_to_date(stay, now)),
  )
  proved require is_up_to_date

  only_ahead = tx.keeps_rule(
    "no visit is newly claimed or added to once its time has passed",
    all_saves(before, after, (_, saved, stay) => stay_rules.claims_only_ahead(saved, stay, now)),
  )
  proved require only_ahead

  only_once_open = tx.keeps_rule(
    "no visit is marked done before its windows have opened",
    all_saves(before, after, (_, saved, stay) => {
      stay_rules.finishes_only_once_open(saved, stay, now)
    }),
  )
  proved require only_once_open

  stays_done = tx.keeps_rule(
    "a done visit stays done once its day is over",
    all_saves(before, after, (_, saved, stay) => stay_rules.keeps_what_was_done(saved, stay, now)),
  )
  proved require stays_done

  one_at_a_time = tx.keeps_rule(
    "no claim is for a time when its holder is busy",
    all_saves(before, after, (id, saved, stay) => {
      claims_only_when_free(after, id, saved, stay, now)
    }),
  )
  proved require one_at_a_time
}

// ## Only for the rules, since these can look inside any stay

fn is_by_staff(tx: Tx) -> Bool { tx.role >= Role.staff.rank() }

// Whether each stay that the change saves passes this test, which is given its guest's id, and the
// stay as it was saved before and is to be now. A check-out saves none.
inline fn all_saves(before: State, after: State, passes: fn(Str, Stay, Stay) -> Bool) -> Bool {
  after.stays.all_changes(before.stays, (guest_id, old_row, new_row) => {
    new_row is none or passes(guest_id, opened(old_row), opened(new_row))
  })
}

// Staff see every room, so nobody may have both that role and a room, whichever comes first.
fn keeps_guests_off_the_staff(before: State, after: State, tx: Tx) -> Bool {
  tx.members.new_roles().all(it => it.role < Role.staff.rank() or not after.stays.has(it.id))
    and after.stays.all_changes(before.stays, (guest_id, old_row, _) => {
      old_row is not none or (tx.members.get(guest_id)?.role else 0) < Role.staff.rank()
    })
}

// This looks only at new claims, since an earlier release saved visits for the same time.
fn claims_only_when_free(after: State, guest_id: Str, saved: Stay, stay: Stay, now: When) -> Bool {
  stay.visits.all(visit => {
    not stay_rules.is_new_claim(saved, visit) or has_its_time_alone(after, guest_id, visit, now)
  })
}

// This is asked for each visit of a round, so it copies no stay.
fn has_its_time_alone(state: State, guest_id: Str, visit: Visit, now: When) -> Bool {
  claim result == state.is_alone_at_its_time(guest_id, visit, now)

  state.stays.all().all(row => {
    stored = row.value()
    stay = stored.read(private_rows.read_as(stored.owner)) else panic("its owner can read it")
    stay.visits.all(other => {
      not other.occupies(visit.staff_id, visit.when)
        or (row.key() == guest_id and other.id == visit.id)
        or stay.quiet.calls_off(other.when, now)
    })
  })
}

const no_stay: Stay = Stay { room: "0" }

// The rules compare a new stay with an empty one, so that it can't arrive with one already broken.
fn opened(stored: Private<Stay>?) -> read Stay {
  row = stored else return no_stay
  row.read(private_rows.read_as(row.owner)) else panic("its owner can read it")
}
