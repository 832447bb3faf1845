// These tests break each rule in `State.rules` on purpose. The mutations never do, so nothing else
// would notice if a rule were weakened or removed.

import time { Date }
import ../share/clock
import ./busy
import ./claiming
import ./errand { Errand }
import ./visit { Status }
import ./quiet { monday, on, period, tuesday, Quiet }
import ./stay { RoomNumber, entry, sample_stay }

// Mei has claimed Ann's visit at noon, and Ann is quiet from 13:00 to 14:00.
fn anns_stay() -> Stay {
  var stay = Stay { ..sample_stay(), quiet: Quiet { daily: [period("13:00", "14:00")] } }
  claiming.claim_visit(
    edit stay,
    "1",
    "mei",
    on(monday, "12:00"),
    ["lunch", "linens"],
    on(monday, "08:00"),
  )
  stay
}

// Returns whether the rules let this user make this edit, in a State that has Ann's stay.
fn is_allowed(
  user_id: Str,
  role: Role,
  make_edit: fn(edit State),
  at: Literal = "08:00",
  saved: Stay = anns_stay(),
  day: Date = monday,
) -> Bool {
  var before = State {}
  before.stays.insert("ann", Private("ann", saved))
  now = day.at(clock.time_of(clock.slot(at))) - 8h
  var after = copy before, tx = saved_state.fake_tx(user_id, now, role.rank())
  make_edit(edit after)
  saved_state.run_rules(before, after, edit tx)
  tx.broken_rule is none
}

const everyone: List<(Text, Role)> = [
  ("ann", :guest), ("bo", :guest), ("mei", :staff), ("yu", :staff), ("lin", :manager),
]

// Returns the people whom the rules let make this edit to Ann's stay.
fn who_may(make_edit: fn(edit Stay), at: Literal = "08:00") -> List<Text> {
  var stay = anns_stay()
  make_edit(edit stay)
  allowed = everyone.filter(
    ((id, role)) => is_allowed(
      id,
      role,
      current => current.stays.put("ann", Private("ann", stay)),
      at: at,
    )
  )
  allowed.map(((id, _)) => id)
}

test "only staff can set someone else's name" {
  expect is_allowed("ann", :guest, current => current.names.put("ann", "Ann"))
  expect not is_allowed("bo", :guest, current => current.names.put("ann", "Ann"))
  expect is_allowed("mei", :staff, current => current.names.put("ann", "Ann"))
}

test "a stay belongs to its guest" {
  stay = Stay { room: "302" }
  expect not is_allowed("mei", :staff, current => current.stays.put("bo", Private("ann", stay)))
}

test "only staff can check a guest in or out" {
  bos_stay = Private("bo", Stay { room: "302" })
  expect is_allowed("mei", :staff, current => current.stays.put("bo", bos_stay))
  expect not is_allowed("bo", :guest, current => current.stays.put("bo", bos_stay))
  expect is_allowed("mei", :staff, current => current.stays.remove("ann"))
  expect not is_allowed("ann", :guest, current => current.stays.remove("ann"))
}

test "no change puts a guest on the staff, whether it checks her in or she has a room already" {
  (role, had_room) = (each(Role.all), each(false, true))
  var before = State {}, after = State {}
  var tx = saved_state.fake_tx("lin", Clock.now(), Role.manager.rank())
  id = members.add_account(edit tx, "bo@example.com", members.no_password(), database).id
  members.set_role(edit tx, id, role.rank(), members.allowed_by_app(), database)
  if had_room { before.save_stay(id, Stay { room: "302" }) }
  after.save_stay(id, Stay { room: "302" })
  saved_state.run_rules(before, after, edit tx)
  expect (tx.broken_rule is none) == (role is :guest)
}

test "only the guest sets her quiet hours, even if that calls off a visit" {
  quiet = Quiet { daily: [each(period("12:00", "13:00"), period("22:00", "07:00"))] }
  expect who_may(stay => stay.set_quiet(quiet, on(monday, "08:00"))) == ["ann"]
  already_quiet = Private("bo", Stay { room: "302", quiet })
  expect not is_allowed("lin", :manager, current => current.stays.put("bo", already_quiet))
}

test "only staff change a room's number or its errands" {
  expect who_may(stay => { stay.room = "302" }) == ["mei", "yu", "lin"]
  expect who_may(stay => { stay.entries = [] }) == ["mei", "yu", "lin"]
}

test "staff claim a visit only in their own name" {
  claimer = each("yu", "ann")
  tomorrow = on(clock.days_after(monday, 1), "12:00")
  allowed = who_may(
    stay => claiming.claim_visit(edit stay, "2", claimer, tomorrow, ["lunch"], tomorrow) catch _ {
      panic("it's free")
    }
  )
  expect allowed.join("") == if claimer == "yu" { "yu" } else { "" }
}

test "only whoever claimed a visit changes it, but a manager can hand it back too" {
  expect who_may(stay => { stay.visits[0].status = each(:done, :called_off) }, at: "11:30")
    == ["mei"]
  expect who_may(stay => { stay.visits[0].staff_id = "yu" }).is_empty()
  expect who_may(stay => { stay.visits = [] }) == ["mei", "lin"]
}

test "anyone's change can save a late visit as called off, but only once quiet hours have begun" {
  expect who_may(stay => { stay.visits[0].status = :called_off }, at: "12:55") == ["mei"]
  expect who_may(stay => { stay.visits[0].status = :called_off }, at: "13:00").size == everyone.size
}

test "a guest can't bring a late visit back by removing the quiet hours that called it off" {
  expect who_may(stay => { stay.quiet = Quiet {} }, at: "12:55") == ["ann"]
  expect who_may(stay => { stay.quiet = Quiet {} }, at: "13:00").is_empty()
}

test "no change saves a late visit as claimed once quiet hours have begun, even its holder's" {
  expect who_may(stay => { stay.room = "302" }, at: "12:55") == ["mei", "yu", "lin"]
  expect who_may(stay => { stay.room = "302" }, at: "13:00").is_empty()
}

test "a visit can't be moved to a time that has passed, or added to once it's late" {
  expect who_may(stay => { stay.visits[0].when = on(monday, "11:30") }, at: "11:30") == ["mei"]
  expect who_may(stay => { stay.visits[0].when = on(monday, "11:30") }, at: "11:35").is_empty()
  towels = entry(:towels, "09:00", "18:00").errand
  expect who_may(stay => stay.visits[0].errands.push(towels), at: "12:00") == ["mei"]
  expect who_may(stay => stay.visits[0].errands.push(towels), at: "12:05").is_empty()
}

fn anns_stay_done() -> Stay {
  var stay = anns_stay()
  stay.visits[0].status = :done
  stay
}

// Returns whether the rules let this user claim Ann's done visit again, with this edit to it.
fn may_put_back(user_id: Str, role: Role, at: Literal, make_edit: fn(edit Visit)) -> Bool {
  var stay = anns_stay(), visit = copy anns_stay().visits[0]
  make_edit(edit visit)
  stay.visits = [visit]
  is_allowed(user_id, role, it => it.save_stay("ann", stay), at: at, saved: anns_stay_done())
}

test "only its holder puts a done visit back, and not once quiet hours have met it" {
  (id, role) = each(everyone)
  expect may_put_back(id, role, each("11:30", "12:55"), _ => {}) == (id == "mei")
  expect not may_put_back(id, role, each("13:00", "14:00"), _ => {})
}

test "a done visit whose time has passed is put back only just as it was" {
  towels = entry(:towels, "09:00", "18:00").errand
  expect not may_put_back("mei", :staff, "12:30", visit => { visit.when = on(monday, "12:05") })
  expect not may_put_back("mei", :staff, "12:30", visit => visit.errands.push(towels))
  expect not may_put_back("mei", :staff, "12:30", visit => { visit.errands = [towels] })
  expect not may_put_back("lin", :manager, "12:30", visit => { visit.staff_id = "lin" })
}

test "neither yesterday's done visit nor a late one that's called off is put back" {
  var saved = anns_stay_done()
  expect stay_rules.claims_only_ahead(saved, anns_stay(), on(monday, "23:55"))
  expect not stay_rules.claims_only_ahead(saved, anns_stay(), on(tuesday, "00:00"))
  saved.visits[0].status = :called_off
  expect not stay_rules.claims_only_ahead(saved, anns_stay(), on(monday, "12:05"))
}

test "once its day is over, nothing but a check-out removes or changes a done visit" {
  (id, role) = each(("mei", Role.staff), ("lin", Role.manager))
  saved = anns_stay_done()
  done = copy saved.visits[0]
  changes: List<List<Visit>> = [
    [],
    [Visit { ..done, status: :called_off }],
    [Visit { ..done, errands: [copy done.errands[0]] }],
    [Visit { ..done, when: on(monday, "11:30") }],
  ]

  for visits in changes {
    stay = Stay { ..saved, visits }
    expect is_allowed("mei", :staff, it => it.save_stay("ann", stay), at: "23:55", saved: saved)
    expect not is_allowed(
      id,
      role,
      it => it.save_stay("ann", stay),
      at: "00:00",
      saved: saved,
      day: tuesday,
    )
  }

  moved = Stay { ..saved, room: "302" }
  expect is_allowed(id, role, it => it.save_stay("ann", moved), saved: saved, day: tuesday)
  expect is_allowed(id, role, it => it.stays.remove("ann"), saved: saved, day: tuesday)
}

test "no change marks a visit done before the last of its windows has opened" {
  expect who_may(stay => { stay.visits[0].status = :done }, at: "11:25").is_empty()
  expect who_may(stay => { stay.visits[0].status = :done }, at: "11:30") == ["mei"]
}

test "a visit that an earlier release saved as done too soon stays done, and holds up no change" {
  var saved = anns_stay()
  saved.visits[0].status = :done
  moved = Stay { ..saved.as_of(on(monday, "08:00")), room: "302" }
  expect moved.visits == saved.visits
  expect is_allowed("yu", :staff, current => current.save_stay("ann", moved), saved: saved)
}

// Bo's room is like Ann's, but nobody has claimed its visit.
fn may_claim_for_bo(staff_id: Str, at: Literal, anns: Status = :claimed) -> Bool {
  var saved = anns_stay(), bos = Stay { ..sample_stay(), room: "302" }
  saved.visits[0].status = anns
  now = on(monday, "08:00")
  claiming.claim_visit(edit bos, "2", staff_id, on(monday, at), ["lunch", "linens"], now)
  is_allowed(staff_id, :staff, current => current.save_stay("bo", bos), saved: saved)
}

test "no change claims a visit for a time when its holder is due at another room" {
  expect not may_claim_for_bo("mei", "12:00")
  expect may_claim_for_bo("yu", "12:00") and may_claim_for_bo("mei", each("11:55", "12:05"))
  expect may_claim_for_bo("mei", "12:00", anns: each(:done, :called_off))
}

test "no change gives someone two visits to one room at the same time" {
  errands: List<Errand> = [entry(:towels, "09:00", "18:00").errand]
  at: Literal = each("12:00", "12:05")
  second = Visit { id: "2", when: on(monday, at), errands, staff_id: "mei" }
  expect who_may(stay => stay.visits.push(second)).is_empty() == (at == "12:00")
}

// Makes Mei's edit to one stay at 11:30, and returns whether the rules let it be saved.
fn saves(edit state: State, guest_id: Str, stay: Stay) -> Bool {
  var after = copy state
  var tx = saved_state.fake_tx(
    "mei",
    monday.at(clock.time_of(clock.slot("11:30"))) - 8h,
    Role.staff.rank(),
  )
  after.save_stay(guest_id, stay)
  saved_state.run_rules(state, after, edit tx)
  if tx.broken_rule is none { state = after }
  tx.broken_rule is none
}

fn claimed_by_mei(room: RoomNumber, at: Literal) -> Stay {
  var stay = Stay { ..sample_stay(), room }
  claiming.claim_visit(
    edit stay,
    room,
    "mei",
    on(monday, at),
    ["lunch", "linens"],
    on(monday, "08:00"),
  )
  stay
}

test "a late visit at the same time keeps a done one from being put back, until it's called off" {
  (quiet_from, is_called_off): (Literal, Bool) = each(("11:30", true), ("11:35", false))
  errands: List<Errand> = [entry(:towels, "09:00", "18:00").errand]
  visit = Visit { id: "1", when: on(monday, "11:00"), errands, staff_id: "mei" }
  quiet = Quiet { daily: [period(quiet_from, "14:00")] }
  var state = State {}
  state.save_stay("301", Stay { room: "301", visits: [Visit { ..visit, status: :done }] })
  state.save_stay("302", Stay { room: "302", quiet, visits: [Visit { ..visit, id: "2" }] })
  expect saves(edit state, "301", Stay { room: "301", visits: [visit] }) == is_called_off
}

test "two visits that an earlier release saved for one time both work, and keep her busy" {
  now = on(monday, "11:30")
  rooms: [RoomNumber; 2] = each(["301", "302"], ["302", "301"])
  var state = State {}
  for room in rooms { state.save_stay(room, claimed_by_mei(room, "12:30")) }

  for room in rooms {
    stays = rooms.map(it => (Text(it), opened(state.stays.get(it)).as_of(now)))
    diary = busy.diary(stays, "mei", monday)
    expect not diary.is_free(clock.slot("12:30")) and diary.is_free(clock.slot("12:25"))
    expect not saves(edit state, "303", claimed_by_mei("303", "12:30"))
    expect saves(edit state, "303", claimed_by_mei("303", "12:25"))

    var stay = copy opened(state.stays.get(room))
    stay.entries.push(entry(:water, "11:00", "13:00"))
    claiming.take_along(edit stay, 0, "water", now)
    expect saves(edit state, room, stay)
    claiming.finish(edit stay, 0, now)
    expect saves(edit state, room, stay)
  }

  expect saves(edit state, "303", claimed_by_mei("303", "12:30"))
}

test "a room can't be saved with two guests" {
  var state = State {}
  state.save_stay("ann", Stay { room: "301" })
  expect not state.stays.has_conflict("bo", Private("bo", Stay { room: "302" }))
  expect state.stays.has_conflict("bo", Private("bo", Stay { room: "301" }))
}
