// Plays generated shifts, in which people press the buttons that a room's screen offers them. A
// press from a fresh screen has to be saved. One that arrives late may be refused, but then has to
// change nothing, and never breaks a rule or panics.
import calls { ExportCall, Seen }
import server/scenarios { TestClient, stored_rows, wait }
import ../share/clock { Slot, When }
import ./account { signed_in }
import ./agenda { Agenda }
import ./board { RoomDetail }
import ./center {
  adding, at_dawn, checked_in, claiming_errands, claiming_round, handing_back_day, hired, room_day,
  stretch_of, undoing, wait_until,
}
import ./errands
import ./my_room
import ./round_plan { Stretch }
import ./visits

type Button =
  | add
  | add_daily
  | remove
  | reschedule
  | retime_daily
  | stop_daily
  | claim_visit
  | claim_round
  | take_along
  | finish
  | undo
  | hand_back
  | hand_back_day

// Which person, which of the things on the screen, or how many hours.
type Choice = Int where 0 <= it <= 5

data Press { button: Button, who: Choice, which: Choice, is_for_tomorrow: Bool }

type Step = press(Press) | press_late(Press) | deliver_oldest | rest(Choice) | pass(Choice)
type Steps = List<Step> where 10 <= it.size <= 30

fn pick<T: Copy>(things: [T], which: Choice) -> T? { things.get(which % max(things.size, 1)) }

// A window that's still open, and that often meets another.
fn open_window(screen: RoomDetail, hours: Choice) -> (Slot, Slot) {
  first = if screen.board.day == screen.board.now.day { screen.board.now.slot } else { 84 }
  (first, min(first + 36 * hours, 287))
}

// Returns what the button sends, or none if the screen has no such button.
fn call_for(press: Press, staff: TestClient, guest_id: Str) -> ExportCall<()>? {
  now = staff.send(Server.board.show(none)).now
  day = clock.days_after(now.day, if press.is_for_tomorrow { 1 } else { 0 })
  screen = staff.send(Server.board.one_room(guest_id, day))
  Agenda { suggestions, visits, flags, .. } = screen.board.rooms[0].agenda
  (earliest, latest) = open_window(screen, press.which)
  (from, until) = (clock.time_of(earliest), clock.time_of(latest))
  waiting = flags.map(it => it.errand) + suggestions.flat_map(it => copy it.errands)
  own = visits.filter(it => it.is_mine and it.state.status is :claimed)
  match press.button {
    :add | :add_daily => adding(guest_id, :tea, earliest, latest, day, press.button is :add_daily)
    :remove => Server.errands.remove(guest_id, Seen.of(try pick(waiting, press.which)))
    :reschedule =>
      Server.errands.reschedule(guest_id, Seen.of(try pick(waiting, press.which)), day, from, until)
    :retime_daily | :stop_daily => {
      held = claimed_errand_ids(staff, guest_id, now)
      daily = Seen.of(try pick(screen.daily.filter(it => not held.has(it.id)), press.which))
      if press.button is :stop_daily { return Server.errands.stop_daily(guest_id, daily) }
      Server.errands.retime_daily(guest_id, daily, from, until)
    }
    :claim_visit => {
      suggestion = try pick(suggestions, press.which)
      at = suggestion.earlier.get(press.which) else try suggestion.free_at
      claiming_errands(guest_id, suggestion.errands, at, day)
    }
    :claim_round => {
      stretch = Stretch { ..stretch_of(day: day), from: earliest, until: 287 }
      plan = staff.send(Server.round_plan.show(stretch))
      if plan.visits.is_empty() { return none }
      claiming_round(plan)
    }
    :hand_back_day => handing_back_day(staff, day)
    :take_along => {
      visit = try pick(own.filter(it => not it.offers.is_empty()), press.which)
      Server.visits.take_along(guest_id, visit.state.id, visit.offers[0].id)
    }
    :finish => {
      visit = try pick(own.filter(it => it.opens <= now), press.which)
      Server.visits.finish(guest_id, Seen.of(visit.state))
    }
    :undo => {
      visit =
        try pick(visits.filter(it => it.may_hand_back and it.state.status is :done), press.which)
      undoing(guest_id, Seen.of(visit.state))
    }
    :hand_back => {
      visit = try pick(visits.filter(it => it.may_hand_back), press.which)
      Server.visits.hand_back(guest_id, Seen.of(visit.state))
    }
  }
}

fn both_days(staff: TestClient, guest_id: Str, now: When) -> List<Agenda> {
  [0, 1].map(ahead => room_day(staff, guest_id, clock.days_after(now.day, ahead)).agenda)
}

fn claimed_errand_ids(staff: TestClient, guest_id: Str, now: When) -> List<Text> {
  listed = both_days(staff, guest_id, now).flat_map(it => copy it.visits)
  listed
    .filter(it => it.state.status is :claimed)
    .flat_map(it => it.errands.map(errand => errand.id))
}

fn expect_no_errand_twice(staff: TestClient, guest_id: Str) {
  for shown in both_days(staff, guest_id, staff.send(Server.board.show(none)).now) {
    listed = shown.visits.flat_map(it => it.errands + it.offers)
      + shown.suggestions.flat_map(it => copy it.errands)
      + shown.flags.map(it => it.errand)
    expect Set.of(listed.map(it => (it.id, it.day))).size == listed.size
  }
}

// Returns the buttons that were pressed on a fresh screen.
fn play_shift(steps: [Step]) -> Set<Button> {
  var pressed = Set<Button>()
  at_dawn(() => {
    people = [hired("mei"), signed_in("admin")]
    (ann, ann_id) = checked_in(people[0], "ann", "301", has_routine: true)
    wait_until("07:30")
    var on_the_way = Deque<(TestClient, ExportCall<()>)>()
    for step in steps {
      match step {
        :press(press) => if call_for(press, people[press.who % 2], ann_id) is some(call) {
          people[press.who % 2].send(call)
          pressed.add(press.button)
        }
        :press_late(press) => if call_for(press, people[press.who % 2], ann_id) is some(call) {
          on_the_way.push_back((copy people[press.who % 2], call))
        }
        :deliver_oldest => if on_the_way.pop_front() is some((sender, call)) {
          deliver_late(sender, call)
        }
        :rest(length) => ann.send(Server.my_room.rest_now(30 + 30 * length))
        :pass(hours) => wait(20m + 3h * hours, jumps: 2)
      }

      expect_no_errand_twice(people[0], ann_id)
    }

    while on_the_way.pop_front() is some((sender, call)) { deliver_late(sender, call) }
    expect_no_errand_twice(people[0], ann_id)
  })

  pressed
}

fn deliver_late(sender: TestClient, call: ExportCall<()>) {
  saved = stored_rows("stays")
  _ = sender.send(call) catch refusal {
    expect refusal.kind is :invalid | :not_found or refusal.code == "changed_elsewhere"
    expect stored_rows("stays") == saved
  }
}

// This leaves a claimed visit with an errand on offer, so that every button but Undo is there
// from the start.
const opening: List<Step> = [
  :press(Press { button: :claim_visit, who: 0, which: 0, is_for_tomorrow: false }),
  :press(Press { button: :add, who: 1, which: 1, is_for_tomorrow: false }),
]

test "every button is there once a shift has opened, and works" with scenarios {
  button = each(Button.all)
  press = Press { button, who: 0, which: 0, is_for_tomorrow: false }
  first: List<Step> = if button is :undo {
    [:press(Press { ..press, button: :finish })]
  } else {
    []
  }

  expect play_shift(opening + first + [Step.press(press)]).has(button)
}

test "a fresh press is saved, and a late one is saved or changes nothing" (steps: Steps)
    with scenarios {
  set_time_limit(5m)
  _ = play_shift(opening + steps)
}
