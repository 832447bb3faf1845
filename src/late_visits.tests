// What becomes of a claimed visit that's late when the room goes quiet. late_screens.tests has
// what the screens say of it until then.
import calls { Seen }
import test_tabs { BrowserTab, css }
import time { Date }
import server/scenarios { becomes_true, kill, start, wait }
import ../share/clock
import ./board
import ./center {
  Cast, Lags, ann_in_301, at_dawn, claiming_next, clock_time, enter, first_unfinished, race,
  room_day, seen_visit, set_quiet, today, tomorrow, wait_until,
}
import ./errands
import ./my_room { QuietHours }
import ./screens { knocks_today, listed_visits }
import ./visits

with scenarios

fn claim_next(cast: Cast) { cast.mei.send(claiming_next(cast.mei, cast.ann_id)) }

fn serve_breakfast(cast: Cast) {
  claim_next(cast)
  wait_until("07:30")
  cast.mei.send(Server.visits.finish(cast.ann_id, seen_visit(cast.mei, cast.ann_id)))
}

// Ann is quiet daily from 12:15 to 15:00, and Mei has claimed lunch and linens for 12:10.
fn lunch_just_before_quiet() -> Cast {
  it = ann_in_301(has_routine: true)
  set_quiet(it.ann, "12:15", "15:00")
  serve_breakfast(it)
  claim_next(it)
  it
}

// Gives a line such as "12:10 claimed" for each of Mei's unfinished visits.
fn unfinished(cast: Cast) -> List<Text> {
  stops = cast.mei.send(Server.board.my_round()).stops
  stops.map(stop => "{clock.text(stop.visit.when.slot)} {stop.visit.state.status.name}")
}

fn flagged(cast: Cast) -> List<Text> {
  room_day(cast.mei, cast.ann_id).agenda.flags
    .map(flag => "{flag.errand.item.name} {flag.reason.name}")
}

fn is_told_not_to_knock(tab: BrowserTab) -> Bool {
  tab.has_text(css("[role=alert]"), "Don't knock at room 301")
}

test "a rest calls off a late visit, and getting up doesn't bring it back" with test_tabs {
  at_dawn(() => {
    it = ann_in_301(has_routine: true)
    claim_next(it)
    wait_until("08:36")
    (guest, round) = (it.ann.open_tab("/"), it.mei.open_tab("/round"))
    expect round.texts(css(".trolley li")) == ["Breakfast × 1"]
    guest.click("2 hours")
    expect guest.is_visible("You're resting until 10:40.")
    expect guest.texts(css("h1")) == ["Next knock at 12:30"]
    expect knocks_today(guest)
      == ["12:30 Lunch Fresh linens Expected", "18:30 Dinner Trash pickup Expected"]
    expect becomes_true(5s, () => is_told_not_to_knock(round))
    expect round.count(css(".trolley")) == 0
    expect flagged(it) == ["breakfast overdue"]

    round.close()
    wait_until("08:45")
    guest.click("I'm up now")
    expect guest.is_visible("2 hours") and guest.texts(css("h1")) == ["Next knock at 12:30"]
    expect unfinished(it) == ["08:30 called_off"]
  })
}

test "open screens show a late visit called off when daily quiet hours begin" with test_tabs {
  at_dawn(() => {
    it = lunch_just_before_quiet()
    wait_until("12:14:50")
    (guest, round, desk) =
      (it.ann.open_tab("/"), it.mei.open_tab("/round"), it.mei.open_tab("/board"))
    expect guest.texts(css("h1")) == ["Next knock at 12:10"] and not is_told_not_to_knock(round)
    expect round.texts(css(".trolley li")) == ["Lunch × 1", "Fresh linens × 1"]

    wait_until("12:15:05")
    expect guest.texts(css("h1")) == ["Next knock at 16:00"]
    expect not guest.has_text(css("body"), "Mei is coming")
    expect is_told_not_to_knock(round) and round.count(css(".trolley")) == 0
    expect desk.texts(css(".flags .errand-label")) == ["Lunch 11:30–12:30"]
    expect listed_visits(desk) == [
      "16:00 Room 301 Fresh linens 09:00–16:00 Trash pickup 15:00–21:00",
      "18:30 Room 301 Dinner 17:30–18:30",
    ]
  })
}

test "a late visit that was called off is done if its holder had already been" with test_tabs {
  at_dawn(() => {
    it = lunch_just_before_quiet()
    wait_until("12:20")
    tab = it.mei.open_tab("/round")
    tab.click("I'd already been")
    tab.click("Board")
    expect tab.is_visible("Done (2)") and flagged(it).is_empty()
    expect listed_visits(tab) == ["18:30 Room 301 Dinner 17:30–18:30 Trash pickup 15:00–21:00"]
  })
}

test "someone else can claim a late visit's errands once it's called off, and then has them" {
  at_dawn(() => {
    it = lunch_just_before_quiet()
    wait_until("12:20")
    it.yu.send(claiming_next(it.yu, it.ann_id))
    expect it.yu.send(Server.board.my_round()).stops.map(stop => clock.text(stop.visit.when.slot))
      == ["16:00"]
    lunch = first_unfinished(it.mei)
    expect it.mei.send(Server.visits.finish(it.ann_id, lunch)) fails e
      and e.message == "Those errands have been claimed again since."
  })
}

// Moves the lunch that's flagged to just after Ann's quiet hours.
fn move_lunch(cast: Cast, day: Date) {
  lunch = Seen.of(room_day(cast.yu, cast.ann_id).agenda.flags[0].errand)
  three = clock_time("15:00")
  cast.yu.send(Server.errands.reschedule(cast.ann_id, lunch, day, three, three))
}

fn suggested_times(cast: Cast, day: Date) -> List<Text> {
  room_day(cast.mei, cast.ann_id, day).agenda.suggestions.map(it => clock.text(it.at))
}

test "an errand that was moved isn't brought again if its called-off visit had already been made"
    with test_tabs {
  day = each(today, tomorrow)
  at_dawn(() => {
    it = lunch_just_before_quiet()
    wait_until("12:20")
    move_lunch(it, day)
    tab = it.mei.open_tab("/round")
    tab.click("I'd already been")
    expect suggested_times(it, today) == ["18:30"]
    expect suggested_times(it, tomorrow) == ["08:30", "12:10", "18:30"]

    for step in ["Board", "Done (2)", "Undo room 301 at 12:10"] { tab.click(step) }
    expect suggested_times(it, day).has("15:00") and flagged(it).is_empty()
  })
}

test "a called-off visit can't be finished once its errand has been moved and claimed again" {
  at_dawn(() => {
    it = ann_in_301(has_routine: true)
    enter(it.yu, it.ann_id, :tea, "06:00", "06:15")
    claim_next(it)
    it.ann.send(Server.my_room.rest_now(30))
    tea = Seen.of(room_day(it.yu, it.ann_id).agenda.flags[0].errand)
    seven = clock_time("07:00")
    it.yu.send(Server.errands.reschedule(it.ann_id, tea, today, seven, seven))
    it.yu.send(claiming_next(it.yu, it.ann_id))
    called_off = first_unfinished(it.mei)
    expect it.mei.send(Server.visits.finish(it.ann_id, called_off)) fails e
      and e.message == "Those errands have been claimed again since."
  })
}

test "if someone claims a called-off visit's errands as its holder finishes it, only one has them" (
  lags: Lags,
) {
  set_time_limit(5m)
  at_dawn(() => {
    it = lunch_just_before_quiet()
    wait_until("12:20")
    lunch = first_unfinished(it.mei)
    hours = QuietHours { from: clock.slot("12:15"), until: clock.slot("15:00") }
    racing = [
      (copy it.mei, Server.visits.finish(it.ann_id, lunch)),
      (copy it.yu, claiming_next(it.yu, it.ann_id)),
      (copy it.ann, Server.my_room.remove_quiet_hours(hours)),
    ]

    simulate(only: [], () => {
      is_saved = race(racing, lags).map(reply => reply.status() == 200)
      expect is_saved[0] != is_saved[1] and is_saved[2]
      expect unfinished(it).join("") == if is_saved[0] { "" } else { "12:10 called_off" }
      held = room_day(it.yu, it.ann_id).agenda.visits.flat_map(visit => copy visit.errands)
      expect held.count(errand => errand.item is :linens) == 1
    })
  })
}

test "quiet hours that pass while the server is down call off a late visit for good" {
  at_dawn(() => {
    it = lunch_just_before_quiet()
    wait_until("12:12")
    kill()
    wait_until("15:05")
    start([])
    expect unfinished(it) == ["12:10 called_off"]
    hours = QuietHours { from: clock.slot("12:15"), until: clock.slot("15:00") }
    it.ann.send(Server.my_room.remove_quiet_hours(hours))
    expect unfinished(it) == ["12:10 called_off"]
    kill()
    start([])
    expect unfinished(it) == ["12:10 called_off"]
  })
}

test "a late visit that has met no quiet time stays claimed" with test_tabs {
  at_dawn(() => {
    it = ann_in_301(has_routine: true)
    set_quiet(it.ann, "13:00", "15:00")
    claim_next(it)
    wait_until("08:50")
    expect it.ann.open_tab("/").texts(css("h1")) == ["Next knock at 08:30"]
    round = it.mei.open_tab("/round")
    expect round.texts(css(".visit .badge")) == ["You", "Late"]
    round.click("Room 301 at 08:30 is done")
    expect seen_visit(it.mei, it.ann_id).value.status is :done
  })
}

test "a visit that's still to come outlasts a rest that ends before it" {
  at_dawn(() => {
    it = ann_in_301(has_routine: true)
    serve_breakfast(it)
    claim_next(it)
    wait_until("09:00")
    it.ann.send(Server.my_room.rest_now(60))
    times: [Literal] = ["09:30", "10:05", "12:35"]
    for time in times {
      wait_until(time)
      expect unfinished(it) == ["12:30 claimed"]
    }
  })
}
