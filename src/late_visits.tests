// What becomes of a claimed visit that's late when the room goes quiet.
import calls { Seen }
import test_tabs { BrowserTab, css }
import time { Date }
import server/scenarios { TestClient, becomes_true, kill, start, wait }
import ../share/clock
import ../share/items { Item }
import ./board
import ./center {
  Lags, at_dawn, checked_in, claiming_next, clock_time, enter, first_unfinished, hired, race,
  room_day, seen_visit, set_quiet, today, tomorrow, wait_until,
}
import ./errands
import ./my_room { QuietHours }
import ./screens { knocks_today, listed_visits }
import ./visit { Status }
import ./visits

with scenarios

// Mei is on the staff, and Ann is in room 301 with the usual routine.
data Cast { mei: TestClient, ann: TestClient, ann_id: Text }

fn cast() -> Cast {
  mei = hired("Mei")
  (ann, ann_id) = checked_in(mei, "Ann", "301", has_routine: true)
  Cast { mei, ann, ann_id }
}

fn Cast.claim_next(self) { @mei.send(claiming_next(@mei, @ann_id)) }

fn Cast.serve_breakfast(self) {
  @claim_next()
  wait_until("07:30")
  @mei.send(Server.visits.finish(@ann_id, seen_visit(@mei, @ann_id)))
}

// Ann is quiet daily from 12:15 to 15:00, and Mei has claimed lunch and linens for 12:10.
fn lunch_just_before_quiet() -> Cast {
  it = cast()
  set_quiet(it.ann, "12:15", "15:00")
  it.serve_breakfast()
  it.claim_next()
  it
}

// Gives a line such as "12:10 claimed" for each of Mei's visits.
fn Cast.round(self) -> List<Text> {
  stops = @mei.send(Server.board.my_round()).stops
  stops.map(stop => "{clock.text(stop.visit.when.slot)} {stop.visit.state.status.name}")
}

fn Cast.flagged(self) -> List<Text> {
  room_day(@mei, @ann_id).agenda.flags.map(flag => "{flag.errand.item.name} {flag.reason.name}")
}

fn is_told_not_to_knock(tab: BrowserTab) -> Bool {
  tab.has_text(css("[role=alert]"), "Don't knock at room 301")
}

test "a rest calls off a late visit, and getting up doesn't bring it back" with test_tabs {
  at_dawn(() => {
    it = cast()
    it.claim_next()
    wait_until("08:36")
    (guest, round) = (it.ann.open_tab("/"), it.mei.open_tab("/round"))
    expect round.texts(css(".trolley li")) == ["Breakfast × 1"]
    guest.click("2 hours")
    expect guest.is_visible("You're resting until 10:40.")
    expect guest.texts(css("h1")) == ["Next knock at 12:30"]
    expect knocks_today(guest)
      == ["12:30 Lunch Fresh linens Expected", "18:30 Dinner Trash pickup Expected"]
    expect becomes_true(5s, () => is_told_not_to_knock(round))
    expect round.count(css(".trolley")) == 0
    expect it.flagged() == ["breakfast overdue"]

    round.close()
    wait_until("08:45")
    guest.click("I'm up now")
    expect guest.is_visible("2 hours") and guest.texts(css("h1")) == ["Next knock at 12:30"]
    expect it.round() == ["08:30 called_off"]
  })
}

test "open screens show a late visit called off when daily quiet hours begin" with test_tabs {
  at_dawn(() => {
    it = lunch_just_before_quiet()
    wait_until("12:14:50")
    (guest, round, desk) =
      (it.ann.open_tab("/"), it.mei.open_tab("/round"), it.mei.open_tab("/board"))
    expect guest.texts(css("h1")) == ["Next knock at 12:10"] and not is_told_not_to_knock(round)
    expect round.texts(css(".trolley li")) == ["Lunch × 1", "Fresh linens × 1"]

    wait_until("12:15:05")
    expect guest.texts(css("h1")) == ["Next knock at 16:00"]
    expect not guest.has_text(css("body"), "Mei is coming")
    expect is_told_not_to_knock(round) and round.count(css(".trolley")) == 0
    expect desk.texts(css(".flags .errand-label")) == ["Lunch 11:30–12:30"]
    expect listed_visits(desk) == [
      "16:00 Room 301 Fresh linens 09:00–16:00 Trash pickup 15:00–21:00",
      "18:30 Room 301 Dinner 17:30–18:30",
    ]
  })
}

test "a late visit that was called off is done if its holder had already been" with test_tabs {
  at_dawn(() => {
    it = lunch_just_before_quiet()
    wait_until("12:20")
    tab = it.mei.open_tab("/round")
    tab.click("I'd already been")
    tab.click("Board")
    expect tab.is_visible("Done (2)") and it.flagged().is_empty()
    expect listed_visits(tab) == ["18:30 Room 301 Dinner 17:30–18:30 Trash pickup 15:00–21:00"]
  })
}

test "someone else can claim a late visit's errands once it's called off, and then has them" {
  at_dawn(() => {
    (it, yu) = (lunch_just_before_quiet(), hired("Yu"))
    wait_until("12:20")
    yu.send(claiming_next(yu, it.ann_id))
    expect yu.send(Server.board.my_round()).stops.map(stop => clock.text(stop.visit.when.slot))
      == ["16:00"]
    lunch = first_unfinished(it.mei)
    expect it.mei.send(Server.visits.finish(it.ann_id, lunch)) fails e
      and e.message == "Those errands have been claimed again since."
  })
}

// Moves the lunch that's flagged to just after Ann's quiet hours.
fn Cast.move_lunch(self, desk: TestClient, day: Date) {
  lunch = Seen.of(room_day(desk, @ann_id).agenda.flags[0].errand)
  three = clock_time("15:00")
  desk.send(Server.errands.reschedule(@ann_id, lunch, day, three, three))
}

fn Cast.suggested_times(self, day: Date) -> List<Text> {
  room_day(@mei, @ann_id, day).agenda.suggestions.map(it => clock.text(it.at))
}

test "an errand that was moved isn't brought again if its called-off visit had already been made"
    with test_tabs {
  day = each(today, tomorrow)
  at_dawn(() => {
    it = lunch_just_before_quiet()
    wait_until("12:20")
    it.move_lunch(hired("Yu"), day)
    tab = it.mei.open_tab("/round")
    tab.click("I'd already been")
    expect it.suggested_times(today) == ["18:30"]
    expect it.suggested_times(tomorrow) == ["08:30", "12:10", "18:30"]

    for step in ["Board", "Done (2)", "Undo room 301 at 12:10"] { tab.click(step) }
    expect it.suggested_times(day).has("15:00") and it.flagged().is_empty()
  })
}

test "a called-off visit can't be finished once its errand has been moved and claimed again" {
  at_dawn(() => {
    (it, yu) = (cast(), hired("Yu"))
    enter(yu, it.ann_id, :tea, "06:00", "06:15")
    it.claim_next()
    it.ann.send(Server.my_room.rest_now(30))
    tea = Seen.of(room_day(yu, it.ann_id).agenda.flags[0].errand)
    seven = clock_time("07:00")
    yu.send(Server.errands.reschedule(it.ann_id, tea, today, seven, seven))
    yu.send(claiming_next(yu, it.ann_id))
    called_off = first_unfinished(it.mei)
    expect it.mei.send(Server.visits.finish(it.ann_id, called_off)) fails e
      and e.message == "Those errands have been claimed again since."
  })
}

test "if someone claims a called-off visit's errands as its holder finishes it, only one has them" (
  lags: Lags,
) {
  set_time_limit(5m)
  at_dawn(() => {
    (it, yu) = (lunch_just_before_quiet(), hired("Yu"))
    wait_until("12:20")
    lunch = first_unfinished(it.mei)
    hours = QuietHours { from: clock.slot("12:15"), until: clock.slot("15:00") }
    racing = [
      (copy it.mei, Server.visits.finish(it.ann_id, lunch)),
      (copy yu, claiming_next(yu, it.ann_id)),
      (copy it.ann, Server.my_room.remove_quiet_hours(hours)),
    ]

    simulate(only: [], () => {
      is_saved = race(racing, lags).map(reply => reply.status() == 200)
      expect is_saved[0] != is_saved[1] and is_saved[2]
      expect it.round().join("") == if is_saved[0] { "" } else { "12:10 called_off" }
      held = room_day(yu, it.ann_id).agenda.visits.flat_map(visit => copy visit.errands)
      expect held.count(errand => errand.item is :linens) == 1
    })
  })
}

test "quiet hours that pass while the server is down call off a late visit for good" {
  at_dawn(() => {
    it = lunch_just_before_quiet()
    wait_until("12:12")
    kill()
    wait_until("15:05")
    start([])
    expect it.round() == ["12:10 called_off"]
    hours = QuietHours { from: clock.slot("12:15"), until: clock.slot("15:00") }
    it.ann.send(Server.my_room.remove_quiet_hours(hours))
    expect it.round() == ["12:10 called_off"]
    kill()
    start([])
    expect it.round() == ["12:10 called_off"]
  })
}

test "a late visit that has met no quiet time stays claimed" with test_tabs {
  at_dawn(() => {
    it = cast()
    set_quiet(it.ann, "13:00", "15:00")
    it.claim_next()
    wait_until("08:50")
    expect it.ann.open_tab("/").texts(css("h1")) == ["Next knock at 08:30"]
    round = it.mei.open_tab("/round")
    expect round.texts(css(".visit .badge")) == ["You", "Late"]
    round.click("Room 301 at 08:30 is done")
    expect seen_visit(it.mei, it.ann_id).value.status is :done
  })
}

test "a visit that's a little late at midnight is still the guest's next knock" with test_tabs {
  at_dawn(() => {
    mei = hired("Mei")
    (ann, ann_id) = checked_in(mei, "Ann", "301")
    enter(mei, ann_id, :soup, "23:00", "23:50")
    mei.send(claiming_next(mei, ann_id))
    wait_until("23:59")
    wait(25m)
    tab = ann.open_tab("/")
    expect tab.texts(css(".next-knock h1, .next-knock h1 + p"))
      == ["Next knock at 23:50", "Evening soup"]
    wait(2m)
    expect tab.texts(css(".next-knock h1, .next-knock h1 + p"))
      == ["Someone may still knock", "Mei is late with Evening soup, due at 23:50 on Mar 2."]
  })
}

test "a visit that's still to come outlasts a rest that ends before it" {
  at_dawn(() => {
    it = cast()
    it.serve_breakfast()
    it.claim_next()
    wait_until("09:00")
    it.ann.send(Server.my_room.rest_now(60))
    times: [Literal] = ["09:30", "10:05", "12:35"]
    for time in times {
      wait_until(time)
      expect it.round() == ["12:30 claimed"]
    }
  })
}

// ## The Rooms list

// Ann has only a daily dinner, and this errand, which Mei has claimed for its latest time.
fn one_claimed(item: Item, earliest: Literal, latest: Literal) -> Cast {
  mei = hired("Mei")
  (ann, ann_id) = checked_in(mei, "Ann", "301")
  enter(mei, ann_id, item, earliest, latest)
  mei.send(claiming_next(mei, ann_id))
  enter(mei, ann_id, :dinner, "17:30", "18:30", is_daily: true)
  Cast { mei, ann, ann_id }
}

fn listed_rooms(desk: BrowserTab) -> List<Text> { desk.texts(css("tbody tr")) }

test "the Rooms list gives a late visit as the next knock, unless the guest rests" with test_tabs {
  set_time_limit(120s)
  at_dawn(() => {
    it = one_claimed(:lunch, "11:30", "12:00")
    wait_until("12:10")
    desk = it.mei.open_tab("/rooms")
    expect listed_rooms(desk) == ["301 Ann 12:00 Late"]
    if each(false, true) {
      it.ann.send(Server.my_room.rest_now(60))
      expect becomes_true(
        3s,
        () => listed_rooms(desk) == ["301 Ann 18:30 Resting now 1 errand flagged"],
      )
    } else {
      wait_until("12:45")
      wait(3s)
      expect listed_rooms(desk) == ["301 Ann 12:00 Late"]
    }

    expect it.ann.open_tab("/").texts(css("h1")) == ["Next knock at 18:30"]
  })
}

// `late` is the time of a late visit. Without one, the list is blank if the guest's next knock
// isn't until tomorrow.
fn Cast.expect_screens_agree(self, late: Literal?, is_next_knock: Bool) {
  (guest, desk) = (@ann.open_tab("/"), @mei.open_tab("/rooms"))
  heading = guest.texts(css("h1")).join("")
  told = heading.strip_prefix("Next knock at ") else ""
  listed = desk.texts(css("tbody tr > :nth-child(3)")).join("")
  lines = guest.texts(css(".late-visit"))
  if late is some(at) {
    is_today = clock.at(Clock.now()).day == today
    expect listed == if is_today { "{at} Late" } else { "Mar 2 {at} Late" }
    line = "Mei is late with Tea, due at {at}{if is_today { "" } else { " on Mar 2" }}."
    expect if is_next_knock {
      told == at and lines.is_empty()
    } else {
      told != at and lines == [line]
    }
  } else {
    expect listed == told and lines.is_empty()
  }

  guest.close()
  desk.close()
}

// The last wait is a day and ten minutes, when the clock alone would say that it's just late.
test "the Rooms list agrees with the guest's screen, however late a visit is" with test_tabs {
  set_time_limit(120s)
  at: Literal = each("12:00", "23:25", "23:30", "23:55")
  status = each(Status.all)
  at_dawn(() => {
    it = one_claimed(:tea, at, at)
    wait_until(at)
    match status {
      :claimed => {}
      :done => it.mei.send(Server.visits.finish(it.ann_id, seen_visit(it.mei, it.ann_id)))
      :called_off => {
        it.ann.send(Server.my_room.rest_now(30))
        it.ann.send(Server.my_room.end_rest())
      }
    }

    due = Clock.now()
    for minutes in [0, 4, 5, 20, 34, 35, 24 * 60 + 10] {
      wait(due + 1m * minutes - Clock.now())
      it.expect_screens_agree(
        if status is :claimed and minutes >= 5 { at } else { none },
        minutes < 35,
      )
    }
  })
}
