// A guest's second tap on one spot, when the first has put another button there. These need a
// layout, so they run in Chromium.
import test_tabs { BrowserTab, css }
import server/scenarios { TestClient, wait }
import ../share/clock
import ./center {
  at_dawn, checked_in, claiming_next, enter, hired, room_day, set_quiet, wait_until,
}
import ./my_room
import ./screens { Spot, middle_of, periods, tap }

with scenarios, test_tabs

fn tap_twice(tab: BrowserTab, button: Str, gap: Duration) {
  spot = middle_of(tab, button)
  tap(tab, spot)
  wait(gap)
  tap(tab, spot)
}

test "two taps start one rest, and two more end it" {
  set_time_limit(120s)
  gap = each(500ms, 1500ms)
  at_dawn(() => {
    mei = hired("Mei")
    (ann, ann_id) = checked_in(mei, "Ann", "301")
    enter(mei, ann_id, :lunch, "11:30", "12:30")
    enter(mei, ann_id, :towels, "11:00", "11:20")
    wait_until("11:01")
    phone = ann.open_tab("/")
    phone.resize(390, 844)
    tap_twice(phone, "30 minutes", gap)
    wait(3s)
    expect phone.is_visible("You're resting until 11:35.")
    expect room_day(mei, ann_id).agenda.flags.map(it => it.errand.item.name) == ["towels"]

    tap_twice(phone, "I'm up now", 500ms)
    wait(3s)
    expect phone.is_visible("30 minutes") and phone.texts(css("h1")) == ["Next knock at 11:20"]
  })
}

test "two clicks on one period's × leave her the next, which she can remove a moment later" {
  set_time_limit(120s)
  at_dawn(() => {
    (ann, _) = checked_in(hired("Mei"), "Ann", "301")
    set_quiet(ann, "13:00", "15:00")
    set_quiet(ann, "22:00", "07:00")
    wait_until("11:01")
    tab = ann.open_tab("/")
    tab.resize(1280, 900)
    spot = middle_of(tab, "Remove 13:00–15:00")
    tap_twice(tab, "Remove 13:00–15:00", 700ms)
    wait(3s)
    expect periods(tab) == ["22:00–07:00"]
    tap(tab, spot)
    expect periods(tab).is_empty()
  })
}

// ## Any of her buttons

data Quiet { resting_until: Text?, periods: List<Text> }

fn saved_quiet(guest: TestClient) -> Quiet {
  room = guest.send(Server.my_room.show()) else panic("she's checked in")
  Quiet {
    resting_until: room.resting_until.map(slot => clock.text(slot)),
    periods: room.quiet_hours.map(it => "{clock.text(it.from)}–{clock.text(it.until)}"),
  }
}

const all_periods: List<Text> = ["14:00–15:00", "17:00–19:00", "22:00–07:00"]

// Each button, and the quiet time that one tap on it leaves her with at 13:11.
const one_tap: List<(Text, Quiet)> = [
  ("30 minutes", Quiet { resting_until: "13:45", periods: all_periods }),
  ("1 hour", Quiet { resting_until: "14:15", periods: all_periods }),
  ("2 hours", Quiet { resting_until: "15:15", periods: all_periods }),
  ("3 hours", Quiet { resting_until: "16:15", periods: all_periods }),
  ("I'm up now", Quiet { resting_until: none, periods: all_periods }),
  ("Remove 14:00–15:00", Quiet { resting_until: none, periods: ["17:00–19:00", "22:00–07:00"] }),
  ("Remove 17:00–19:00", Quiet { resting_until: none, periods: ["14:00–15:00", "22:00–07:00"] }),
  ("Remove 22:00–07:00", Quiet { resting_until: none, periods: ["14:00–15:00", "17:00–19:00"] }),
]

// A rest calls off her late visits, whose lines then go, so that other cards move up too. On a slow
// network she goes on tapping until two seconds after the screen has changed.
test "taps that follow any of her buttons on the same spot change nothing more" {
  set_time_limit(5m)
  (button, wanted) = each(one_tap)
  (width, height) = each((390, 664), (1280, 900))
  (late_count, lag) = each((0, 0s), (2, 1500ms))
  at_dawn(() => {
    mei = hired("Mei")
    (ann, ann_id) = checked_in(mei, "Ann", "301", has_routine: true)
    for _ in 0..late_count { mei.send(claiming_next(mei, ann_id)) }
    set_quiet(ann, "14:00", "15:00")
    set_quiet(ann, "17:00", "19:00")
    set_quiet(ann, "22:00", "07:00")
    wait_until("13:11")
    if button == "I'm up now" { ann.send(Server.my_room.rest_now(30)) }

    tab = ann.open_tab("/")
    tab.resize(width, height)
    tab.hover(button)
    spot = middle_of(tab, button)
    if lag > 0s { tab.set_network(:late_request(lag)) }
    first = Clock.now()
    tap(tab, spot)
    for gap in [600ms, 1200ms, 1900ms] {
      wait(first + lag + gap - Clock.now())
      tap(tab, spot)
      expect saved_quiet(ann) == wanted
    }
  })
}

// Its warnings go, so the page gets shorter, and what's above slides down.
test "a rest starts at once after she removes quiet hours, unless its button has taken that place" {
  set_time_limit(120s)
  is_same_spot = each(true, false)
  at_dawn(() => {
    (ann, _) = checked_in(hired("Mei"), "Ann", "301", has_routine: true)
    set_quiet(ann, "11:00", "13:00")
    tab = ann.open_tab("/")
    tab.resize(1280, 800)
    tab.scroll_by(css("h1"), 0.0, 1000.0)
    cross = tab.bounding_box("Remove 11:00–13:00")
    spot = Spot { x: cross.x + 4.0, y: cross.y + cross.height - 4.0 }
    tap(tab, spot)
    expect tab.bounding_box("3 hours").overlaps(cross)
    wait(700ms)
    tap(tab, if is_same_spot { spot } else { middle_of(tab, "30 minutes") })
    expect saved_quiet(ann).resting_until == if is_same_spot { none } else { some("06:35") }
  })
}

test "the pause ends after a change that fails too" {
  at_dawn(() => {
    (ann, _) = checked_in(hired("Mei"), "Ann", "301")
    ann.send(Server.my_room.rest_now(60))
    tab = ann.open_tab("/")
    tab.set_network(:offline)
    tab.click("I'm up now")
    wait(1m)
    tab.set_network(:ok)
    expect tab.is_enabled("I'm up now") and tab.is_enabled("Add quiet hours")
  })
}

fn greyed_out(tab: BrowserTab) -> Text {
  labels: [Str] = ["1 hour", "I'm up now", "Remove 22:00–07:00", "Add quiet hours"]
  labels.filter(it => tab.is_visible(it) and tab.is_disabled(it)).join(", ")
}

// With a lost reply, the button has gone from the screen before its change is answered.
test "each change greys out just the buttons that have to wait, until two seconds after its reply" {
  (button, waiting) = each(
    ("1 hour", "I'm up now, Remove 22:00–07:00, Add quiet hours"),
    ("I'm up now", "1 hour, Remove 22:00–07:00, Add quiet hours"),
    ("Remove 13:00–15:00", "Remove 22:00–07:00, Add quiet hours"),
  )
  is_reply_lost = each(false, true)
  at_dawn(() => {
    (ann, _) = checked_in(hired("Mei"), "Ann", "301")
    set_quiet(ann, "13:00", "15:00")
    set_quiet(ann, "22:00", "07:00")
    if button == "I'm up now" { ann.send(Server.my_room.rest_now(30)) }
    tab = ann.open_tab("/")
    if is_reply_lost { tab.set_network(:lost_reply(1)) }
    tab.click(button)
    wait(1500ms)
    expect greyed_out(tab) == waiting
    wait(if is_reply_lost { 45s } else { 1s })
    expect greyed_out(tab) == ""
  })
}
