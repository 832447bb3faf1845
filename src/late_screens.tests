// What the guest's screen and the Rooms list say of a visit that's late and still claimed.
import calls { Seen }
import test_tabs { BrowserTab, css, role }
import server/scenarios { becomes_true, wait }
import ../share/clock { When }
import ../share/items { Item }
import ./board
import ./center {
  Cast, adding, ann_in_301, at_dawn, checked_in, claiming_errands, claiming_next, enter,
  one_claimed, room_day, seen_visit, today, wait_until,
}
import ./my_room
import ./visit { Status }
import ./visits

with scenarios, test_tabs

// The lines at the top of a guest's screen, below her room's number.
fn top_of(guest: BrowserTab) -> List<Text> {
  guest.texts(css(".next-knock h1, .next-knock h1 ~ p"))
}

fn listed_rooms(desk: BrowserTab) -> List<Text> { desk.texts(css("tbody tr")) }
fn next_knocks(desk: BrowserTab) -> List<Text> { desk.texts(css("tbody tr > :nth-child(3)")) }

const may_knock = "Someone may still knock"
const late_lunch = "Mei is late with Lunch, due at 11:35."

test "a visit that's a little late is still the next knock" {
  set_time_limit(120s)
  at_dawn(() => {
    it = ann_in_301(has_routine: true)
    it.mei.send(claiming_next(it.mei, it.ann_id))
    wait(3h)
    tab = it.ann.open_tab("/")
    expect tab.texts(css("h1")) == ["Next knock at 08:30"]
    wait(6m)
    expect tab.texts(css("h1")) == ["Next knock at 12:30"]
    tab.close()
    wait(13h)
    expect it.ann.open_tab("/").texts(css("h1")) == ["Next knock tomorrow at 08:30"]
  })
}

test "a visit that's a little late at midnight is still the guest's next knock" {
  at_dawn(() => {
    it = one_claimed(:soup, "23:00", "23:50", at: "23:50")
    wait_until("23:59")
    wait(25m)
    guest = it.ann.open_tab("/")
    expect top_of(guest) == ["Next knock at 23:50", "Evening soup"]
    wait(2m)
    expect top_of(guest) == [may_knock, "Mei is late with Evening soup, due at 23:50 on Mar 2."]
  })
}

test "a lunch that's hours late is on both screens until it's done, even if they're left open" {
  set_time_limit(120s)
  at_dawn(() => {
    it = one_claimed(:lunch, "11:30", "12:30", at: "11:35")
    wait_until("12:00")
    (guest, desk) = (it.ann.open_tab("/"), it.yu.open_tab("/rooms"))
    expect top_of(guest) == ["Next knock at 11:35", "Lunch"]

    times: [Literal] = ["12:10:05", "18:00"]
    for time in times {
      wait_until(time)
      expect_only_late(guest, late_lunch)
      expect_only_late(it.ann.open_tab("/"), late_lunch)
      expect next_knocks(desk) == ["11:35 Late"]
      expect next_knocks(it.yu.open_tab("/rooms")) == ["11:35 Late"]
    }

    it.mei.send(Server.visits.finish(it.ann_id, seen_visit(it.mei, it.ann_id)))
    wait(3s)
    expect top_of(guest) == ["No more knocks are planned for today or tomorrow"]
    expect next_knocks(desk) == [""]
  })
}

fn expect_only_late(guest: BrowserTab, line: Str) {
  expect top_of(guest) == [may_knock, line]
  expect not guest.has_text(css("main"), "planned")
}

test "a late lunch is beside her next knock, until a rest calls it off" {
  at_dawn(() => {
    it = one_claimed(:lunch, "11:30", "12:30", at: "11:35")
    enter(it.yu, it.ann_id, :dinner, "17:30", "18:30")
    wait_until("14:00")
    (guest, desk) = (it.ann.open_tab("/"), it.yu.open_tab("/rooms"))
    expect top_of(guest) == ["Next knock at 18:30", "Dinner", late_lunch]
    expect next_knocks(desk) == ["11:35 Late"]

    guest.click("1 hour")
    expect top_of(guest) == ["Next knock at 18:30", "Dinner"]
    expect not guest.has_text(css("main"), "Mei")
    expect becomes_true(
      3s,
      () => listed_rooms(desk) == ["301 Ann 18:30 Resting now 1 errand flagged"],
    )
  })
}

test "a visit that's late from an earlier day is given with its day, until it's handed back" {
  set_time_limit(120s)
  at_dawn(() => {
    it = one_claimed(:soup, "23:00", "23:55", at: "23:50")
    wait_until("23:59")

    // These lead to 00:26, and to 09:00 on March 4.
    for pause in [27m, 32h + 34m] {
      wait(pause)
      (guest, desk) = (it.ann.open_tab("/"), it.yu.open_tab("/rooms"))
      expect_only_late(guest, "Mei is late with Evening soup, due at 23:50 on Mar 2.")
      expect next_knocks(desk) == ["Mar 2 23:50 Late"]
      guest.close()
      desk.close()
    }

    it.mei.open_tab("/round").click("Hand back room 301 at 23:50")
    expect it.yu.open_tab("/board").texts(css(".flags .reason")) == ["Missed on Mar 2"]
    expect next_knocks(it.yu.open_tab("/rooms")) == [""]
  })
}

test "the Rooms list sorts an earlier day's visit first, and searches what it shows" {
  at_dawn(() => {
    it = one_claimed(:soup, "23:00", "23:55", at: "23:50")
    _ = checked_in(it.yu, "Bo", "202", has_routine: true)
    wait(24h)
    desk = it.yu.open_tab("/rooms")
    desk.click(role(:button, "Next knock today"))
    expect next_knocks(desk) == ["Mar 2 23:50 Late", "08:30"]
    for (typed, found) in [("23:50", "Mar 2 23:50 Late"), ("202", "08:30")] {
      desk.type(css("input[type=search]"), typed)
      wait(1s)
      expect next_knocks(desk) == [found]
    }
  })
}

test "the Rooms list sorts a room with no knock last either way, and searches no hidden date" {
  at_dawn(() => {
    it = one_claimed(:soup, "23:00", "23:55", at: "23:50")
    _ = (checked_in(it.yu, "Bo", "101"), checked_in(it.yu, "Cy", "404", has_routine: true))
    wait(24h)
    desk = it.yu.open_tab("/rooms")
    desk.click(role(:button, "Next knock today"))
    expect next_knocks(desk) == ["Mar 2 23:50 Late", "08:30", ""]
    desk.click(role(:button, "Next knock today"))
    expect next_knocks(desk) == ["08:30", "Mar 2 23:50 Late", ""]

    for (typed, count) in [("Mar", 1), ("2027", 0), ("true", 0), ("Late", 0)] {
      desk.type(css("input[type=search]"), typed)
      wait(1s)
      expect desk.count(css(".row-link")) == count
    }
  })
}

test "a late visit is named in Chinese too" {
  at_dawn(() => {
    it = one_claimed(:lunch, "11:30", "12:30", at: "11:35")
    wait_until("18:00")
    expect top_of(it.ann.open_tab("/my-room?lang=zh-TW"))
      == ["仍可能有人來敲門", "Mei 遲到了：午餐，原訂 11:35。"]
    wait(12h)
    expect top_of(it.ann.open_tab("/my-room?lang=zh-TW"))[1]
      == "Mei 遲到了：午餐，原訂 3月2日 11:35。"
    expect next_knocks(it.yu.open_tab("/rooms?lang=zh-TW")) == ["3月2日 11:35 已逾時"]
  })
}

// ## With a knock still to come

// Ann has a daily dinner, and this errand, which Mei has claimed for its latest time.
fn claimed_with_dinner(item: Item, earliest: Literal, latest: Literal) -> Cast {
  it = one_claimed(item, earliest, latest, at: latest)
  enter(it.mei, it.ann_id, :dinner, "17:30", "18:30", is_daily: true)
  it
}

test "the Rooms list gives a late visit as the next knock, unless the guest rests" {
  set_time_limit(120s)
  at_dawn(() => {
    it = claimed_with_dinner(:lunch, "11:30", "12:00")
    wait_until("12:10")
    desk = it.mei.open_tab("/rooms")
    expect listed_rooms(desk) == ["301 Ann 12:00 Late"]
    if each(false, true) {
      it.ann.send(Server.my_room.rest_now(60))
      expect becomes_true(
        3s,
        () => listed_rooms(desk) == ["301 Ann 18:30 Resting now 1 errand flagged"],
      )
    } else {
      wait_until("12:45")
      wait(3s)
      expect listed_rooms(desk) == ["301 Ann 12:00 Late"]
    }

    expect it.ann.open_tab("/").texts(css("h1")) == ["Next knock at 18:30"]
  })
}

// `late` is the time of a late visit. Without one, the list is blank if the guest's next knock
// isn't until tomorrow.
fn expect_screens_agree(cast: Cast, late: Literal?, is_next_knock: Bool) {
  (guest, desk) = (cast.ann.open_tab("/"), cast.mei.open_tab("/rooms"))
  heading = guest.texts(css("h1")).join("")
  told = heading.strip_prefix("Next knock at ") else ""
  listed = next_knocks(desk).join("")
  lines = guest.texts(css(".late-visit"))
  if late is some(at) {
    is_today = clock.at(Clock.now()).day == today
    expect listed == if is_today { "{at} Late" } else { "Mar 2 {at} Late" }
    line = "Mei is late with Tea, due at {at}{if is_today { "" } else { " on Mar 2" }}."
    expect if is_next_knock {
      told == at and lines.is_empty()
    } else {
      told != at and lines == [line]
    }
  } else {
    expect listed == told and lines.is_empty()
  }

  guest.close()
  desk.close()
}

// The last wait is a day and ten minutes, when the clock alone would say that it's just late.
test "the Rooms list agrees with the guest's screen, however late a visit is" {
  set_time_limit(120s)
  at: Literal = each("12:00", "23:25", "23:30", "23:55")
  status = each(Status.all)
  at_dawn(() => {
    it = claimed_with_dinner(:tea, at, at)
    wait_until(at)
    match status {
      :claimed => {}
      :done => it.mei.send(Server.visits.finish(it.ann_id, seen_visit(it.mei, it.ann_id)))
      :called_off => {
        it.ann.send(Server.my_room.rest_now(30))
        it.ann.send(Server.my_room.end_rest())
      }
    }

    due = Clock.now()
    for minutes in [0, 4, 5, 20, 34, 35, 24 * 60 + 10] {
      wait(due + 1m * minutes - Clock.now())
      expect_screens_agree(
        it,
        if status is :claimed and minutes >= 5 { at } else { none },
        minutes < 35,
      )
    }
  })
}

// ## Any visits, at any later time

// Times are counted in slots from 23:00 on March 2, so that midnight falls among them.
const midnight = 12

type Due = Int where 0 <= it <= 17
type Fate = claimed_by_mei | claimed_by_yu | done | unclaimed
type Errands = List<(Due, Fate)> where 2 <= it.size <= 4
type Lapse = Int where 0 <= it <= 12

// An errand whose window is just that time. No two have the same time or item.
data Planned { at: Int, fate: Fate, item: Item }

const names: List<(Item, Text)> = [
  (:tea, "Tea"), (:towels, "Towels"), (:parcel, "Parcel"), (:diapers, "Diapers"),
]

fn days_on(time: Int) -> Int { (time - midnight).floor_div(288) + 1 }

fn when_is(time: Int) -> When {
  When { day: clock.days_after(today, days_on(time)), slot: (time - midnight).floor_mod(288) }
}

fn Planned.time(self) -> Text { clock.text(when_is(@at).slot) }

fn Planned.name(self) -> Text {
  names.first_where(it => it.0 == @item)?.1 else panic("it's listed")
}

fn Planned.is_claimed(self) -> Bool { @fate is :claimed_by_mei | :claimed_by_yu }

// Its day, unless that's today.
fn Planned.day(self, now: Int) -> Text? {
  if days_on(@at) == days_on(now) { none } else { "Mar {2 + days_on(@at)}" }
}

fn Planned.late_line(self, now: Int) -> Text {
  staff = if @fate is :claimed_by_mei { "Mei" } else { "Yu" }
  day = if @day(now) is some(day) { " on {day}" } else { "" }
  "{staff} is late with {@name()}, due at {@time()}{day}."
}

// Every late visit is there, as her next knock or in a line of its own.
fn expected_top(standing: [Planned], now: Int) -> List<Text> {
  next = standing.first_where(it => it.at >= now or (it.is_claimed() and now - it.at <= 6))
  late = standing.filter(it => it.is_claimed() and it.at < now and it != next)
  heading: List<Text> = match next {
    some(it) if days_on(it.at) > days_on(now) => ["Next knock tomorrow at {it.time()}", it.name()]
    some(it) => ["Next knock at {it.time()}", it.name()]
    none if late.is_empty() => ["No more knocks are planned for today or tomorrow"]
    none => [may_knock]
  }

  heading + late.map(it => it.late_line(now))
}

fn expected_in_list(standing: [Planned], now: Int) -> Text {
  if standing.first_where(it => it.is_claimed() and it.at < now) is some(late) {
    return if late.day(now) is some(day) {
      "{day} {late.time()} Late"
    } else {
      "{late.time()} Late"
    }
  }

  standing.first_where(it => it.at >= now and it.day(now) is none)?.time() else ""
}

fn arrange(cast: Cast, planned: Planned) {
  When { day, slot } = when_is(planned.at)
  cast.mei.send(adding(cast.ann_id, planned.item, slot, slot, day))
  if planned.fate is :unclaimed { return }

  suggestion = room_day(cast.mei, cast.ann_id, day).agenda.suggestions
      .first_where(it => it.at == slot)
    else panic("it has just been entered")
  holder = if planned.fate is :claimed_by_yu { cast.yu } else { cast.mei }
  holder.send(claiming_errands(cast.ann_id, suggestion.errands, slot, day))
}

fn finish(cast: Cast, time: Int) {
  stops = cast.mei.send(Server.board.my_round()).stops
  stop = stops.first_where(it => it.visit.when == when_is(time)) else return
  cast.mei.send(Server.visits.finish(cast.ann_id, Seen.of(stop.visit.state)))
}

test "both screens show each late visit for as long as it's claimed, and no other as late" (
  drawn: Errands,
  lapses: (Lapse, Lapse, Lapse),
) {
  set_time_limit(5m)
  by_time = Map.of(drawn, it => it).map((at, fate) => (at, fate)).sorted_by(it => it.0)
  all = List.filled_by(by_time.size, i => Planned {
    at: by_time[i].0,
    fate: by_time[i].1,
    item: names[i].0,
  })

  at_dawn(() => {
    cast = ann_in_301()
    for planned in all { arrange(cast, planned) }
    wait_until("23:00")

    var now = 0
    for lapse in [Int(lapses.0), lapses.1, lapses.2, 2 * 288] {
      wait(5m * lapse)
      now += lapse
      made = all.filter(it => it.fate is :done and it.at <= now)
      for it in made { finish(cast, it.at) }
      standing = all.filter(it => not made.has(it))
      (guest, desk) = (cast.ann.open_tab("/"), cast.yu.open_tab("/rooms"))
      expect top_of(guest) == expected_top(standing, now)
      expect next_knocks(desk) == [expected_in_list(standing, now)]
      guest.close()
      desk.close()
    }
  })
}
