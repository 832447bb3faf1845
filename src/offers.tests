// What everyone sees of an errand that's offered to a claimed visit.
import test_tabs { BrowserTab, css, role }
import time { Date }
import server/scenarios { TestClient, wait }
import ../share/clock
import ./center {
  Cast, at_dawn, checked_in, claiming_next, enter, hired, one_claimed, set_quiet, today, tomorrow,
  wait_until,
}
import ./screens { knocks, listed_visits }

with scenarios, test_tabs

// It's 10:00, and Mei has claimed Ann's lunch for 12:00.
fn lunch_claimed() -> Cast {
  it = one_claimed(:lunch, "11:30", "12:00", at: "12:00")
  wait_until("10:00")
  it
}

fn enter_water(it: Cast, latest: Literal = "12:00") {
  enter(it.yu, it.ann_id, :water, "10:00", latest)
}

fn notice(tab: BrowserTab) -> List<Text> { tab.texts(css("[role=status] .offers-notice")) }
fn listed_offers(tab: BrowserTab) -> List<Text> { tab.texts(css(".offers li")) }
fn taken_on(round: BrowserTab) -> List<Text> { round.texts(css(".trolley > .errands li")) }
fn only_offered(round: BrowserTab) -> List<Text> { round.texts(css(".trolley .offer li")) }

test "a guest isn't told that an errand is coming while it's only offered" {
  at_dawn(() => {
    it = lunch_claimed()
    enter_water(it)
    guest = it.ann.open_tab("/")
    expect knocks(guest) == ["12:00 Lunch Mei is coming"]
    expect not guest.has_text(css("body"), "Drinking water")
  })
}

test "an offer shows on its holder's open screen and her trolley, and on everyone's board" {
  at_dawn(() => {
    it = lunch_claimed()
    (mei, yu) = (it.mei.open_tab("/rooms"), it.yu.open_tab("/board"))
    enter_water(it)
    wait(3s)
    expect notice(mei) == ["There's more to take along to room 301. See My round."]
    mei.click(css(".offers-notice"))
    expect taken_on(mei) == ["Lunch × 1"] and only_offered(mei) == ["Drinking water × 1"]

    expect notice(yu).is_empty() and yu.count(css(".visit, .flags")) == 0
    expect listed_offers(yu)
      == ["Room 301 Drinking water 10:00–12:00 Waiting for Mei at 12:00 Change time"]
  })
}

test "its holder takes an offer along from the board, and the guest is then told" {
  at_dawn(() => {
    it = lunch_claimed()
    enter_water(it)
    (mei, guest) = (it.mei.open_tab("/board"), it.ann.open_tab("/"))
    mei.click("Take Drinking water along to room 301")
    wait(3s)
    expect notice(mei).is_empty() and mei.count(css(".offers")) == 0
    mei.click("My round 1")
    expect taken_on(mei) == ["Lunch × 1", "Drinking water × 1"] and mei.count(css(".offer")) == 0
    expect knocks(guest) == ["12:00 Lunch Drinking water Mei is coming"]
  })
}

test "any of the staff can change an offer's time from the board, and it's planned again" {
  at_dawn(() => {
    it = lunch_claimed()
    enter_water(it)
    (mei, yu, guest) = (it.mei.open_tab("/rooms"), it.yu.open_tab("/board"), it.ann.open_tab("/"))
    yu.click("Change the time of Drinking water for room 301")
    yu.type("Earliest", "14:00")
    yu.type("Latest", "15:00")
    yu.click("Save")
    wait(3s)
    expect notice(mei).is_empty() and listed_offers(yu).is_empty()
    expect listed_visits(yu) == ["15:00 Room 301 Drinking water 14:00–15:00"]
    expect knocks(guest) == ["12:00 Lunch Mei is coming", "15:00 Drinking water Expected"]
  })
}

test "an offer leaves open screens once its visit's time has passed, and is planned again" {
  at_dawn(() => {
    it = lunch_claimed()
    enter_water(it, latest: "14:00")
    wait_until("12:04:50")
    (mei, yu, guest) = (it.mei.open_tab("/rooms"), it.yu.open_tab("/board"), it.ann.open_tab("/"))
    expect notice(mei).size == 1 and listed_offers(yu).size == 1
    expect knocks(guest) == ["12:00 Lunch Mei is coming"]

    wait_until("12:05:05")
    expect notice(mei).is_empty() and listed_offers(yu).is_empty()
    expect listed_visits(yu) == ["14:00 Room 301 Drinking water 10:00–14:00"]
    expect knocks(guest) == ["12:00 Lunch Mei is coming", "14:00 Drinking water Expected"]
  })
}

test "the notice names each of today's rooms once, and doesn't hide the warning" {
  at_dawn(() => {
    mei = hired("Mei")
    for (room, day, offers) in [
      ("301", today, 2),
      ("302", today, 1),
      ("303", tomorrow, 1),
      ("305", today, 0),
    ] {
      (guest, guest_id) = checked_in(mei, "guest-{room}", room)
      enter(mei, guest_id, :lunch, "11:30", "12:00", day: day)
      mei.send(claiming_next(mei, guest_id, day))
      for _ in 0..offers { enter(mei, guest_id, :water, "10:00", "12:00", day: day) }
      if room == "305" { set_quiet(guest, "11:00", "13:00") }
    }

    // She has 301 at 12:00, and so 302 at 11:55.
    tab = mei.open_tab("/board")
    expect tab.texts(css(".called-off-notice, .offers-notice")) == [
      "Don't knock at room 305: a visit of yours was called off for quiet hours.",
      "There's more to take along to rooms 302 and 301. See My round.",
    ]
    expect tab.texts(css(".flags h2, .offers h2"))
      == ["1 errand has no permitted time", "3 errands are waiting to be taken along"]
    expect tab.texts(css(".offers li > a")) == ["Room 302", "Room 301", "Room 301"]
    tab.click("Day after")
    expect tab.texts(css(".offers li > a")) == ["Room 303"]
  })
}

test "any of the staff can remove an offer from the board" {
  at_dawn(() => {
    it = lunch_claimed()
    enter_water(it)
    yu = it.yu.open_tab("/board")
    yu.click("Remove Drinking water for room 301")
    yu.click(css("dialog button", text: "Remove"))
    expect yu.count(css(".offers, .flags")) == 0
    expect yu.texts(role(:tab)) == ["To claim (0)", "Claimed (1)", "Done (0)"]
  })
}

// ## Generated days

// One of the two rooms, staff, days or times.
type Which = Int where 0 <= it <= 1
type Few = Int where 0 <= it <= 2

const numbers: [Str] = ["301", "302"]
const names: [Str] = ["Mei", "Yu"]
const days: [Date] = [today, tomorrow]
const times: [Literal] = ["12:00", "18:00"]
const early_times: [Literal] = ["11:55", "17:55"]

// A visit with tea, to which `offers` errands of water are then offered.
data Booked { room: Which, staff: Which, day: Which, time: Which, is_early: Bool, offers: Few }
type Bookings = List<Booked> where 3 <= it.size <= 8

fn Booked.at(self) -> Literal {
  if @is_early { early_times[@time] } else { times[@time] }
}

// Whoever has both rooms at one time goes to 302 five minutes early.
fn kept_apart(booked: [Booked]) -> List<Booked> {
  booked.map(it => {
    alike =
      booked.count(other => (other.staff, other.day, other.time) == (it.staff, it.day, it.time))
    Booked { ..it, is_early: it.room == 1 and alike > 1 }
  })
}

fn Booked.book(self, staff: TestClient, guest_id: Str) {
  (day, at) = (days[@day], @at())
  enter(staff, guest_id, :tea, at, at, day: day)
  staff.send(claiming_next(staff, guest_id, day))
  for _ in 0..@offers { enter(staff, guest_id, :water, at, at, day: day) }
}

fn expect_own_offers(tab: BrowserTab, own_today: [Booked]) {
  for link in ["Rooms", "301", "People", "Your account", "Board"] {
    tab.click(link)
    for room, number in numbers {
      is_named = own_today.any(it => it.room == room and it.offers > 0)
      expect notice(tab).join(" ").split_text(number).list().size - 1
        == if is_named { 1 } else { 0 }
    }
  }

  tab.click(css("nav a[href='/round']"))
  (teas, waters) = (own_today.size, own_today.sum(it => Int(it.offers)))
  expect notice(tab).is_empty() == (waters == 0)
  expect taken_on(tab).join("") == if teas > 0 { "Tea × {teas}" } else { "" }
  expect only_offered(tab).join("") == if waters > 0 { "Drinking water × {waters}" } else { "" }
}

fn lines_for(viewer: Which, visits: [Booked]) -> List<Text> {
  visits.sorted_by(it => (clock.slot(it.at()), it.room)).flat_map(it => {
    (at, holder) = (it.at(), names[it.staff])
    errand = "Room {numbers[it.room]} Drinking water {at}–{at}"
    buttons = if it.staff == viewer { "Take along Change time" } else { "Change time" }
    List.filled(it.offers, "{errand} Waiting for {holder} at {at} {buttons}")
  })
}

fn expect_all_offers(tab: BrowserTab, viewer: Which, that_day: [Booked]) {
  for stage in tab.texts(role(:tab)) {
    tab.click(stage)
    expect listed_offers(tab) == lines_for(viewer, that_day)
  }
}

test "all the staff see each offer, and its holder is told of today's" (
  drawn: Bookings,
  is_afternoon: Bool,
  is_302_quiet_at_six: Bool,
) {
  set_time_limit(10m)
  booked = kept_apart(Map.of(drawn, it => ((it.room, it.day, it.time), it)).values())
  var standing = booked.filter(it => not (is_302_quiet_at_six and it.room == 1 and it.time == 1))
  for edit it in standing {
    is_late = is_afternoon and it.day == 0 and it.time == 0
    if is_late { it.offers = 0 }
  }

  at_dawn(() => {
    staff = names.map(name => hired(name))
    guests = numbers.map(number => checked_in(staff[0], "guest-{number}", number))
    for it in booked { it.book(staff[it.staff], guests[it.room].1) }
    if is_302_quiet_at_six { set_quiet(guests[1].0, "17:00", "19:00") }
    if is_afternoon { wait_until("12:05") }

    for viewer in 0..2 {
      tab = staff[viewer].open_tab("/board")
      expect_own_offers(tab, standing.filter(it => it.staff == viewer and it.day == 0))
      for i, day in days {
        tab.visit("/board?day={day}")
        expect_all_offers(tab, viewer, standing.filter(it => it.day == i))
        tab.visit("/rooms/{guests[0].1}?day={day}")
        expect_all_offers(tab, viewer, standing.filter(it => it.day == i and it.room == 0))
      }
    }
  })
}
