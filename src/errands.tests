import test_tabs { BrowserTab, css, role }
import server/scenarios { wait }
import ./board
import ./center {
  ann_in_301, at_dawn, busy_morning, checked_in, clock_time, enter, hired, retime_daily, room_day,
  seen_daily, today, tomorrow, wait_until,
}
import ./rooms
import ./screens { listed_visits }

with scenarios, test_tabs

fn choose_room(tab: BrowserTab, label: Str) {
  tab.type(css("#errand-rooms"), label)
  tab.click(role(:option, label))
}

fn flags(tab: BrowserTab) -> List<Text> {
  tab.texts(css(".flags h2, .flags .errand-label, .flags .reason"))
}

test "an errand for every room joins a visit where it can" {
  at_dawn(() => {
    mei = hired("mei")
    ((_, ann_id), _) = (checked_in(mei, "ann", "301"), checked_in(mei, "bo", "302"))
    enter(mei, ann_id, :lunch, "11:30", "12:30")
    tab = mei.open_tab("/board")
    tab.click("Add an errand")
    tab.click("All rooms")
    tab.click("Fresh linens")
    expect tab.value("Earliest") == "09:00" and tab.value("Latest") == "16:00"
    tab.click("Every day from then on")
    tab.click("Add")
    expect listed_visits(tab) == [
      "12:30 Room 301 Lunch 11:30–12:30 Fresh linens 09:00–16:00",
      "16:00 Room 302 Fresh linens 09:00–16:00",
    ]

    tab.click("Day after")
    expect tab.texts(css(".visit-time")) == ["16:00", "16:00"]
  })
}

test "a daily breakfast that's entered in the evening comes in the morning" {
  at_dawn(() => {
    mei = hired("mei")
    _ = checked_in(mei, "ann", "301")
    wait_until("19:00")
    tab = mei.open_tab("/board")
    for step in ["Add an errand", "Breakfast", "Every day from then on", "Add"] { tab.click(step) }
    expect listed_visits(tab).is_empty()
    tab.click("Day after")
    expect listed_visits(tab) == ["08:30 Room 301 Breakfast 07:30–08:30"]
  })
}

test "the form suggests the usual times unless they're over, and never replaces typed ones" {
  set_time_limit(120s)
  board_day = each(today, tomorrow)
  at_dawn(() => {
    mei = hired("mei")
    _ = checked_in(mei, "ann", "301")
    wait_until("19:00")
    tab = mei.open_tab("/board?day={board_day}")
    tab.click("Add an errand")
    for is_typed in [false, true] {
      if is_typed { tab.type("Latest", "23:00") }
      for is_daily in [true, false] {
        tab.click("Every day from then on")
        for day in [today, tomorrow] {
          tab.type("Day", "{day}")
          for (item, from, until) in [
            ("Lunch", "11:30", "12:30"), ("Trash pickup", "15:00", "21:00"),
          ] {
            tab.click(item)
            is_over = day == today and not is_daily and item == "Lunch"
            expect tab.value("Earliest") == if is_over { "19:00" } else { from }
            expect tab.value("Latest")
              == if is_typed { "23:00" } else if is_over { "21:00" } else { until }
          }
        }
      }
    }
  })
}

test "each mistake in an errand is explained, and it's added once though the reply is lost" {
  at_dawn(() => {
    mei = hired("mei")
    _ = (checked_in(mei, "ann", "301"), checked_in(mei, "bo", "302"))
    tab = mei.open_tab("/board")
    tab.click("Add an errand")
    tab.click("Add")
    expect tab.is_visible("Choose at least one room.")
    choose_room(tab, "302 bo")
    for (earliest, latest, message) in [
      ("10:00", "09:00", "The latest time can't be before the earliest."),
      ("05:00", "05:55", "That time has passed."),
    ] {
      tab.type("Earliest", earliest)
      tab.type("Latest", latest)
      tab.click("Add")
      expect tab.is_visible(message)
    }

    tab.type("Latest", "07:00")
    tab.set_network(:lost_reply(1))
    tab.click("Add")
    wait(45s)
    expect listed_visits(tab) == ["07:00 Room 302 Towels 05:00–07:00"]
  })
}

test "errands are flagged as their windows close, until someone moves or removes them" {
  set_time_limit(120s)
  at_dawn(() => {
    mei = hired("mei")
    (_, ann_id) = checked_in(mei, "ann", "301")
    enter(mei, ann_id, :tea, "06:00", "06:00")
    enter(mei, ann_id, :parcel, "05:00", "06:00")
    tab = mei.open_tab("/board")
    expect flags(tab).is_empty()
    wait(6m)
    expect listed_visits(tab).is_empty()
    expect flags(tab) == [
      "2 errands have no permitted time",
      "Tea 06:00–06:00",
      "Its window has closed",
      "Parcel 05:00–06:00",
      "Its window has closed",
    ]

    tab.click("Remove Tea for room 301")
    tab.click(css("dialog button", text: "Remove"))
    wait(24h)
    expect flags(tab) == ["1 errand has no permitted time", "Parcel 05:00–06:00", "Missed on Mar 2"]
    tab.click("Change the time of Parcel for room 301")
    tab.type("Latest", "10:00")
    tab.click("Save")
    expect flags(tab).is_empty() and listed_visits(tab) == ["10:00 Room 301 Parcel 05:00–10:00"]
  })
}

test "an errand isn't moved twice from two screens, or added for a guest who has left" {
  at_dawn(() => {
    (mei, yu) = (hired("mei"), hired("yu"))
    (_, ann_id) = checked_in(mei, "ann", "301")
    enter(mei, ann_id, :tea, "09:00", "10:00")
    ann = copy mei.send(Server.board.show(none)).rooms[0]
    seen = Seen.of(ann.agenda.suggestions[0].errands[0])
    moving =
      Server.errands.reschedule(ann_id, seen, today, clock_time("11:00"), clock_time("12:00"))
    mei.send(moving)
    expect yu.send(moving) fails e and e.message == "That errand has been changed or removed."
    mei.send(Server.rooms.check_out(Seen.of(ann.room)))
    expect enter(yu, ann_id, :tea, "09:00", "10:00") fails e
      and e.message == "That guest has checked out."
  })
}

test "an errand for two rooms is added to neither if one of the guests has left" {
  leaver = each(0, 1)
  at_dawn(() => {
    it = ann_in_301()
    ids = [copy it.ann_id, checked_in(it.yu, "Bo", "302").1]
    it.yu.send(Server.rooms.check_out(Seen.of(room_day(it.yu, ids[leaver]).room)))
    (from, until) = (clock_time("09:00"), clock_time("18:00"))
    expect it.mei.send(Server.errands.add(Set.of(ids), :towels, today, from, until, false)) fails e
      and e.message == "That guest has checked out."
    left = copy room_day(it.mei, ids[1 - leaver]).agenda
    expect left.suggestions.is_empty() and left.flags.is_empty()
  })
}

fn charted(tab: BrowserTab) -> List<Text> { tab.texts(css(".chart li.chart-row")) }

test "a room's chart has each errand once, and only those that are unclaimed can be changed" {
  set_time_limit(120s)
  at_dawn(() => {
    tab = busy_morning().0.open_tab("/rooms")
    tab.click("301")
    expect charted(tab) == [
      "Breakfast 07:30–08:30",
      "Lunch 11:30–12:30",
      "Fresh linens 09:00–16:00",
      "Diapers 10:00–14:00",
      "Towels 09:00–13:00 Change time",
      "Dinner 17:30–18:30 Change time",
      "Trash pickup 15:00–21:00 Change time",
    ]

    expect tab.is_visible("Quiet on this day: 00:00–07:00, 12:15–15:00, and 22:00–00:00")
    day = tab.bounding_boxes(css(".chart .track"))[2]
    linens = tab.bounding_boxes(css(".chart .bar"))[2]
    hours = [linens.x - day.x, linens.width].map(pixels => (pixels / day.width * 24.0).to_fixed(1))
    expect hours == ["9.0", "7.0"]
  })
}

test "a daily errand is changed or stopped for every day, unless someone has claimed it" {
  at_dawn(() => {
    tab = busy_morning().0.open_tab("/rooms")
    tab.click("301")
    tab.click("Change Dinner for every day")
    tab.type("Latest", "19:00")
    tab.click("Save")
    for item in ["Breakfast", "Lunch"] {
      tab.click("Stop bringing {item} every day")
      tab.click(css("dialog button", text: "Stop"))
    }

    expect tab.has_text(css("body"), "has to be handed back first")
    expect tab.texts(css(".daily .errand-label")) == [
      "Fresh linens 09:00–16:00",
      "Lunch 11:30–12:30",
      "Trash pickup 15:00–21:00",
      "Dinner 17:30–19:00",
    ]

    tab.click("Day after")
    tab.click("Add an errand")
    tab.click("Add")
    expect listed_visits(tab) == [
      "12:10 Room 301 Lunch 11:30–12:30 Fresh linens 09:00–16:00 Towels 09:00–18:00",
      "19:00 Room 301 Dinner 17:30–19:00 Trash pickup 15:00–21:00",
    ]
  })
}

test "stopping a daily errand leaves the day of it that was moved" {
  at_dawn(() => {
    it = ann_in_301()
    enter(it.yu, it.ann_id, :lunch, "11:30", "12:30", is_daily: true)
    lunch = Seen.of(room_day(it.yu, it.ann_id, tomorrow).agenda.suggestions[0].errands[0])
    (from, until) = (clock_time("13:00"), clock_time("14:00"))
    it.yu.send(Server.errands.reschedule(it.ann_id, lunch, tomorrow, from, until))
    it.yu.send(Server.errands.stop_daily(it.ann_id, seen_daily(it.yu, it.ann_id)))

    tab = it.yu.open_tab("/board")
    expect listed_visits(tab).is_empty()
    tab.click("Day after")
    expect listed_visits(tab) == ["14:00 Room 301 Lunch 13:00–14:00"]
    tab.click("Day after")
    expect tab.texts(css("h1")) == ["Thursday, March 4, 2027"] and listed_visits(tab).is_empty()
  })
}

test "a daily errand that's changed to a closed window is flagged today, and comes tomorrow" {
  at_dawn(() => {
    it = ann_in_301()
    enter(it.yu, it.ann_id, :lunch, "11:30", "12:30", is_daily: true)
    wait_until("10:00")
    retime_daily(it.yu, it.ann_id, "09:00", "09:30")

    (tab, guest) = (it.yu.open_tab("/board"), it.ann.open_tab("/"))
    expect flags(tab)
      == ["1 errand has no permitted time", "Lunch 09:00–09:30", "Its window has closed"]
    tab.click("Day after")
    expect listed_visits(tab) == ["09:30 Room 301 Lunch 09:00–09:30"]
    expect guest.texts(css("h1")) == ["Next knock tomorrow at 09:30"]
    expect guest.count(css(".alert")) == 0
  })
}
