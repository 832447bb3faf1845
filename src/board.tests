import test_tabs { BrowserTab, css, role }
import server/scenarios { wait }
import ./center { at_dawn, busy_morning, checked_in, hired, today, tomorrow }
import ./screens { listed_visits }

with scenarios, test_tabs

test "the five daily errands take three visits" {
  at_dawn(() => {
    mei = hired("mei")
    _ = checked_in(mei, "ann", "301", has_routine: true)
    expect listed_visits(mei.open_tab("/")) == [
      "08:30 Room 301 Breakfast 07:30–08:30",
      "12:30 Room 301 Lunch 11:30–12:30 Fresh linens 09:00–16:00",
      "18:30 Room 301 Dinner 17:30–18:30 Trash pickup 15:00–21:00",
    ]
  })
}

test "a guest who arrives in the afternoon gets the rest of today's errands, and all of tomorrow's" {
  at_dawn(() => {
    mei = hired("mei")
    wait(9h)
    _ = checked_in(mei, "ann", "301", has_routine: true)
    tab = mei.open_tab("/board")
    expect tab.texts(css(".visit-time")) == ["16:00", "18:30"] and tab.is_disabled("Day before")
    tab.click("Day after")
    expect tab.texts(css("h1")) == ["Wednesday, March 3, 2027"]
    expect tab.texts(css(".visit-time")) == ["08:30", "12:30", "18:30"]
  })
}

test "a day that has passed, or is too far off, gives the nearest that's planned" {
  at_dawn(() => {
    mei = hired("mei")
    expect mei.send(Server.board.show(Date.of(2027, 3, 1))).day == today
    expect mei.send(Server.board.show(tomorrow)).day == tomorrow
    expect mei.send(Server.board.show(Date.of(9999, 12, 31))).day == Date.of(2027, 3, 16)
  })
}

// Four rooms have five daily errands each, and there are four more, of which one is flagged. Each
// room has three visits, except that 305's water can't wait for lunch.
test "the overview counts each errand and visit once, whatever its stage" {
  at_dawn(() => {
    tab = busy_morning().0.open_tab("/board")
    expect tab.texts(css(".tally div")) == ["Errands 23", "Visits 13", "Knocks saved 10"]
    expect tab.texts(css(".flags li > a, .flags .errand-label"))
      == ["Room 302", "Afternoon snack 14:30–16:00"]
    expect ["suggested", "claimed", "done"].map(mark => tab.count(css(".timeline .marker-{mark}")))
      == [7, 2, 4]
    expect tab.texts(css(".timeline a:has(.moon)")) == ["305"]
    tab.click("Day after")
    expect tab.texts(css(".tally div")) == ["Errands 20", "Visits 12", "Knocks saved 8"]
  })
}

test "the timeline draws quiet hours and visits at their times" {
  set_time_limit(120s)
  at_dawn(() => {
    tab = busy_morning().0.open_tab("/board")
    day = tab.bounding_boxes(css(".timeline .track"))[0]
    nap = tab.bounding_box(role(:img, "Quiet from 12:15 to 15:00"))
    lunch = tab.bounding_box(role(:img, "12:10 Lunch, Fresh linens, Diapers, and Towels"))
    pixels = [nap.x, nap.x + nap.width, lunch.x + lunch.width / 2.0]
    slots = pixels.map(x => ((x - day.x) / day.width * 288.0).round().to_int_clamped(0, 287))
    expect slots.map(slot => clock.text(slot)) == ["12:15", "15:00", "12:10"]
  })
}
