import test_tabs { BrowserTab, css }
import server/scenarios { wait }
import ./center { at_dawn, checked_in, hired, today, tomorrow }

with scenarios, test_tabs

// Gives a line for each visit that's listed, such as "12:30 Room 301 Lunch 11:30–12:30".
pub fn listed_visits(tab: BrowserTab) -> List<Text> {
  tab.texts(css(".visit-time, .visit h3 a, .visit > .errands"))
    .chunks(3)
    .map(parts => parts.join(" "))
}

test "the five daily errands take three visits" {
  at_dawn(() => {
    mei = hired("mei")
    _ = checked_in(mei, "ann", "301", has_routine: true)
    expect listed_visits(mei.open_tab("/")) == [
      "08:30 Room 301 Breakfast 07:30–08:30",
      "12:30 Room 301 Lunch 11:30–12:30 Fresh linens 09:00–16:00",
      "18:30 Room 301 Dinner 17:30–18:30 Trash pickup 15:00–21:00",
    ]
  })
}

test "a guest who arrives in the afternoon gets the rest of today's errands, and all of tomorrow's" {
  at_dawn(() => {
    mei = hired("mei")
    wait(9h)
    _ = checked_in(mei, "ann", "301", has_routine: true)
    tab = mei.open_tab("/board")
    expect tab.texts(css(".visit-time")) == ["16:00", "18:30"] and tab.is_disabled("Day before")
    tab.click("Day after")
    expect tab.texts(css("h1")) == ["Wednesday, March 3, 2027"]
    expect tab.texts(css(".visit-time")) == ["08:30", "12:30", "18:30"]
  })
}

test "a day that has passed, or is too far off, gives the nearest that's planned" {
  at_dawn(() => {
    mei = hired("mei")
    expect mei.send(Server.board.show(Date.of(2027, 3, 1))).day == today
    expect mei.send(Server.board.show(tomorrow)).day == tomorrow
    expect mei.send(Server.board.show(Date.of(9999, 12, 31))).day == Date.of(2027, 3, 16)
  })
}
