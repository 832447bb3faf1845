// How scenes read and press the screens, where more than one file of them does.
import test_tabs { BrowserTab, css }
import server/scenarios { TestClient }

// ## A guest's screen

// Gives a line for each knock of today's and tomorrow's, such as "12:00 Lunch Mei is coming".
pub fn knocks(guest: BrowserTab) -> List<Text> { guest.texts(css(".knocks li")) }

pub fn knocks_today(guest: BrowserTab) -> List<Text> {
  guest.texts(css(".guest-day:first-child .knocks li"))
}

pub fn periods(guest: BrowserTab) -> List<Text> { guest.texts(css(".periods li")) }

// ## The staff's screens

// Gives a line for each visit that's listed, such as "12:30 Room 301 Lunch 11:30–12:30".
pub fn listed_visits(tab: BrowserTab) -> List<Text> {
  tab.texts(css(".visit-time, .visit h3 a, .visit > .errands"))
    .chunks(3)
    .map(parts => parts.join(" "))
}

pub fn open_planner(staff: TestClient) -> BrowserTab {
  tab = staff.open_tab("/board")
  tab.click("Plan a round")
  tab
}

// Gives a line for each visit that fits the round, such as "11:30 Room 301".
pub fn planned_rows(planner: BrowserTab) -> List<Text> {
  planner.texts(css(".planned > ol > li > strong")).chunks(2).map(it => it.join(" "))
}

pub fn plan_summary(planner: BrowserTab) -> Text {
  planner.texts(css("dialog p[role=status]")).join("")
}

// ## Taps, which need Chromium's layout

// A point in the window, in pixels from its top left corner.
pub data Spot { x: F64, y: F64 }

pub fn middle_of(tab: BrowserTab, target: Str) -> Spot {
  box = tab.bounding_box(target)
  Spot { x: box.x + box.width / 2.0, y: box.y + box.height / 2.0 }
}

// Presses whatever is at that spot, without waiting for it to be ready as `click` would.
pub fn tap(tab: BrowserTab, spot: Spot) {
  page = tab.bounding_box(css("html"))
  tab.point_at(css("html"), spot.x - page.x, spot.y - page.y)
  tab.pointer_down()
  tab.pointer_up()
}
