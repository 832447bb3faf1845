// What everyone sees of an errand that's offered to a claimed visit.
import test_tabs { BrowserTab, css }
import server/scenarios { TestClient, wait }
import ./center { at_dawn, checked_in, claiming_next, enter, hired, wait_until }

with scenarios, test_tabs

// Mei and Yu are on the staff, and Ann is in room 301.
data Cast { mei: TestClient, yu: TestClient, ann: TestClient, ann_id: Text }

// It's 10:00, and Mei has claimed Ann's lunch for 12:00.
fn lunch_claimed() -> Cast {
  (mei, yu) = (hired("Mei"), hired("Yu"))
  (ann, ann_id) = checked_in(mei, "Ann", "301")
  enter(mei, ann_id, :lunch, "11:30", "12:00")
  mei.send(claiming_next(mei, ann_id))
  wait_until("10:00")
  Cast { mei, yu, ann, ann_id }
}

fn Cast.enter_water(self, latest: Literal = "12:00") {
  enter(@yu, @ann_id, :water, "10:00", latest)
}

fn knocks(guest: BrowserTab) -> List<Text> { guest.texts(css(".knocks li")) }

fn notice(tab: BrowserTab) -> List<Text> { tab.texts(css("[role=status] .offers-notice")) }
fn listed_offers(tab: BrowserTab) -> List<Text> { tab.texts(css(".offers li")) }
fn taken_on(round: BrowserTab) -> List<Text> { round.texts(css(".trolley > .errands li")) }
fn only_offered(round: BrowserTab) -> List<Text> { round.texts(css(".trolley .offer li")) }

test "a guest isn't told that an errand is coming while it's only offered" {
  at_dawn(() => {
    it = lunch_claimed()
    it.enter_water()
    guest = it.ann.open_tab("/")
    expect knocks(guest) == ["12:00 Lunch Mei is coming"]
    expect not guest.has_text(css("body"), "Drinking water")
  })
}

test "an offer shows on its holder's open screen and her trolley, and on everyone's board" {
  at_dawn(() => {
    it = lunch_claimed()
    (mei, yu) = (it.mei.open_tab("/rooms"), it.yu.open_tab("/board"))
    it.enter_water()
    wait(3s)
    expect notice(mei) == ["There's more to take along to room 301. See My round."]
    mei.click(css(".offers-notice"))
    expect taken_on(mei) == ["Lunch × 1"] and only_offered(mei) == ["Drinking water × 1"]

    expect notice(yu).is_empty() and yu.count(css(".visit, .flags")) == 0
    expect listed_offers(yu)
      == ["Room 301 Drinking water 10:00–12:00 Waiting for Mei at 12:00 Change time"]
  })
}
