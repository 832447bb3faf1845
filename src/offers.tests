// What everyone sees of an errand that's offered to a claimed visit.
import test_tabs { BrowserTab, css }
import server/scenarios { TestClient }
import ./center { at_dawn, checked_in, claiming_next, enter, hired, wait_until }

with scenarios, test_tabs

// Mei and Yu are on the staff, and Ann is in room 301.
data Cast { mei: TestClient, yu: TestClient, ann: TestClient, ann_id: Text }

// It's 10:00, and Mei has claimed Ann's lunch for 12:00.
fn lunch_claimed() -> Cast {
  (mei, yu) = (hired("Mei"), hired("Yu"))
  (ann, ann_id) = checked_in(mei, "Ann", "301")
  enter(mei, ann_id, :lunch, "11:30", "12:00")
  mei.send(claiming_next(mei, ann_id))
  wait_until("10:00")
  Cast { mei, yu, ann, ann_id }
}

fn Cast.enter_water(self, latest: Literal = "12:00") {
  enter(@yu, @ann_id, :water, "10:00", latest)
}

fn knocks(guest: BrowserTab) -> List<Text> { guest.texts(css(".knocks li")) }

test "a guest isn't told that an errand is coming while it's only offered" {
  at_dawn(() => {
    it = lunch_claimed()
    it.enter_water()
    guest = it.ann.open_tab("/")
    expect knocks(guest) == ["12:00 Lunch Mei is coming"]
    expect not guest.has_text(css("body"), "Drinking water")
  })
}
