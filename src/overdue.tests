// What the guest's screen and the Rooms list say of a visit that's late and still claimed.
import calls { Seen }
import test_tabs { BrowserTab, css }
import server/scenarios { TestClient, becomes_true, wait }
import ../share/items { Item }
import ./board
import ./center {
  at_dawn, checked_in, claiming_at, enter, hired, room_day, seen_visit, tomorrow, wait_until,
}
import ./visits

with scenarios, test_tabs

// Mei and Yu are on the staff, and Ann is in room 301.
data Cast { mei: TestClient, yu: TestClient, ann: TestClient, ann_id: Text }

// Ann has only this errand, which Mei has claimed.
fn claimed(item: Item, earliest: Literal, latest: Literal, at: Literal) -> Cast {
  (mei, yu) = (hired("Mei"), hired("Yu"))
  (ann, ann_id) = checked_in(mei, "Ann", "301")
  enter(mei, ann_id, item, earliest, latest)
  mei.send(claiming_at(mei, ann_id, at))
  Cast { mei, yu, ann, ann_id }
}

// The lines at the top of a guest's screen, below her room's number.
fn top_of(guest: BrowserTab) -> List<Text> {
  guest.texts(css(".next-knock h1, .next-knock h1 ~ p"))
}

fn next_knocks(desk: BrowserTab) -> List<Text> { desk.texts(css("tbody tr > :nth-child(3)")) }

const may_knock = "Someone may still knock"
const late_lunch = "Mei is late with Lunch, due at 11:35."

test "a lunch that's hours late is on both screens until it's done, even if they're left open" {
  set_time_limit(120s)
  at_dawn(() => {
    it = claimed(:lunch, "11:30", "12:30", at: "11:35")
    wait_until("12:00")
    (guest, desk) = (it.ann.open_tab("/"), it.yu.open_tab("/rooms"))
    expect top_of(guest) == ["Next knock at 11:35", "Lunch"]

    times: [Literal] = ["12:10:05", "18:00"]
    for time in times {
      wait_until(time)
      expect_only_late(guest, late_lunch)
      expect_only_late(it.ann.open_tab("/"), late_lunch)
      expect next_knocks(desk) == ["11:35 Late"]
      expect next_knocks(it.yu.open_tab("/rooms")) == ["11:35 Late"]
    }

    it.mei.send(Server.visits.finish(it.ann_id, seen_visit(it.mei, it.ann_id)))
    wait(3s)
    expect top_of(guest) == ["No more knocks are planned for today or tomorrow"]
    expect next_knocks(desk) == [""]
  })
}

fn expect_only_late(guest: BrowserTab, line: Str) {
  expect top_of(guest) == [may_knock, line]
  expect not guest.has_text(css("main"), "planned")
}

test "a late lunch is beside her next knock, until a rest calls it off" {
  at_dawn(() => {
    it = claimed(:lunch, "11:30", "12:30", at: "11:35")
    enter(it.yu, it.ann_id, :dinner, "17:30", "18:30")
    wait_until("14:00")
    (guest, desk) = (it.ann.open_tab("/"), it.yu.open_tab("/rooms"))
    expect top_of(guest) == ["Next knock at 18:30", "Dinner", late_lunch]
    expect next_knocks(desk) == ["11:35 Late"]

    guest.click("1 hour")
    expect top_of(guest) == ["Next knock at 18:30", "Dinner"]
    expect not guest.has_text(css("main"), "Mei")
    expect becomes_true(
      3s,
      () => desk.texts(css("tbody tr")) == ["301 Ann 18:30 Resting now 1 errand flagged"],
    )
  })
}

test "a visit that's late from an earlier day is given with its day, until it's handed back" {
  set_time_limit(120s)
  at_dawn(() => {
    it = claimed(:soup, "23:00", "23:55", at: "23:50")
    wait_until("23:59")

    // These lead to 00:26, and to 09:00 on March 4.
    for pause in [27m, 32h + 34m] {
      wait(pause)
      (guest, desk) = (it.ann.open_tab("/"), it.yu.open_tab("/rooms"))
      expect_only_late(guest, "Mei is late with Evening soup, due at 23:50 on Mar 2.")
      expect next_knocks(desk) == ["Mar 2 23:50 Late"]
      guest.close()
      desk.close()
    }

    it.mei.open_tab("/round").click("Hand back room 301 at 23:50")
    expect it.yu.open_tab("/board").texts(css(".flags .reason")) == ["Missed on Mar 2"]
    expect next_knocks(it.yu.open_tab("/rooms")) == [""]
  })
}
