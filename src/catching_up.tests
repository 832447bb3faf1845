// Catching up on a round by tapping the top card's Done, again and again. These need a layout, so
// they run in Chromium.
import test_tabs { BrowserTab, css }
import server/scenarios { TestClient, wait }
import ./board
import ./center { at_dawn, claiming_round, held_by, hired, lunch_rooms, planned, wait_until }
import ./screens { Spot, middle_of, tap }

with scenarios, test_tabs

// Mei holds lunch for rooms 301 to 308, from 11:30 to 12:05, and it's 12:10.
fn behind_on_lunches() -> TestClient {
  mei = hired("Mei")
  _ = lunch_rooms(mei, 308)
  mei.send(claiming_round(planned(mei)))
  wait_until("12:10")
  mei
}

fn round_on_phone(mei: TestClient, height: Int) -> BrowserTab {
  phone = mei.open_tab("/round")
  phone.resize(390, height)
  phone
}

const top_done: Text = css(".visit:first-child .main-step")

test "eight taps on one spot finish eight rooms, and the message's Undo puts back just the last" {
  set_time_limit(120s)
  height = each(664, 560)
  at_dawn(() => {
    mei = behind_on_lunches()
    phone = round_on_phone(mei, height)
    spot = Spot { x: 300.0, y: phone.bounding_box(top_done).y + 4.0 }
    for _ in 0..8 {
      tap(phone, spot)
      wait(1s)
    }

    expect held_by(mei) == ""
    expect phone.texts(css(".toast")) == ["Room 308 at 12:05 is done. Undo ×"]
    phone.click("Undo")
    expect held_by(mei) == "308 12:05"
  })
}

// An earlier day's visit has a message with no Undo, and that mustn't be in the way either.
test "no message ever covers any part of the next Done, whichever day the visits are from" {
  set_time_limit(5m)
  (height, language) = each((560, "en"), (560, "zh-TW"), (664, "en"))
  delay = each(0h, 24h)
  at_dawn(() => {
    mei = behind_on_lunches()
    wait(delay)
    phone = round_on_phone(mei, height)
    phone.visit("/round?lang={language}")
    for left in reverse 1..8 {
      tap(phone, middle_of(phone, top_done))
      expect mei.send(Server.board.my_round()).stops.size == left
      next = phone.bounding_box(top_done)
      expect phone.bounding_boxes(css(".toast")).all(message => not message.overlaps(next))
      wait(600ms)
    }
  })
}
