// Undoing a visit that was marked done.
import calls { Seen }
import test_tabs { BrowserTab, css, role }
import server/scenarios { TestClient, kill, start, stored_rows, wait }
import ./account { signed_in }
import ./center {
  Lags, Occupant, ann_in_301, at_dawn, claiming_at, enter, held_by, hired, lunch_rooms, race,
  retime_daily, room_day, seen_daily, seen_visit, set_quiet, undoing, wait_until,
}
import ./claiming { Undone }
import ./errands
import ./visits
import ./my_room
import ./screens { knocks, listed_visits }

with scenarios, test_tabs

const is_on_round = "Room 302 at 11:35 is back on your round."
const is_on_board = "The errands for room 302 are back on the board."

// `guest` and `id` are those of room 302.
data Cast { mei: TestClient, yu: TestClient, guest: TestClient, id: Text, rooms: List<Occupant> }

// Rooms 301 to 303 each have only lunch, and Mei has claimed them for 11:30, 11:35 and 11:40.
fn lunches_claimed(is_302_daily: Bool = false) -> Cast {
  (mei, yu) = (hired("Mei"), hired("Yu"))
  rooms = lunch_rooms(mei, 303)
  id = copy rooms[1].id
  if is_302_daily {
    mei.send(Server.errands.remove(id, Seen.of(room_day(mei, id).agenda.suggestions[0].errands[0])))
    enter(mei, id, :lunch, "11:30", "12:30", is_daily: true)
  }

  times: [Literal] = ["11:30", "11:35", "11:40"]
  for i, at in times { mei.send(claiming_at(mei, rooms[i].id, at)) }
  Cast { mei, yu, guest: rooms[1].guest, id, rooms }
}

fn Cast.finish_at(self, time: Literal) {
  wait_until(time)
  @mei.send(Server.visits.finish(@id, seen_visit(@mei, @id)))
}

fn Cast.undo(self) -> Undone { @mei.send(Server.visits.undo(@id, seen_visit(@mei, @id))) }

// Presses the card's Undo, and returns the board.
fn undo_on_board(staff: TestClient) -> BrowserTab {
  tab = staff.open_tab("/board")
  for step in ["Done (1)", "Undo room 302 at 11:35"] { tab.click(step) }
  tab
}

fn suggested_on(tab: BrowserTab) -> List<Text> {
  tab.click(css("[role=tab]:first-child"))
  listed_visits(tab)
}

test "a visit whose time has passed comes back Late, even once its window has closed" {
  at: Literal = each("12:00", "12:40")
  at_dawn(() => {
    it = lunches_claimed()
    it.finish_at("11:50")
    wait_until(at)
    tab = undo_on_board(it.mei)
    expect tab.is_visible(is_on_round)
    expect suggested_on(tab).is_empty() and tab.count(css(".flags")) == 0
    tab.click("My round 3")
    expect listed_visits(tab)[1] == "11:35 Room 302 Lunch 11:30–12:30"
    expect tab.texts(css(".visit h3"))[1] == "Room 302 guest-302 You Late"
    if at == "12:40" { return }

    expect it.guest.open_tab("/").texts(css("h1")) == ["Next knock at 11:35"]
    tab.click("Hand back room 302 at 11:35")
    expect it.mei.send(claiming_at(it.mei, it.id, "11:35")) fails e
      and e.message == "That time has passed."
  })
}

test "it comes back with what she took along, and an errand that's come since is offered to it" {
  at_dawn(() => {
    it = lunches_claimed()
    enter(it.yu, it.id, :towels, "09:00", "17:00")
    visit = copy room_day(it.mei, it.id).agenda.visits[0]
    it.mei.send(Server.visits.take_along(it.id, visit.state.id, visit.offers[0].id))
    it.finish_at("11:31")
    enter(it.yu, it.id, :water, "10:00", "14:00")
    expect listed_visits(it.yu.open_tab("/board")) == ["14:00 Room 302 Drinking water 10:00–14:00"]

    wait_until("11:33")
    tab = undo_on_board(it.mei)
    expect suggested_on(tab).is_empty()
    tab.click("My round 3")
    expect listed_visits(tab)[1] == "11:35 Room 302 Lunch 11:30–12:30 Towels 09:00–17:00"
    expect tab.is_visible("Take Drinking water along to room 302")
  })
}

test "Yu can't undo Mei's visit, and a manager gets back only a visit of her own" {
  at_dawn(() => {
    (it, manager) = (lunches_claimed(), signed_in("admin"))
    it.finish_at("11:32")
    expect it.yu.send(undoing(it.id, seen_visit(it.yu, it.id))) fails e and e.kind is :forbidden
    tab = undo_on_board(manager)
    expect tab.is_visible(is_on_board)
    expect suggested_on(tab) == ["12:30 Room 302 Lunch 11:30–12:30"]
    expect held_by(it.mei) == "301 11:30, 303 11:40" and held_by(manager) == ""

    manager.send(claiming_at(manager, it.id, "11:35"))
    manager.send(Server.visits.finish(it.id, seen_visit(manager, it.id)))
    expect undo_on_board(manager).is_visible(is_on_round) and held_by(manager) == "302 11:35"
  })
}

test "it doesn't come back if its daily errand has been retimed or stopped" {
  is_stopped = each(false, true)
  at_dawn(() => {
    it = lunches_claimed(is_302_daily: true)
    it.finish_at("11:32")
    if is_stopped {
      it.yu.send(Server.errands.stop_daily(it.id, seen_daily(it.yu, it.id)))
    } else {
      retime_daily(it.yu, it.id, "12:00", "13:00")
    }

    tab = undo_on_board(it.mei)
    expect tab.is_visible(is_on_board)
    expect suggested_on(tab).join("")
      == if is_stopped { "" } else { "13:00 Room 302 Lunch 12:00–13:00" }
    after = copy room_day(it.mei, it.id).agenda
    expect after.visits.is_empty() and after.flags.is_empty()
  })
}

test "it does come back if its daily errand has been retimed and then changed back" {
  at_dawn(() => {
    it = ann_in_301()
    enter(it.yu, it.ann_id, :lunch, "11:30", "12:30", is_daily: true)
    it.mei.send(claiming_at(it.mei, it.ann_id, "11:35"))
    wait_until("11:32")
    it.mei.send(Server.visits.finish(it.ann_id, seen_visit(it.mei, it.ann_id)))
    retime_daily(it.yu, it.ann_id, "12:00", "13:00")
    retime_daily(it.yu, it.ann_id, "11:30", "12:30")
    expect it.mei.send(Server.visits.undo(it.ann_id, seen_visit(it.mei, it.ann_id))) is :on_round
    expect held_by(it.mei) == "301 11:35"
  })
}

test "an Undo that arrives just after her other device's doesn't hand the visit back" {
  at_dawn(() => {
    it = lunches_claimed()
    it.finish_at("11:32")
    slower = it.mei.open_tab("/board", browser: "phone")
    slower.click("Done (1)")
    slower.set_network(:late_request(3s))
    slower.click("Undo room 302 at 11:35")
    expect undo_on_board(it.mei).is_visible(is_on_round)
    wait(10s)
    expect slower.has_text(css("body"), "this has changed since you saw it")
    expect held_by(it.mei) == "301 11:30, 302 11:35, 303 11:40"

    saved = stored_rows("stays")
    expect it.undo() fails e and e.message == "That visit isn't marked done."
    expect stored_rows("stays") == saved
  })
}

// ## The message after Done

// The newest is first.
fn messages(tab: BrowserTab) -> List<Text> {
  tab.texts(css(".toast")).map(it => it.replace(" ×", ""))
}

const newest_undo: Text = css(".toast:first-child button", text: "Undo")

test "a second tap finishes the next room, and its message's Undo puts that back" {
  set_time_limit(120s)
  at_dawn(() => {
    it = lunches_claimed()
    wait_until("11:32")
    phone = it.mei.open_tab("/round")
    phone.resize(390, 800)
    for step in ["Room 301 at 11:30 is done", "Room 302 at 11:35 is done"] { phone.click(step) }
    expect messages(phone) == ["Room 302 at 11:35 is done. Undo"]
    links = phone.bounding_box(css("nav"))
    expect phone.bounding_boxes(css(".toast")).all(box => not box.overlaps(links))
    phone.click(newest_undo)
    expect messages(phone) == [is_on_round]

    for is_restarted in [false, true] {
      if is_restarted {
        kill()
        start([])
        phone.reload()
      }

      expect listed_visits(phone)
        == ["11:35 Room 302 Lunch 11:30–12:30", "11:40 Room 303 Lunch 11:30–12:30"]
      expect phone.texts(css(".trolley li")) == ["Lunch × 2"]
      expect knocks(it.guest.open_tab("/")) == ["11:35 Lunch Mei is coming"]
      expect it.yu.open_tab("/board").texts(role(:tab))
        == ["To claim (0)", "Claimed (2)", "Done (1)"]
    }

    phone.click("Room 302 at 11:35 is done")
    expect held_by(it.mei) == "303 11:40"
  })
}

test "the message follows her to another screen, and goes after ten seconds" {
  at_dawn(() => {
    it = lunches_claimed()
    wait_until("11:32")
    tab = it.mei.open_tab("/round")
    for step in ["Room 302 at 11:35 is done", "Board"] { tab.click(step) }
    wait(8s)
    expect messages(tab) == ["Room 302 at 11:35 is done. Undo"]
    wait(3s)
    expect messages(tab).is_empty() and seen_visit(it.mei, it.id).value.status is :done
  })
}

test "the latest message has its own ten seconds, and outlasts a card's Undo for another room" {
  at_dawn(() => {
    it = lunches_claimed()
    wait_until("11:32")
    tab = it.mei.open_tab("/round")
    tab.click("Room 302 at 11:35 is done")
    wait(6s)
    for step in ["Room 301 at 11:30 is done", "Board", "Done (2)", "Undo room 302 at 11:35"] {
      tab.click(step)
    }

    wait(8s)
    expect messages(tab) == ["Room 301 at 11:30 is done. Undo"]
    wait(3s)
    expect messages(tab).is_empty() and held_by(it.mei) == "302 11:35, 303 11:40"
  })
}

test "the card's Undo takes the message's away" {
  at_dawn(() => {
    it = lunches_claimed()
    wait_until("11:32")
    tab = it.mei.open_tab("/round")
    for step in ["Room 302 at 11:35 is done", "Board", "Done (1)", "Undo room 302 at 11:35"] {
      tab.click(step)
    }

    expect messages(tab) == [is_on_round]
  })
}

test "the message's Undo doesn't hand back a visit that another screen has put back" {
  at_dawn(() => {
    it = lunches_claimed()
    wait_until("11:32")
    tab = it.mei.open_tab("/round")
    tab.click("Room 302 at 11:35 is done")
    expect undo_on_board(it.mei).is_visible(is_on_round)
    tab.click(newest_undo)
    expect tab.has_text(css("body"), "this has changed since you saw it")
    expect held_by(it.mei) == "301 11:30, 302 11:35, 303 11:40"
  })
}

test "she can leave the page with no warning while Undo is on offer" {
  at_dawn(() => {
    it = lunches_claimed()
    wait_until("11:32")
    tab = it.mei.open_tab("/round")
    tab.click("Room 301 at 11:30 is done")
    tab.reload()
    expect tab.browser_messages().is_empty()
  })
}

test "a Done that's refused has no message" {
  at_dawn(() => {
    it = lunches_claimed()
    wait_until("11:32")
    tab = it.mei.open_tab("/round")
    tab.set_network(:late_request(2s))
    tab.click("Room 302 at 11:35 is done")
    signed_in("admin").send(Server.visits.hand_back(it.id, seen_visit(it.mei, it.id)))
    wait(6s)
    expect tab.has_text(css("body"), "That visit has been handed back.")
      and messages(tab).is_empty()
  })
}

// Mei also holds soup for room 301 at 23:50. Returns her round, as it's opened at 23:59:55.
fn Cast.round_at_midnight(self) -> BrowserTab {
  enter(@mei, @rooms[0].id, :soup, "23:00", "23:55")
  @mei.send(claiming_at(@mei, @rooms[0].id, "23:50"))
  wait_until("23:59:55")
  @mei.open_tab("/round")
}

test "the message for an earlier day's visit has no Undo" {
  at_dawn(() => {
    tab = lunches_claimed().round_at_midnight()
    wait(5m + 5s)
    tab.click("Room 301 at 23:50 is done")
    expect messages(tab) == ["Room 301 at 23:50 is done."]
    expect tab.texts(css(".toast button")) == ["×"]
  })
}

test "an Undo that was offered just before midnight is refused after it" {
  at_dawn(() => {
    tab = lunches_claimed().round_at_midnight()
    tab.click("Room 301 at 23:50 is done")
    saved = stored_rows("stays")
    wait(7s)
    tab.click(newest_undo)
    expect tab.has_text(css("body"), "A visit from an earlier day can't be undone.")
    expect stored_rows("stays") == saved
  })
}

test "the messages are in Chinese too" {
  at_dawn(() => {
    it = lunches_claimed()
    wait_until("11:32")
    tab = it.mei.open_tab("/round?lang=zh-TW")
    undo = css(".toast button", text: "復原")
    tab.click("完成 302 房 11:35 的到房")
    expect messages(tab) == ["302 房 11:35 的到房已完成。 復原"]
    tab.click(undo)
    expect messages(tab) == ["302 房 11:35 的到房已回到您的行程。"]

    wait(6s)
    tab.click("完成 302 房 11:35 的到房")
    it.guest.send(Server.my_room.rest_now(30))
    tab.click(undo)
    expect messages(tab) == ["302 房的事項已退回看板。"]
  })
}

// ## Where another rule outranks it

test "it doesn't come back if quiet time has met it, whether or not that's over" {
  (from, until, is_met): (Literal, Literal, Bool) = each(
    ("11:35", "11:40", true),
    ("11:45", "11:50", true),
    ("12:00", "12:10", true),
    ("11:00", "11:35", false),
    ("12:05", "12:10", false),
  )
  at_dawn(() => {
    it = lunches_claimed()
    it.finish_at("11:32")
    set_quiet(it.guest, from, until)
    wait_until("12:00")
    expect it.undo() == if is_met { Undone.on_board } else { :on_round }
    after = copy room_day(it.mei, it.id).agenda
    expect (after.visits.size, after.suggestions.size) == if is_met { (0, 1) } else { (1, 0) }
  })
}

// Mei has finished 302 early, and has then moved 303 up to its time.
fn time_given_to_303() -> Cast {
  it = lunches_claimed()
  it.finish_at("11:32")
  it.mei.send(Server.visits.hand_back(it.rooms[2].id, seen_visit(it.mei, it.rooms[2].id)))
  it.mei.send(claiming_at(it.mei, it.rooms[2].id, "11:35"))
  it
}

test "it doesn't come back if she has claimed another room for its time, even one that's now late" {
  at: Literal = each("11:33", "11:50")
  at_dawn(() => {
    it = time_given_to_303()
    wait_until(at)
    tab = undo_on_board(it.mei)
    expect tab.is_visible(is_on_board) and held_by(it.mei) == "301 11:30, 303 11:35"
    expect suggested_on(tab) == ["12:30 Room 302 Lunch 11:30–12:30"]
  })
}

test "it does come back once the start of quiet hours has called that other visit off" {
  at_dawn(() => {
    it = time_given_to_303()
    set_quiet(it.rooms[2].guest, "11:45", "12:00")
    wait_until("11:50")
    expect it.undo() is :on_round and held_by(it.mei) == "301 11:30, 302 11:35"
  })
}

test "two Undos and a claim for the same time, all at once, leave her one visit then" (lags: Lags) {
  set_time_limit(5m)
  at_dawn(() => {
    it = lunches_claimed()
    it.finish_at("11:32")
    other_id = it.rooms[2].id
    it.mei.send(Server.visits.hand_back(other_id, seen_visit(it.mei, other_id)))
    undo = undoing(it.id, seen_visit(it.mei, it.id))
    racing = [copy undo, undo, claiming_at(it.mei, other_id, "11:35")]
    simulate(only: [], () => {
      is_saved =
        race(racing.map(call => (copy it.mei, copy call)), lags).map(reply => reply.status() == 200)
      expect is_saved[0] != is_saved[1]
      expect held_by(it.mei) == "301 11:30, {if is_saved[2] { 303 } else { 302 }} 11:35"
      expect room_day(it.mei, it.id).agenda.suggestions.size == if is_saved[2] { 1 } else { 0 }
    })
  })
}
