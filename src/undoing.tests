// Undoing a visit that was marked done.
import calls { Seen }
import test_tabs { BrowserTab, css }
import server/scenarios { TestClient, stored_rows, wait }
import ./account { signed_in }
import ./board { listed_visits }
import ./center {
  Lags, Occupant, at_dawn, claiming_at, claiming_next, clock_time, enter, hired, lunch_rooms, race,
  room_day, seen_visit, set_quiet, today, undoing, wait_until,
}
import ./claiming { Undone }
import ./errands
import ./round_claims { held_by }
import ./visits

with scenarios, test_tabs

const is_on_round = "Room 302 at 11:35 is back on your round."
const is_on_board = "The errands for room 302 are back on the board."

// `guest` and `id` are those of room 302.
data Cast { mei: TestClient, yu: TestClient, guest: TestClient, id: Text, rooms: List<Occupant> }

// Rooms 301 to 303 each have only lunch, and Mei has claimed them for 11:30, 11:35 and 11:40.
fn lunches_claimed(is_302_daily: Bool = false) -> Cast {
  (mei, yu) = (hired("Mei"), hired("Yu"))
  rooms = lunch_rooms(mei, 303)
  id = copy rooms[1].id
  if is_302_daily {
    mei.send(Server.errands.remove(id, Seen.of(room_day(mei, id).agenda.suggestions[0].errands[0])))
    (from, until) = (clock_time("11:30"), clock_time("12:30"))
    mei.send(Server.errands.add(Set.of([copy id]), :lunch, today, from, until, true))
  }

  times: [Literal] = ["11:30", "11:35", "11:40"]
  for i, at in times { mei.send(claiming_at(mei, rooms[i].id, at)) }
  Cast { mei, yu, guest: rooms[1].guest, id, rooms }
}

fn Cast.finish_at(self, time: Literal) {
  wait_until(time)
  @mei.send(Server.visits.finish(@id, seen_visit(@mei, @id)))
}

fn Cast.undo(self) -> Undone { @mei.send(Server.visits.undo(@id, seen_visit(@mei, @id))) }

// Presses the card's Undo, and returns the board.
fn undo_on_board(staff: TestClient) -> BrowserTab {
  tab = staff.open_tab("/board")
  for step in ["Done (1)", "Undo room 302 at 11:35"] { tab.click(step) }
  tab
}

fn suggested_on(tab: BrowserTab) -> List<Text> {
  tab.click(css("[role=tab]:first-child"))
  listed_visits(tab)
}

test "a visit whose time has passed comes back Late, even once its window has closed" {
  at: Literal = each("12:00", "12:40")
  at_dawn(() => {
    it = lunches_claimed()
    it.finish_at("11:50")
    wait_until(at)
    tab = undo_on_board(it.mei)
    expect tab.is_visible(is_on_round)
    expect suggested_on(tab).is_empty() and tab.count(css(".flags")) == 0
    tab.click("My round 3")
    expect listed_visits(tab)[1] == "11:35 Room 302 Lunch 11:30–12:30"
    expect tab.texts(css(".visit h3"))[1] == "Room 302 guest-302 You Late"
    if at == "12:40" { return }

    expect it.guest.open_tab("/").texts(css("h1")) == ["Next knock at 11:35"]
    tab.click("Hand back room 302 at 11:35")
    expect it.mei.send(claiming_at(it.mei, it.id, "11:35")) fails e
      and e.message == "That time has passed."
  })
}

test "it comes back with what she took along, and an errand that's come since is offered to it" {
  at_dawn(() => {
    it = lunches_claimed()
    enter(it.yu, it.id, :towels, "09:00", "17:00")
    visit = copy room_day(it.mei, it.id).agenda.visits[0]
    it.mei.send(Server.visits.take_along(it.id, visit.state.id, visit.offers[0].id))
    it.finish_at("11:31")
    enter(it.yu, it.id, :water, "10:00", "14:00")
    expect listed_visits(it.yu.open_tab("/board")) == ["14:00 Room 302 Drinking water 10:00–14:00"]

    wait_until("11:33")
    tab = undo_on_board(it.mei)
    expect suggested_on(tab).is_empty()
    tab.click("My round 3")
    expect listed_visits(tab)[1] == "11:35 Room 302 Lunch 11:30–12:30 Towels 09:00–17:00"
    expect tab.is_visible("Take Drinking water along to room 302")
  })
}

test "Yu can't undo Mei's visit, and a manager gets back only a visit of her own" {
  at_dawn(() => {
    (it, manager) = (lunches_claimed(), signed_in("admin"))
    it.finish_at("11:32")
    expect it.yu.send(undoing(it.id, seen_visit(it.yu, it.id))) fails e and e.kind is :forbidden
    tab = undo_on_board(manager)
    expect tab.is_visible(is_on_board)
    expect suggested_on(tab) == ["12:30 Room 302 Lunch 11:30–12:30"]
    expect held_by(it.mei) == "301 11:30, 303 11:40" and held_by(manager) == ""

    manager.send(claiming_at(manager, it.id, "11:35"))
    manager.send(Server.visits.finish(it.id, seen_visit(manager, it.id)))
    expect undo_on_board(manager).is_visible(is_on_round) and held_by(manager) == "302 11:35"
  })
}

test "it doesn't come back if its daily errand has been retimed or stopped" {
  is_stopped = each(false, true)
  at_dawn(() => {
    it = lunches_claimed(is_302_daily: true)
    it.finish_at("11:32")
    lunch = Seen.of(it.yu.send(Server.board.one_room(it.id, today)).daily[0])
    it.yu.send(
      if is_stopped {
        Server.errands.stop_daily(it.id, lunch)
      } else {
        Server.errands.retime_daily(it.id, lunch, clock_time("12:00"), clock_time("13:00"))
      }
    )

    tab = undo_on_board(it.mei)
    expect tab.is_visible(is_on_board)
    expect suggested_on(tab).join("")
      == if is_stopped { "" } else { "13:00 Room 302 Lunch 12:00–13:00" }
    after = copy room_day(it.mei, it.id).agenda
    expect after.visits.is_empty() and after.flags.is_empty()
  })
}

test "an Undo that arrives just after her other device's doesn't hand the visit back" {
  at_dawn(() => {
    it = lunches_claimed()
    it.finish_at("11:32")
    slower = it.mei.open_tab("/board", browser: "phone")
    slower.click("Done (1)")
    slower.set_network(:late_request(3s))
    slower.click("Undo room 302 at 11:35")
    expect undo_on_board(it.mei).is_visible(is_on_round)
    wait(10s)
    expect slower.has_text(css("body"), "this has changed since you saw it")
    expect held_by(it.mei) == "301 11:30, 302 11:35, 303 11:40"

    saved = stored_rows("stays")
    expect it.undo() fails e and e.message == "That visit isn't marked done."
    expect stored_rows("stays") == saved
  })
}

// ## Where another rule outranks it

test "it doesn't come back if quiet time has met it, whether or not that's over" {
  (from, until, is_met): (Literal, Literal, Bool) = each(
    ("11:35", "11:40", true),
    ("11:45", "11:50", true),
    ("12:00", "12:10", true),
    ("11:00", "11:35", false),
    ("12:05", "12:10", false),
  )
  at_dawn(() => {
    it = lunches_claimed()
    it.finish_at("11:32")
    set_quiet(it.guest, from, until)
    wait_until("12:00")
    expect it.undo() == if is_met { Undone.on_board } else { :on_round }
    after = copy room_day(it.mei, it.id).agenda
    expect (after.visits.size, after.suggestions.size) == if is_met { (0, 1) } else { (1, 0) }
  })
}

// Mei has finished 302 early, and has then moved 303 up to its time.
fn time_given_to_303() -> Cast {
  it = lunches_claimed()
  it.finish_at("11:32")
  it.mei.send(Server.visits.hand_back(it.rooms[2].id, seen_visit(it.mei, it.rooms[2].id)))
  it.mei.send(claiming_at(it.mei, it.rooms[2].id, "11:35"))
  it
}

test "it doesn't come back if she has claimed another room for its time, even one that's now late" {
  at: Literal = each("11:33", "11:50")
  at_dawn(() => {
    it = time_given_to_303()
    wait_until(at)
    tab = undo_on_board(it.mei)
    expect tab.is_visible(is_on_board) and held_by(it.mei) == "301 11:30, 303 11:35"
    expect suggested_on(tab) == ["12:30 Room 302 Lunch 11:30–12:30"]
  })
}

test "it does come back once the start of quiet hours has called that other visit off" {
  at_dawn(() => {
    it = time_given_to_303()
    set_quiet(it.rooms[2].guest, "11:45", "12:00")
    wait_until("11:50")
    expect it.undo() is :on_round and held_by(it.mei) == "301 11:30, 302 11:35"
  })
}

test "two Undos and a claim for the same time, all at once, leave her one visit then" (lags: Lags) {
  set_time_limit(5m)
  at_dawn(() => {
    it = lunches_claimed()
    it.finish_at("11:32")
    other_id = it.rooms[2].id
    it.mei.send(Server.visits.hand_back(other_id, seen_visit(it.mei, other_id)))
    undo = undoing(it.id, seen_visit(it.mei, it.id))
    racing = [copy undo, undo, claiming_at(it.mei, other_id, "11:35")]
    simulate(only: [], () => {
      is_saved =
        race(racing.map(call => (copy it.mei, copy call)), lags).map(reply => reply.status() == 200)
      expect is_saved[0] != is_saved[1]
      expect held_by(it.mei) == "301 11:30, {if is_saved[2] { 303 } else { 302 }} 11:35"
      expect room_day(it.mei, it.id).agenda.suggestions.size == if is_saved[2] { 1 } else { 0 }
    })
  })
}
