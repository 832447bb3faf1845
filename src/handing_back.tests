// Handing back all of someone's claimed visits for one day, and one visit once its day is over.
import calls { ExportCall, Seen }
import test_tabs { BrowserTab, css, role }
import server/scenarios { TestClient, stored_rows, wait }
import ./account { signed_in }
import ./board
import ./center {
  Lags, Occupant, at_dawn, claiming_next, claiming_round, enter, handing_back_day, held_by, hired,
  lunch_rooms, planned, race, room_day, seen_visit, set_quiet, stretch_of, tomorrow, wait_until,
}
import ./my_room
import ./screens { listed_visits }
import ./visits

with scenarios, test_tabs

// ## A whole day

data Cast { mei: TestClient, yu: TestClient, guests: List<Occupant> }

// Mei has 301 to 303 from 11:30, and tea in 301 tomorrow. Yu has 304.
fn round_claimed() -> Cast {
  (mei, yu) = (hired("Mei"), hired("Yu"))
  guests = lunch_rooms(mei, 304)
  mei.send(claiming_round(planned(mei, stretch_of("301", "303"))))
  yu.send(claiming_next(yu, guests[3].id))
  enter(mei, guests[0].id, :tea, "15:00", "15:00", day: tomorrow)
  mei.send(claiming_next(mei, guests[0].id, tomorrow))
  Cast { mei, yu, guests }
}

fn Cast.handing_back(self) -> ExportCall<()> { handing_back_day(@mei) else panic("she has visits") }

fn day_buttons(tab: BrowserTab) -> List<Text> {
  tab.texts(css("main button")).filter(it => it.contains("day ("))
}

test "she or a manager hands back what's still claimed today, and nothing else" {
  set_time_limit(120s)
  is_manager = each(false, true)
  at_dawn(() => {
    it = round_claimed()
    wait_until("11:32")
    round = it.mei.open_tab("/round")
    round.click("Room 301 at 11:30 is done")
    it.guests[1].guest.send(Server.my_room.rest_now(60))
    wait(3s)
    expect held_by(it.mei) == "303 11:40, 301 15:00"
    expect day_buttons(round) == ["Hand back my day (Today)", "Hand back my day (Tomorrow)"]

    tab = if is_manager { signed_in("admin").open_tab("/board") } else { copy round }
    if is_manager { tab.click("Claimed (2)") }
    tab.click(if is_manager { "Hand back Mei's day (Today)" } else { "Hand back my day (Today)" })
    expect tab.has_text(css("dialog"), "Hand back 1 visit?")
    tab.click(css("dialog button", text: "Hand back"))
    wait(3s)

    expect held_by(it.mei) == "301 15:00" and held_by(it.yu) == "304 12:30"
    expect listed_visits(it.yu.open_tab("/board")) == ["12:30 Room 303 Lunch 11:30–12:30"]
    expect seen_visit(it.mei, it.guests[0].id).value.status is :done
    expect round.texts(css(".called-off-notice"))
      == ["Don't knock at room 302: a visit of yours was called off for quiet hours."]
    expect day_buttons(round) == ["Hand back my day (Tomorrow)"]
  })
}

test "other staff can't hand back her day, and a room's screen has no button for it" {
  at_dawn(() => {
    it = round_claimed()
    expect it.yu.send(it.handing_back()) fails e and e.kind is :forbidden
    board = it.yu.open_tab("/board")
    board.click("Claimed (4)")
    expect day_buttons(board) == ["Hand back my day (Today)"]
    board.click("Hand back my day (Today)")
    board.click("Cancel")
    expect held_by(it.yu) == "304 12:30"

    room = signed_in("admin").open_tab("/rooms/{it.guests[0].id}")
    room.click("Claimed (1)")
    expect day_buttons(room).is_empty()
  })
}

test "it leaves the stays just as handing back each visit would" {
  at_dawn(() => {
    it = round_claimed()
    set_quiet(it.guests[0].guest, "11:35", "11:40")
    enter(it.yu, it.guests[2].id, :water, "11:00", "14:00")

    // Quiet time has called off the late visit to 301, though that hasn't been saved.
    wait_until("11:40")
    it.mei.send(it.handing_back())
    suggested = it.guests.map(
      guest => room_day(it.yu, guest.id).agenda.suggestions
        .flat_map(visit => visit.errands.map(errand => errand.item.name))
        .join("+")
    )
    expect suggested == ["lunch", "lunch", "lunch+water", ""]
    expect it.mei.send(Server.board.my_round()).stops.map(stop => stop.visit.state.status.name)
      == ["called_off", "claimed"]
  })
}

test "nothing is handed back if her visits have changed since she was asked" {
  has_gained = each(false, true)
  at_dawn(() => {
    it = round_claimed()
    tab = it.mei.open_tab("/round")
    tab.click("Hand back my day (Today)")
    expect tab.has_text(css("dialog"), "Hand back 3 visits?")
    if has_gained {
      enter(it.yu, it.guests[0].id, :dinner, "17:30", "18:30")
      it.mei.send(claiming_next(it.mei, it.guests[0].id))
    } else {
      set_quiet(it.guests[0].guest, "11:00", "12:00")
    }

    wait(3s)
    saved = stored_rows("stays")
    tab.click(css("dialog button", text: "Hand back"))
    expect tab.has_text(css("body"), "has changed") and stored_rows("stays") == saved
  })
}

test "a manager can hand back what was left from yesterday, apart from today's" {
  at_dawn(() => {
    it = round_claimed()
    wait(24h)
    tab = signed_in("admin").open_tab("/board")
    tab.click("Claimed (5)")
    expect day_buttons(tab) == [
      "Hand back Mei's day (Mar 2)",
      "Hand back Yu's day (Mar 2)",
      "Hand back Mei's day (Today)",
    ]
    tab.click("Hand back Mei's day (Mar 2)")
    tab.click(css("dialog button", text: "Hand back"))
    expect held_by(it.mei) == "301 15:00" and tab.count(css(".flags li")) == 3
  })
}

test "if she finishes a visit as her day is handed back, only one of those is saved" (lags: Lags) {
  set_time_limit(5m)
  at_dawn(() => {
    it = round_claimed()
    wait_until("11:30")
    first_id = it.guests[0].id
    racing = [
      (signed_in("admin"), it.handing_back()),
      (copy it.mei, Server.visits.finish(first_id, seen_visit(it.mei, first_id))),
    ]

    simulate(only: [], () => {
      is_saved = race(racing, lags).map(reply => reply.status() == 200)
      expect is_saved[0] != is_saved[1]
      expect held_by(it.mei)
        == if is_saved[0] { "301 15:00" } else { "302 11:35, 303 11:40, 301 15:00" }
    })
  })
}

// ## One visit, after its day

test "yesterday's done visit can't be handed back, even by a manager" {
  at_dawn(() => {
    mei = hired("Mei")
    id = copy lunch_rooms(mei, 301)[0].id
    mei.send(claiming_next(mei, id))
    wait_until("11:32")
    mei.send(Server.visits.finish(id, seen_visit(mei, id)))
    handing_back = Server.visits.hand_back(id, seen_visit(mei, id))
    wait(12h + 33m)

    for asker in [copy mei, signed_in("admin")] {
      expect asker.send(handing_back) fails e
        and e.message == "A done visit from an earlier day can't be handed back."
    }

    expect room_day(mei, id, tomorrow).agenda.flags.is_empty()
  })
}

test "an earlier day's visit that's claimed or called off can still be handed back" {
  (is_called_off, is_manager) = (each(false, true), each(false, true))
  at_dawn(() => {
    mei = hired("Mei")
    Occupant { guest, id } = copy lunch_rooms(mei, 301)[0]
    mei.send(claiming_next(mei, id))
    if is_called_off { set_quiet(guest, "13:00", "15:00") }
    wait(18h + 5m)

    asker = if is_manager { signed_in("admin") } else { copy mei }
    visit = copy mei.send(Server.board.my_round()).stops[0].visit
    expect (visit.state.status is :called_off) == is_called_off
    asker.send(Server.visits.hand_back(id, Seen.of(visit.state)))
    expect mei.send(Server.board.my_round()).stops.is_empty()
    expect room_day(mei, id, tomorrow).agenda.flags.map(it => it.errand.item.name) == ["lunch"]
  })
}
