// Nobody claims two visits for the same five minutes.
import calls { ExportCall, Seen }
import test_tabs { BrowserTab, css, role }
import server/scenarios { TestClient, becomes_true }
import ./account { signed_in }
import ./center {
  Lags, at_dawn, checked_in, claiming_at, enter, hired, lunch_rooms, race, room_day, seen_visit,
  set_quiet, tomorrow, wait_until,
}
import ./visits
import ./board

with scenarios, test_tabs

// Gives a line for each suggested visit, with its buttons.
fn cards(tab: BrowserTab) -> List<Text> {
  tab.texts(css(".visit-time, .visit h3 a, .visit-buttons")).chunks(3).map(parts => parts.join(" "))
}

// Returns the id of the guest in room 303, who has only soup, at just 12:30.
fn soup_room(staff: TestClient) -> Text {
  (_, guest_id) = checked_in(staff, "guest-303", "303")
  enter(staff, guest_id, :soup, "12:30", "12:30")
  guest_id
}

test "a card claims the latest time at which she's free, or says that she has none" {
  set_time_limit(120s)
  at_dawn(() => {
    (mei, yu) = (hired("Mei"), hired("Yu"))
    rooms = lunch_rooms(mei, 302)
    _ = soup_room(mei)
    mei.send(claiming_at(mei, rooms[0].id, "12:30"))
    expect cards(yu.open_tab("/board")) == ["12:30 Room 302 Earlier Claim", "12:30 Room 303 Claim"]
    expect mei.open_tab("/rooms/{rooms[1].id}").is_visible("Claim room 302 at 12:25")
    expect rooms[1].guest.open_tab("/").texts(css("h1")) == ["Next knock at 12:30"]

    tab = mei.open_tab("/board")
    expect cards(tab) == [
      "12:30 Room 302 Earlier Claim for 12:25",
      "12:30 Room 303 You have no free time for this visit.",
    ]
    expect tab.count(css(".flags")) == 0
    tab.click("Claim room 302 at 12:25")
    expect room_day(mei, rooms[1].id).agenda.visits.map(it => clock.text(it.when.slot)) == ["12:25"]
  })
}

test "Earlier leaves out her busy times" {
  at_dawn(() => {
    mei = hired("Mei")
    rooms = lunch_rooms(mei, 304)
    times: [Literal] = ["11:30", "12:00", "12:30"]
    for i, at in times { mei.send(claiming_at(mei, rooms[i].id, at)) }
    tab = mei.open_tab("/board")
    tab.click("Claim room 304 earlier than 12:25")
    expect tab.texts(role(:menuitem)) == ["11:35", "11:45", "12:15"].map(at => "Claim for {at}")
  })
}

type Ending = done | called_off | handed_back

test "a claim for a busy time is refused, until the visit that she's due at is over" {
  ending = each(Ending.all)
  at_dawn(() => {
    mei = hired("Mei")
    (first, soup_id) = (copy lunch_rooms(mei, 301)[0], soup_room(mei))
    mei.send(claiming_at(mei, first.id, "12:30"))
    soup = claiming_at(mei, soup_id, "12:30")
    expect mei.send(soup) fails e and e.message == "You're already due at room 301 at 12:30."

    wait_until("11:30")
    match ending {
      :done => mei.send(Server.visits.finish(first.id, seen_visit(mei, first.id)))
      :called_off => set_quiet(first.guest, "12:00", "13:00")
      :handed_back => mei.send(Server.visits.hand_back(first.id, seen_visit(mei, first.id)))
    }

    expect room_day(mei, soup_id).agenda.suggestions[0].free_at == clock.slot("12:30")
    mei.send(soup)
  })
}

test "a visit doesn't take up the same time on another day" {
  at_dawn(() => {
    mei = hired("Mei")
    room = copy lunch_rooms(mei, 301)[0]
    enter(mei, room.id, :lunch, "11:30", "12:30", day: tomorrow)
    mei.send(claiming_at(mei, room.id, "12:30"))
    expect room_day(mei, room.id, tomorrow).agenda.suggestions[0].free_at == clock.slot("12:30")
    mei.send(claiming_at(mei, room.id, "12:30", day: tomorrow))
  })
}

test "of her claims for one time from two devices at once, just one is accepted" (lags: Lags) {
  set_time_limit(5m)
  at_dawn(() => {
    (phone, tablet) = (hired("Mei"), signed_in("Mei"))
    ids = [copy lunch_rooms(phone, 302)[1].id, soup_room(phone)]
    racing = [
      (copy phone, claiming_at(phone, ids[0], "12:30")),
      (tablet, claiming_at(phone, ids[1], "12:30")),
    ]

    simulate(only: [], () => {
      replies = race(racing, lags)
      expect replies.map(reply => reply.status()).sorted() == [200, 400]
      winner = if replies[0].status() == 200 { "302" } else { "303" }
      expect replies.any(reply => reply.contains("already due at room {winner}"))
      expect phone.send(Server.board.my_round()).stops.map(it => it.room.number) == [winner]
    })
  })
}
