import test_tabs { BrowserTab, css }
import server/scenarios { anonymous, becomes_true }
import ./board
import ./center {
  Lags, at_dawn, busy_morning, checked_in, held_by, hired, one_claimed, race, room_day, set_quiet,
}
import ./people { invited }
import ./screens { knocks, periods }

with scenarios

fn check_in_by_form(tab: BrowserTab, name: Str, email: Str, room: Str) {
  tab.type("Guest's name", name)
  tab.type("Her email", email)
  tab.type("Room number", room)
  tab.click("Check in")
}

test "staff begin with no rooms, and nobody else may list them" with test_tabs {
  at_dawn(() => {
    expect hired("mei").open_tab("/rooms").is_visible("Nobody is checked in yet.")
    expect invited("ann").0.send(Server.board.show(none)) fails e and e.kind is :forbidden
    expect anonymous().send(Server.board.show(none)) fails e and e.kind is :signed_out
  })
}

test "the front desk checks guests in, and they're listed by room" with test_tabs {
  at_dawn(() => {
    tab = hired("mei").open_tab("/rooms")
    for (name, room) in [("ann", "1001"), ("bo", " 901 ")] {
      tab.click("Check in a guest")
      check_in_by_form(tab, name, "{name}@example.com", room)
    }

    expect tab.texts(css("tbody tr")) == ["901 bo 08:30", "1001 ann 08:30"]
  })
}

test "a check-in that can't be made says why, and invites nobody" with test_tabs {
  at_dawn(() => {
    mei = hired("mei")
    _ = checked_in(mei, "ann", "B12")
    tab = mei.open_tab("/rooms")
    tab.click("Check in a guest")
    check_in_by_form(tab, "bo", "bo@example.com", "b12")
    expect tab.is_visible("That room already has a guest.")
    check_in_by_form(tab, "bo", "bo@example.com", "３０１")
    expect tab.has_text(css("dialog"), "Enter a room number such as 301")
    check_in_by_form(tab, "ann", "Ann@Example.com", "302")
    expect tab.is_visible("That guest is already checked in.")
    check_in_by_form(tab, "mei", "mei@example.com", "302")
    expect tab.is_visible("That address belongs to one of the staff.")
    expect mei.send(Server.people.list()).size == 3
  })
}

test "of two desks that give out one room at once, only one succeeds" (lags: Lags) {
  set_time_limit(5m)
  at_dawn(() => {
    desks = [hired("mei"), hired("yu")]
    racing = List.filled_by(
      2,
      i => (copy desks[i], Server.rooms.check_in("guest", "guest{i}@example.com", "301", true)),
    )
    simulate(only: [], () => {
      replies = race(racing, lags)
      expect replies.count(reply => reply.contains("That room already has a guest.")) == 1
      expect replies.count(reply => reply.status() == 200) == 1
    })
  })
}

test "a guest can move to a free room, check out, and come back to her account" {
  at_dawn(() => {
    mei = hired("mei")
    ((_, ann_id), _) = (checked_in(mei, "ann", "301"), checked_in(mei, "bo", "302"))
    in_301 = copy room_day(mei, ann_id).room
    expect mei.send(Server.rooms.move(ann_id, Edit.of("301", "302"))) fails e
      and e.message == "That room already has a guest."
    expect mei.send(Server.rooms.move(ann_id, Edit.of("301", "a1"))) == "A1"
    expect mei.send(Server.rooms.check_out(Seen.of(in_301))) fails e
      and e.code == "changed_elsewhere"
    mei.send(Server.rooms.check_out(Seen.of(Room { ..in_301, number: "A1" })))
    expect mei.send(Server.board.show(none)).rooms.map(it => it.room.guest) == ["bo"]
    expect mei.send(Server.rooms.check_in("ann", "ann@example.com", "301", false)) == ann_id
  })
}

test "a guest's visit and quiet hours move with her, and her old room's next guest has neither"
    with test_tabs {
  at_dawn(() => {
    it = one_claimed(:lunch, "11:30", "12:30", at: "11:35")
    set_quiet(it.ann, "13:00", "15:00")
    _ = it.yu.send(Server.rooms.move(it.ann_id, Edit.of("301", "b-2")))
    (ann, bo) = (it.ann.open_tab("/"), checked_in(it.yu, "Bo", "301").0.open_tab("/"))
    expect held_by(it.mei) == "B-2 11:35"
    expect ann.is_visible("Room B-2") and ann.texts(css("h1")) == ["Next knock at 11:35"]
    expect periods(ann) == ["13:00–15:00"]
    expect bo.is_visible("Room 301") and knocks(bo).is_empty() and periods(bo).is_empty()
  })
}

test "a guest's invitation can't be withdrawn while she has a room" {
  at_dawn(() => {
    mei = hired("mei")
    ann_id = mei.send(Server.rooms.check_in("ann", "ann@example.com", "301", false))
    expect mei.send(Server.people.withdraw(ann_id)) fails e
      and e.message.contains("Check this guest out")
    mei.send(Server.rooms.check_out(Seen.of(room_day(mei, ann_id).room)))
    mei.send(Server.people.withdraw(ann_id))
    expect not mei.send(Server.people.list()).any(person => person.id == ann_id)
  })
}

test "the list shows each room's state, and its menu moves a guest or checks her out"
    with test_tabs {
  at_dawn(() => {
    (mei, ann) = busy_morning()
    (tab, guest) = (mei.open_tab("/rooms"), ann.open_tab("/"))
    tab.click("More for room 301")
    tab.click("Move to another room")
    tab.type("Room number", "302")
    tab.click("Save")
    expect tab.has_text(css("dialog"), "That room already has a guest.")
    tab.type("Room number", "402")
    tab.click("Save")
    tab.click("More for room 501")
    tab.click("Check out")
    tab.click(css("dialog button", text: "Check out"))
    expect tab.texts(css("tbody tr"))
      == ["302 Pei-Shan 12:30 1 errand flagged", "305 Ya-Ting 11:15 Resting now", "402 Ann 12:10"]

    expect becomes_true(5s, () => guest.is_visible("Room 402"))
  })
}
