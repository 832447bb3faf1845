import calls { Seen }
import test_tabs { BrowserTab, css }
import server/scenarios { TestClient, becomes_true, wait }
import ./center {
  Lags, ann_in_301, at_dawn, busy_morning, checked_in, claiming_next, clock_time, enter, hired,
  race, room_day, seen_visit, set_quiet, tomorrow, wait_until,
}
import ./rooms
import ./visits
import ./board
import ./screens { knocks_today, listed_visits }

with scenarios

fn own_room(guest: TestClient) -> MyRoom {
  guest.send(Server.my_room.show()) else panic("she has no room")
}

test "a claim is refused if the guest has just saved quiet hours that cover it" {
  at_dawn(() => {
    mei = hired("mei")
    (ann, ann_id) = checked_in(mei, "ann", "301", has_routine: true)
    for_half_past_eight = claiming_next(mei, ann_id)
    set_quiet(ann, "08:00", "09:00")
    expect mei.send(for_half_past_eight) fails e
      and e.message == "The guest's quiet hours now cover 08:30, so nobody can knock then."
    mei.send(claiming_next(mei, ann_id))
    expect clock.text(room_day(mei, ann_id).agenda.visits[0].when.slot) == "07:55"
  })
}

test "if a claim races with quiet hours, no visit is left standing in them" (lags: Lags) {
  set_time_limit(5m)
  at_dawn(() => {
    mei = hired("mei")
    (ann, ann_id) = checked_in(mei, "ann", "301", has_routine: true)
    racing = [(copy mei, claiming_next(mei, ann_id)), (ann, Server.my_room.rest_now(240))]
    simulate(only: [], () => {
      replies = race(racing, lags)
      statuses = mei.send(Server.board.my_round()).stops.map(it => it.visit.state.status.name)
      expect replies[1].status() == 200
      if replies[0].status() == 200 {
        expect statuses == ["called_off"]
      } else {
        expect replies[0].contains("quiet hours now cover") and statuses.is_empty()
      }
    })
  })
}

test "a rest lasts at least as long as she asked, and then ends by itself" {
  at_dawn(() => {
    (ann, _) = checked_in(hired("mei"), "ann", "301")
    wait(2m)
    ann.send(Server.my_room.rest_now(30))
    expect own_room(ann).resting_until == clock.slot("06:35")
    wait(31m)
    expect own_room(ann).is_quiet_now
    wait(3m)
    expect not own_room(ann).is_quiet_now and own_room(ann).resting_until is none
  })
}

test "quiet hours are saved once, need a length, and are limited in number" {
  at_dawn(() => {
    (ann, _) = checked_in(hired("mei"), "ann", "301")
    expect set_quiet(ann, "13:00", "13:00") fails e and e.field == "until"
    for hour in [7, 1, 2, 3, 4, 5, 6, 7, 8] {
      ann.send(Server.my_room.add_quiet_hours(clock.time_of(hour * 12), clock_time("09:00")))
    }

    expect own_room(ann).quiet_hours.map(it => it.from / 12) == [1, 2, 3, 4, 5, 6, 7, 8]
    expect set_quiet(ann, "13:00", "14:00") fails e and e.message.contains("up to eight")
  })
}

test "a guest who has checked out sees no room, and the next one there sees nothing of hers" {
  at_dawn(() => {
    mei = hired("mei")
    (ann, ann_id) = checked_in(mei, "ann", "301", has_routine: true)
    set_quiet(ann, "13:00", "15:00")
    mei.send(claiming_next(mei, ann_id))
    mei.send(Server.rooms.check_out(Seen.of(room_day(mei, ann_id).room)))
    (bo, _) = checked_in(mei, "bo", "301")
    expect own_room(bo).quiet_hours.is_empty() and own_room(bo).today.knocks.is_empty()
    expect ann.send(Server.my_room.show()) is none
    expect mei.send(Server.board.my_round()).stops.is_empty()
    for outsider in [ann, mei] {
      expect set_quiet(outsider, "13:00", "15:00") fails e
        and e.message == "You aren't checked in to a room."
    }
  })
}

// ## Through the page

test "a guest sees her own knocks, and watches them move as she sets quiet hours" with test_tabs {
  at_dawn(() => {
    mei = hired("mei")
    (ann, ann_id) = checked_in(mei, "ann", "301", has_routine: true)
    enter(mei, checked_in(mei, "bo", "302").1, :parcel, "07:00", "08:00")
    mei.send(claiming_next(mei, ann_id))
    wait_until("07:30")
    tab = ann.open_tab("/")
    expect tab.texts(css("h1")) == ["Next knock at 08:30"]
    mei.send(Server.visits.finish(ann_id, seen_visit(mei, ann_id)))
    mei.send(claiming_next(mei, ann_id))

    tab.type("From", "17:00")
    tab.type("Until", "19:00")
    tab.click("Add quiet hours")
    expect tab.texts(css("h1")) == ["Next knock at 12:30"]
    expect knocks_today(tab) == [
      "08:30 Breakfast Done",
      "12:30 Lunch Fresh linens mei is coming",
      "21:00 Trash pickup Expected",
    ]
    expect tab.has_text(css(".alert"), "Your quiet hours leave no time for: Dinner.")
    expect not tab.received_text().contains("parcel")

    tab.click("Remove 17:00–19:00")
    expect knocks_today(tab)[2] == "18:30 Dinner Trash pickup Expected"
    tab.visit("/board")
    expect tab.count(css(".visit, nav")) == 0
  })
}

test "a time that isn't on a five-minute mark is explained" with test_tabs {
  at_dawn(() => {
    tab = checked_in(hired("mei"), "ann", "301").0.open_tab("/")
    expect tab.texts(css("h1")) == ["No more knocks are planned for today or tomorrow"]
    tab.type("From", "13:02")
    tab.click("Add quiet hours")
    expect tab.is_visible("Choose a time on a five-minute mark, such as 10:05.")
  })
}

test "a rest calls off a claimed visit, and whoever claimed it is told on any screen"
    with test_tabs {
  at_dawn(() => {
    mei = hired("mei")
    (ann, ann_id) = checked_in(mei, "ann", "301")
    enter(mei, ann_id, :tea, "06:00", "07:30")
    mei.send(claiming_next(mei, ann_id))
    (guest, desk) = (ann.open_tab("/"), mei.open_tab("/rooms"))
    guest.click("2 hours")
    expect guest.is_visible("You're resting until 08:05.") and knocks_today(guest).is_empty()
    expect becomes_true(5s, () => desk.has_text(css("[role=alert]"), "Don't knock at room 301"))

    wait(1s)
    desk.click(css(".called-off-notice"))
    desk.click("Got it")
    expect desk.is_visible("You have no visits to make.")
      and desk.count(css(".called-off-notice")) == 0
    desk.click("Board")
    expect desk.texts(css(".flags .reason")) == ["Only quiet hours are left in its window"]
    guest.click("I'm up now")
    expect becomes_true(5s, () => desk.is_visible("Claim room 301 at 07:30"))
  })
}

test "a rest that runs past midnight keeps out just the errands whose windows it fills"
    with test_tabs {
  at_dawn(() => {
    it = ann_in_301()
    enter(it.yu, it.ann_id, :water, "00:00", "00:30", day: tomorrow)
    enter(it.yu, it.ann_id, :tea, "00:00", "00:35", day: tomorrow)
    wait_until("23:31")
    guest = it.ann.open_tab("/")
    guest.click("1 hour")
    expect guest.is_visible("You're resting until 00:35.")
    expect guest.texts(css("h1")) == ["Next knock tomorrow at 00:35"]
    expect guest.has_text(css(".alert"), "Your quiet hours leave no time for: Drinking water.")

    desk = it.yu.open_tab("/board?day={tomorrow}")
    expect listed_visits(desk) == ["00:35 Room 301 Tea 00:00–00:35"]
    expect desk.texts(css(".flags .errand-label, .flags .reason"))
      == ["Drinking water 00:00–00:30", "Only quiet hours are left in its window"]
  })
}

test "someone who had already been to the room can finish a visit that was called off"
    with test_tabs {
  at_dawn(() => {
    mei = hired("mei")
    (ann, ann_id) = checked_in(mei, "ann", "301")
    enter(mei, ann_id, :tea, "06:00", "06:15")
    mei.send(claiming_next(mei, ann_id))
    ann.send(Server.my_room.rest_now(60))
    expect room_day(mei, ann_id).agenda.visits.is_empty()
    mei.open_tab("/round").click("I'd already been")
    after = copy room_day(mei, ann_id).agenda
    expect after.flags.is_empty() and after.visits[0].state.status is :done
  })
}

test "a browser in Taiwan gets Chinese, refusals included, and can switch to English"
    with test_tabs {
  at_dawn(() => {
    _ = checked_in(hired("mei"), "ann", "301", has_routine: true)
    tab = test_tabs.open_blank_tab()
    tab.set_language("zh-TW")
    tab.visit("/")
    tab.type("電子郵件", "ann@example.com")
    tab.type("密碼", "a-password")
    tab.click(test_tabs.role(:button, "登入"))
    expect tab.texts(css("h1")) == ["下次敲門：08:30"]
    tab.type("結束", "22:00")
    tab.click("新增勿擾時段")
    expect tab.is_visible("勿擾時段的開始與結束時間不能相同。")
    tab.click("English")
    expect tab.texts(css("h1")) == ["Next knock at 08:30"]
    tab.click("中文")
    expect knocks_today(tab)[0] == "08:30 早餐 預計"
  })
}

test "a guest sees what's been taken on, and tomorrow, and isn't blamed for a missed errand"
    with test_tabs {
  at_dawn(() => {
    (_, ann) = busy_morning()
    tab = ann.open_tab("/")
    expect knocks_today(tab)[1] == "12:10 Lunch Fresh linens Diapers Mei is coming"
    expect tab.texts(css(".guest-day:last-child .knocks li")) == [
      "08:30 Breakfast Expected",
      "12:10 Lunch Fresh linens Expected",
      "18:30 Dinner Trash pickup Expected",
    ]

    tab.close()
    wait(10h)
    expect own_room(ann).today.blocked.is_empty()
  })
}
