import test_tabs { css, role }
import server/scenarios { becomes_true, kill, start, wait }
import ./account { signed_in }
import ./center {
  Lags, at_dawn, busy_morning, checked_in, claiming_next, enter, hired, race, room_day, seen_visit,
  set_quiet, tomorrow, wait_until,
}
import ./errands
import ./my_room
import ./screens { listed_visits }

with scenarios

test "of four people who claim one visit at once, exactly one gets it" (lags: Lags) {
  set_time_limit(5m)
  at_dawn(() => {
    names: [Str] = ["mei", "yu", "lan", "wen"]
    staff = names.map(name => hired(name))
    (_, ann_id) = checked_in(staff[0], "ann", "301", has_routine: true)
    call = claiming_next(staff[0], ann_id)
    simulate(only: [], () => {
      replies = race(staff.map(it => (copy it, copy call)), lags)
      expect replies.count(reply => reply.status() == 200) == 1
      expect replies.count(reply => reply.contains("Someone has just claimed that visit.")) == 3
      winner = replies.find_where(reply => reply.status() == 200) else panic("one succeeded")
      expect room_day(staff[0], ann_id).agenda.visits.map(it => it.staff) == [names[winner]]
    })
  })
}

test "if a claim races with the removal of its errand, only one of them is saved" (lags: Lags) {
  set_time_limit(5m)
  at_dawn(() => {
    (mei, manager) = (hired("mei"), signed_in("admin"))
    (_, ann_id) = checked_in(mei, "ann", "301")
    enter(mei, ann_id, :tea, "09:00", "10:00")
    tea = Seen.of(room_day(mei, ann_id).agenda.suggestions[0].errands[0])
    racing = [(copy mei, claiming_next(mei, ann_id)), (manager, Server.errands.remove(ann_id, tea))]
    simulate(only: [], () => {
      statuses = race(racing, lags).map(reply => reply.status())
      after = copy room_day(mei, ann_id).agenda
      expect after.suggestions.is_empty() and after.flags.is_empty()
      if statuses[0] == 200 {
        expect statuses[1] == 400 and after.visits.size == 1
      } else {
        expect statuses == [400, 200] and after.visits.is_empty()
      }
    })
  })
}

test "if an offer is taken along as someone removes it, only one of those is saved" (lags: Lags) {
  set_time_limit(5m)
  at_dawn(() => {
    (mei, yu) = (hired("mei"), hired("yu"))
    (_, ann_id) = checked_in(mei, "ann", "301")
    enter(mei, ann_id, :lunch, "11:30", "12:00")
    mei.send(claiming_next(mei, ann_id))
    enter(yu, ann_id, :water, "10:00", "12:00")
    visit = copy room_day(mei, ann_id).agenda.visits[0]
    racing = [
      (copy mei, Server.visits.take_along(ann_id, visit.state.id, visit.offers[0].id)),
      (yu, Server.errands.remove(ann_id, Seen.of(visit.offers[0]))),
    ]

    simulate(only: [], () => {
      statuses = race(racing, lags).map(reply => reply.status())
      after = copy room_day(mei, ann_id).agenda.visits[0]
      expect statuses.sorted() == [200, 400] and after.offers.is_empty()
      expect after.errands.size == if statuses[0] == 200 { 2 } else { 1 }
    })
  })
}

test "a claim from an old screen is refused if an errand has joined the visit, or its time has passed" {
  at_dawn(() => {
    mei = hired("mei")
    (_, ann_id) = checked_in(mei, "ann", "301", has_routine: true)
    just_breakfast = claiming_next(mei, ann_id)
    enter(mei, ann_id, :water, "08:00", "09:00")
    expect mei.send(just_breakfast) fails e and e.message.contains("errands have changed")
    with_water = claiming_next(mei, ann_id)
    wait(3h)
    expect mei.send(with_water) fails e and e.message == "That time has passed."
  })
}

test "only whoever claimed a visit adds to it or finishes it, and a manager can hand it back" {
  at_dawn(() => {
    (mei, yu, manager) = (hired("mei"), hired("yu"), signed_in("admin"))
    (_, ann_id) = checked_in(mei, "ann", "301", has_routine: true)
    mei.send(claiming_next(mei, ann_id))
    enter(yu, ann_id, :water, "08:00", "09:00")
    visit = copy room_day(mei, ann_id).agenda.visits[0]
    for other in [copy yu, copy manager] {
      expect other.send(Server.visits.finish(ann_id, Seen.of(visit.state))) fails e
        and e.kind is :forbidden
      expect other.send(
        Server.visits.take_along(ann_id, visit.state.id, visit.offers[0].id)
      ) fails e and e.kind is :forbidden
    }

    handing_back = Server.visits.hand_back(ann_id, Seen.of(visit.state))
    expect yu.send(handing_back) fails e and e.kind is :forbidden
    manager.send(handing_back)
    expect mei.send(Server.visits.finish(ann_id, Seen.of(visit.state))) fails e
      and e.message == "That visit has been handed back."
    expect room_day(yu, ann_id).agenda.suggestions[0].errands.map(it => it.item.name)
      == ["breakfast", "water"]
  })
}

test "a manager's old screen can't hand back a visit that has since been done" {
  at_dawn(() => {
    mei = hired("mei")
    (_, ann_id) = checked_in(mei, "ann", "301", has_routine: true)
    mei.send(claiming_next(mei, ann_id))
    wait_until("07:30")
    as_claimed = seen_visit(mei, ann_id)
    mei.send(Server.visits.finish(ann_id, as_claimed))
    expect signed_in("admin").send(Server.visits.hand_back(ann_id, as_claimed)) fails e
      and e.code == "changed_elsewhere"
  })
}

test "a visit that's still claimed at midnight stays on the next day's board, and a done one doesn't" {
  at_dawn(() => {
    mei = hired("mei")
    (_, ann_id) = checked_in(mei, "ann", "301", has_routine: true)
    for _ in 0..2 { mei.send(claiming_next(mei, ann_id)) }
    wait_until("07:30")
    mei.send(Server.visits.finish(ann_id, seen_visit(mei, ann_id)))
    expect room_day(mei, ann_id, tomorrow).agenda.visits.is_empty()
    wait(24h)
    next_day = copy room_day(mei, ann_id).agenda
    expect next_day.visits.map(it => clock.text(it.when.slot)) == ["12:30"]
      and next_day.suggestions.size == 3
  })
}

test "a claim is saved once, even if the server crashes or its disk fails, and outlasts a restart" {
  at_dawn(() => {
    mei = hired("mei")
    (_, ann_id) = checked_in(mei, "ann", "301", has_routine: true)
    (same_call, call) =
      (mei.with_header("idempotency-key", "first-claim"), claiming_next(mei, ann_id))
    _ = simulate(() => same_call.post_call(call))
    same_call.send(call)
    kill()
    start([])
    expect room_day(mei, ann_id).agenda.visits.map(it => it.staff) == ["mei"]
  })
}

// ## Through the page

test "someone claims visits, loads the trolley, and finishes one" with test_tabs {
  at_dawn(() => {
    mei = hired("mei")
    _ = (
      checked_in(mei, "ann", "301", has_routine: true),
      checked_in(mei, "bo", "302", has_routine: true),
    )
    tab = mei.open_tab("/board")
    tab.click("Claim room 301 at 12:30")
    tab.click("Claim room 302 earlier than 12:25")
    expect tab.texts(role(:menuitem))
      == ["11:30", "11:45", "12:00", "12:15"].map(at => "Claim for {at}")
    tab.click("Claim for 12:00")
    tab.click("Claim room 301 at 08:30")
    tab.click("Day after")
    tab.click("Claim room 301 at 08:30")

    wait_until("11:30")
    tab.click("My round 4")
    expect tab.texts(css(".trolley li")) == ["Breakfast × 1", "Lunch × 2", "Fresh linens × 2"]
    expect tab.texts(css(".round-day h2, .visit-time"))
      == ["Today", "08:30", "12:00", "12:30", "Tomorrow", "08:30"]
    expect tab.count(css("button", text: "Done")) == 3
    tab.click("Room 302 at 12:00 is done")
    tab.click("Hand back room 301 at 12:30")
    expect tab.texts(css(".trolley li")) == ["Breakfast × 1"]

    tab.click("Board")
    expect tab.texts(role(:tab)) == ["To claim (3)", "Claimed (1)", "Done (1)"]
    tab.click("Done (1)")
    tab.click("Undo room 302 at 12:00")
    expect tab.texts(role(:tab)) == ["To claim (3)", "Claimed (2)", "Done (0)"]
  })
}

test "of two people who press Claim, the slower is told, and sees who has it" with test_tabs {
  set_time_limit(120s)
  at_dawn(() => {
    (mei, yu) = (hired("mei"), hired("yu"))
    _ = checked_in(mei, "ann", "301", has_routine: true)
    (first, second) = (mei.open_tab("/board"), yu.open_tab("/board"))
    second.set_network(:late_request(2s))
    second.click("Claim room 301 at 08:30")
    first.click("Claim room 301 at 08:30")
    expect becomes_true(
      5s,
      () => second.has_text(css("body"), "Someone has just claimed that visit."),
    )
    second.click("Claimed (1)")
    expect second.texts(css(".visit .badge")) == ["mei"] and second.count(css(".visit button")) == 0
    first.close()
    wait(2h + 36m)
    expect second.texts(css(".visit .badge")) == ["mei", "Late"]
  })
}

test "a new errand is offered to a claimed visit, so that it needs no knock of its own"
    with test_tabs {
  at_dawn(() => {
    mei = hired("mei")
    (_, ann_id) = checked_in(mei, "ann", "301")
    enter(mei, ann_id, :lunch, "11:30", "12:30")
    mei.send(claiming_next(mei, ann_id))
    enter(hired("yu"), ann_id, :towels, "09:00", "18:00")
    expect room_day(mei, ann_id).agenda.suggestions.is_empty()
    tab = mei.open_tab("/round")
    tab.click("Take Towels along to room 301")
    expect listed_visits(tab) == ["12:30 Room 301 Lunch 11:30–12:30 Towels 09:00–18:00"]
    expect tab.count(css(".offer")) == 0
  })
}

test "a double click claims one visit, with no complaint" with test_tabs {
  at_dawn(() => {
    mei = hired("mei")
    _ = checked_in(mei, "ann", "301", has_routine: true)
    tab = mei.open_tab("/board")
    tab.set_network(:late_request(1s))
    tab.double_click("Claim room 301 at 08:30")
    wait(3s)
    expect tab.texts(role(:tab)) == ["To claim (2)", "Claimed (1)", "Done (0)"]
    expect tab.is_visible("Room 301 at 08:30 is on your round.")
    expect not tab.has_text(css("body"), "Someone has just claimed")
  })
}

test "a claim that quiet hours overtake is refused, and the board shows the new time"
    with test_tabs {
  at_dawn(() => {
    mei = hired("mei")
    (ann, _) = checked_in(mei, "ann", "301", has_routine: true)
    tab = mei.open_tab("/board")
    tab.set_network(:late_request(2s))
    tab.click("Claim room 301 at 08:30")
    set_quiet(ann, "08:00", "09:00")
    expect becomes_true(5s, () => tab.has_text(css("body"), "quiet hours now cover 08:30"))
    expect tab.texts(css(".visit-time")) == ["07:55", "12:30", "18:30"]
  })
}

test "a round has only its owner's visits, and a manager can only hand back another's"
    with test_tabs {
  at_dawn(() => {
    (mei, ann) = busy_morning()
    ann.send(Server.my_room.rest_now(30))
    round = mei.open_tab("/round")
    expect round.texts(css(".visit h3")) == ["Room 301 Ann You Resting now"]
    office = signed_in("admin").open_tab("/board")
    office.click("Claimed (2)")
    expect office.texts(css(".visit h3")) == ["Room 301 Ann Mei Resting now", "Room 501 Hsin-Yi Yu"]
    expect office.texts(css(".visit button")) == ["Hand back", "Hand back"]
  })
}
