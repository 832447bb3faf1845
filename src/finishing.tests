// How soon a visit can be marked done.
import calls { Seen }
import test_tabs { css }
import server/scenarios { wait }
import ./center {
  at_dawn, checked_in, claiming_next, enter, first_unfinished, hired, seen_visit, set_quiet,
  tomorrow, wait_until,
}
import ./visits

with scenarios, test_tabs

test "a slip onto Done at 06:00 doesn't lose the guest her dinner" {
  at_dawn(() => {
    mei = hired("Mei")
    (ann, ann_id) = checked_in(mei, "Ann", "301")
    enter(mei, ann_id, :dinner, "17:30", "18:30")
    mei.send(claiming_next(mei, ann_id))
    reply = mei.post_call(Server.visits.finish(ann_id, seen_visit(mei, ann_id)))
    expect ann.open_tab("/").texts(css("h1")) == ["Next knock at 18:30"]
    expect reply.status() == 400
  })
}

test "Done is refused until the last window opens, and then appears on an open screen" {
  at_dawn(() => {
    mei = hired("Mei")
    (_, ann_id) = checked_in(mei, "Ann", "301")
    enter(mei, ann_id, :towels, "09:00", "17:00")
    enter(mei, ann_id, :lunch, "11:30", "12:00")
    mei.send(claiming_next(mei, ann_id))
    wait_until("11:29:50")
    (round, desk) = (mei.open_tab("/round"), mei.open_tab("/board"))
    desk.click("Claimed (1)")
    expect round.texts(css(".visit button")) == ["Hand back"]
    expect desk.texts(css(".visit button")) == ["Hand back"]
    expect mei.send(Server.visits.finish(ann_id, seen_visit(mei, ann_id))) fails e
      and e.message == "That visit can't be marked done before 11:30 on its day."
    expect seen_visit(mei, ann_id).value.status is :claimed

    wait_until("11:30:05")
    expect desk.texts(css(".visit button")) == ["Hand back", "Done"]
    round.click("Room 301 at 12:00 is done")
    expect seen_visit(mei, ann_id).value.status is :done
  })
}

test "nobody has already been to tomorrow's called-off visit until its window opens" {
  at_dawn(() => {
    mei = hired("Mei")
    (ann, ann_id) = checked_in(mei, "Ann", "301")
    enter(mei, ann_id, :breakfast, "07:30", "08:30", day: tomorrow)
    mei.send(claiming_next(mei, ann_id, tomorrow))
    set_quiet(ann, "22:00", "09:00")
    wait_until("10:00")
    day_before = mei.open_tab("/round")
    expect day_before.texts(css(".visit button")) == ["Got it"]
    day_before.close()

    wait_until("23:59:50")
    wait(7h + 30m)
    round = mei.open_tab("/round")
    expect round.texts(css(".visit button")) == ["Got it"]
    called_off = first_unfinished(mei)
    expect mei.send(Server.visits.finish(ann_id, called_off)) fails e
      and e.message.contains("07:30")

    wait(15s)
    expect round.texts(css(".visit button")) == ["I'd already been", "Got it"]
    round.click("I'd already been")
    expect seen_visit(mei, ann_id, tomorrow).value.status is :done
  })
}
