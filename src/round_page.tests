// Planning and claiming a round, through the page.
import calls { Seen }
import test_tabs { BrowserTab, css, role }
import server/scenarios { TestClient, becomes_true, wait }
import ./center {
  at_dawn, claiming_at, claiming_next, enter, held_by, hired, lunch_rooms, room_day, set_quiet,
  tomorrow, wait_until,
}
import ./rooms
import ./screens { knocks, listed_visits, open_planner, plan_summary, planned_rows }

with scenarios, test_tabs

fn left_out(tab: BrowserTab) -> List<Text> { tab.texts(css(".planned > ul > li")) }

test "one press claims the round that she was shown, and each guest sees her own time" {
  set_time_limit(120s)
  at_dawn(() => {
    mei = hired("Mei")
    guests = lunch_rooms(mei, 304).map(it => it.guest.open_tab("/"))
    tab = open_planner(mei)
    expect ["First room", "Last room", "From", "Until"].map(it => tab.value(it))
      == ["301", "304", "11:30", "12:30"]
    tab.type("Last room", "303")
    expect tab.texts(css(".planned > ol > li")) == [
      "11:30 Room 301 Lunch 11:30–12:30",
      "11:35 Room 302 Lunch 11:30–12:30",
      "11:40 Room 303 Lunch 11:30–12:30",
    ]
    expect plan_summary(tab) == "3 visits fit." and left_out(tab).is_empty()
    wait(3s)
    expect guests.all(guest => knocks(guest) == ["12:30 Lunch Expected"])

    untouched = guests[3].screen()
    tab.click("Claim the round")
    expect tab.is_visible("3 visits are on your round.") and tab.count(css("dialog")) == 0
    expect listed_visits(tab) == ["12:30 Room 304 Lunch 11:30–12:30"]
    tab.click("My round 3")
    expect tab.texts(css(".trolley li")) == ["Lunch × 3"]
    wait(3s)
    expect guests[..3].flat_map(guest => knocks(guest))
      == ["11:30", "11:35", "11:40"].map(at => "{at} Lunch Mei is coming")
    expect guests[3].screen() == untouched
  })
}

test "a press that quiet hours overtake claims nothing, and the plan shows new times" {
  at_dawn(() => {
    mei = hired("Mei")
    guests = lunch_rooms(mei, 303)
    tab = open_planner(mei)
    tab.set_network(:late_request(2s))
    tab.click("Claim the round")
    set_quiet(guests[1].guest, "11:00", "12:00")
    refusal = "Nothing was claimed. The quiet hours of room 302 now cover 11:35."
    expect becomes_true(10s, () => tab.has_text(css("dialog"), refusal))
    expect held_by(mei) == ""
    expect planned_rows(tab) == ["11:30 Room 301", "11:35 Room 303", "12:00 Room 302"]

    tab.set_network(:ok)
    wait(1s)
    tab.click("Claim the round")
    expect held_by(mei) == "301 11:30, 303 11:35, 302 12:00"
  })
}

test "an open plan keeps up with the clock, with claims and with a check-out" {
  set_time_limit(120s)
  at_dawn(() => {
    (mei, yu) = (hired("Mei"), hired("Yu"))
    guests = lunch_rooms(mei, 305)
    mei.send(claiming_at(mei, guests[4].id, "11:45"))
    wait_until("11:44:50")
    tab = open_planner(mei)
    tab.type("Last room", "303")
    expect planned_rows(tab) == ["11:40 Room 301", "11:50 Room 302", "11:55 Room 303"]
    wait_until("11:45:05")
    expect planned_rows(tab) == ["11:50 Room 301", "11:55 Room 302", "12:00 Room 303"]

    yu.send(claiming_next(yu, guests[0].id))
    yu.send(Server.rooms.check_out(Seen.of(room_day(yu, guests[2].id).room)))
    wait(3s)
    expect planned_rows(tab) == ["11:50 Room 302"] and tab.value("Last room") == "303"
    tab.click("Claim the round")
    expect held_by(mei) == "305 11:45, 302 11:50"
  })
}

test "it lists what didn't fit, and has nothing to press if nothing does or the choice is backwards" {
  set_time_limit(120s)
  at_dawn(() => {
    mei = hired("Mei")
    _ = lunch_rooms(mei, 303)
    tab = open_planner(mei)
    tab.type("Until", "11:35")
    expect planned_rows(tab) == ["11:30 Room 301", "11:35 Room 302"]
    expect left_out(tab) == ["Room 303 Lunch 11:30–12:30"]
    expect plan_summary(tab) == "2 visits fit. 1 visit didn't fit, and stays on the board."

    for (field, typed, told) in [
      ("Until", "11:25", "A round can't end before it starts."),
      ("From", "11:00", "Nothing fits in those rooms and times."),
      ("Until", "11:32", "Choose both times, each on a five-minute mark."),
      ("Until", "", "Choose both times, each on a five-minute mark."),
    ] {
      tab.type(field, typed)
      expect plan_summary(tab) == told and planned_rows(tab).is_empty()
      expect tab.texts(css("dialog button")) == ["Close"]
    }

    for (field, typed) in [("Until", "12:30"), ("First room", "303"), ("Last room", "302")] {
      tab.type(field, typed)
    }

    expect plan_summary(tab) == "The last room can't be before the first."
    expect tab.texts(css("dialog button")) == ["Close"]
  })
}

test "a round is for the shown day, and can be planned in Chinese" {
  at_dawn(() => {
    mei = hired("Mei")
    guests = lunch_rooms(mei, 302)
    for it in guests { enter(mei, it.id, :tea, "15:00", "15:05", day: tomorrow) }
    tab = mei.open_tab("/board?day={tomorrow}&lang=zh-TW")
    tab.click("規劃行程")
    expect tab.texts(css("dialog h2")) == ["規劃行程：明天"]
    expect planned_rows(tab) == ["15:00 301 房", "15:05 302 房"]
    tab.type("結束", "14:00")
    expect plan_summary(tab) == "行程的結束時間不能早於開始時間。"
    tab.type("結束", "15:05")

    tab.set_network(:late_request(2s))
    tab.click("認領這趟行程")
    set_quiet(guests[1].guest, "15:00", "16:00")
    expect becomes_true(
      10s,
      () => tab.has_text(css("dialog"), "沒有認領任何到房。302 房已將 15:05 設為勿擾。"),
    )
    tab.set_network(:ok)
    wait(1s)
    tab.click("認領這趟行程")
    expect room_day(mei, guests[0].id, tomorrow).agenda.visits.size == 1
  })
}
