// Follows the steps under "Try it" in README.md, at any hour of the day.
import test_tabs { css, open_tab }
import server/scenarios { checkpoint, wait }
import ./account { mailed_code, sign_in_by_form }
import ./center { at_dawn }
import ./screens { knocks, listed_visits }

with scenarios, test_tabs

test "a newcomer gets from a check-in, through quiet hours, to a visit that's done" {
  set_time_limit(120s)
  hour = each(0, 13, 21, 22, 23)
  at_dawn(() => {
    wait(18h + 1h * hour + 50m)
    (desk, since) = (open_tab("/"), checkpoint())
    sign_in_by_form(desk, "admin", "a-password")

    for step in ["Rooms", "Check in a guest"] { desk.click(step) }
    desk.type("Guest's name", "Ann")
    desk.type("Her email", "ann@example.com")
    desk.type("Room number", "301")
    desk.click("Start with the daily meals, fresh linens and trash pickup")
    for step in ["Check in", "Board"] { desk.click(step) }

    for item in ["Towels", "Drinking water"] {
      desk.click("Add an errand")
      desk.click(css("dialog label", text: item))
      desk.type("Earliest", "00:00")
      desk.type("Latest", "23:55")
      desk.click("Add")
    }

    expect listed_visits(desk) == ["23:55 Room 301 Towels 00:00–23:55 Drinking water 00:00–23:55"]

    guest = open_tab("/reset#{mailed_code("Ann", since)}", browser: "private")
    guest.type("Password", "a-quiet-night")
    for step in ["Set password", "Sign in with it"] { guest.click(step) }
    sign_in_by_form(guest, "ann", "a-quiet-night")
    expect guest.texts(css("h1")) == ["Next knock at 23:55"]

    guest.click("Add quiet hours")
    wait(3s)
    if hour >= 22 {
      expect desk.is_visible("2 errands have no permitted time")
      guest.click("Remove 22:00–07:00")
      wait(3s)
    }

    at = if hour >= 22 { "23:55" } else { "21:55" }
    expect guest.texts(css("h1")) == ["Next knock at {at}"]
    desk.click("Claim room 301 at {at}")
    wait(3s)
    expect knocks(guest) == ["{at} Towels Drinking water Manager is coming"]

    for step in ["My round 1", "Room 301 at {at} is done"] { desk.click(step) }
    wait(3s)
    expect knocks(guest) == ["{at} Towels Drinking water Done"]
  })
}
