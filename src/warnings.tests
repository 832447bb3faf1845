// The warning that follows someone around the app once a visit of theirs is called off.
import test_tabs { css }
import server/scenarios { wait }
import ./center { at_dawn, checked_in, claiming_next, enter, hired }
import ./my_room

with scenarios, test_tabs

test "a warning that hasn't been dismissed doesn't hide the next room's" {
  at_dawn(() => {
    mei = hired("mei")
    guests = [checked_in(mei, "ann", "301"), checked_in(mei, "bo", "302")]
    tab = mei.open_tab("/board")
    for (guest, guest_id) in guests {
      enter(mei, guest_id, :tea, "06:00", "06:15")
      mei.send(claiming_next(mei, guest_id))
      guest.send(Server.my_room.rest_now(60))
    }

    wait(3s)
    expect tab.texts(css(".called-off-notice"))
      == ["Don't knock at rooms 301 and 302: your visits there were called off for quiet hours."]
  })
}

// Each room has two of her visits, and a rest calls off both.
test "every screen warns her of just the rooms where her visits are called off, once each" {
  set_time_limit(120s)
  numbers: [Str] = ["301", "302", "303"]
  resting = numbers.filter(_ => each(false, true))
  at_dawn(() => {
    mei = hired("mei")
    for number in numbers {
      (guest, guest_id) = checked_in(mei, "guest-{number}", number)
      enter(mei, guest_id, :tea, "06:00", "06:15")
      enter(mei, guest_id, :water, "06:30", "06:45")
      for _ in 0..2 { mei.send(claiming_next(mei, guest_id)) }
      if resting.has(number) { guest.send(Server.my_room.rest_now(60)) }
    }

    tab = mei.open_tab("/account")
    for link in ["Board", "Rooms", "People", "Your account"] {
      tab.click(link)
      warning = tab.texts(css(".called-off-notice")).join(" ")
      for number in numbers {
        expect warning.split_text(number).list().size - 1 == resting.count(it => it == number)
      }
    }
  })
}
