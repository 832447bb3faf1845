import test_tabs { css }
import server/scenarios { TestClient, anonymous, checkpoint, wait }
import ./account { mailed_code, signed_in }
import ./center {
  Lags, ann_in_301, at_dawn, checked_in, claiming_next, one_claimed, race, room_day, seen_visit,
  wait_until,
}
import ./main { play }
import ./people
import ./reset
import ./roles { Role }
import ./rooms
import ./screens { listed_visits }
import ./visits

// Returns someone whom the manager has invited, and their account's id.
pub fn invited(name: Str, role: Role = :guest) -> (TestClient, Text) {
  (admin, since) = (signed_in("admin"), checkpoint())
  admin.send(Server.people.invite(name, "{name.lower_ascii()}@example.com", role))
  anonymous().send(Server.reset.set_password(mailed_code(name, since), "a-password"))
  (signed_in(name), id_of(admin, name))
}

pub fn id_of(staff: TestClient, name: Str) -> Text {
  everyone = staff.send(Server.people.list())
  copy (everyone.first_where(it => it.email == "{name.lower_ascii()}@example.com")
    else panic("not listed")).id
}

test "a manager invites someone as staff, demotes them, and disables them"
    with scenarios, test_tabs {
  play(() => {
    (office, since) = (signed_in("admin").open_tab("/"), checkpoint())
    office.click("People")
    office.click("Invite staff")
    office.type(test_tabs.role(:field, "Name"), "ann")
    office.type(test_tabs.role(:field, "Email"), "ann@example.com")
    office.click("Invite")
    expect office.texts(css("tbody tr"))
      == ["Manager admin@example.com Manager", "ann ann@example.com Staff Invited"]
    anonymous().send(Server.reset.set_password(mailed_code("ann", since), "a-password"))

    ann = signed_in("ann")
    expect ann.send(Server.people.list()).size == 2
    for step in ["More for ann@example.com", "Change role to Guest", "Change role"] {
      office.click(step)
    }

    expect ann.send(Server.people.list()) fails e and e.kind is :forbidden
    for step in ["More for ann@example.com", "Disable"] { office.click(step) }
    expect ann.send(Server.people.list()) fails e and e.kind is :signed_out
  })
}

test "staff can't give a role, or change their equals or a manager" with scenarios {
  play(() => {
    ((ann, _), _) = (invited("ann", :staff), invited("bo", :staff))
    inviting = Server.people.invite("cy", "cy@example.com", :staff)
    expect ann.send(inviting) fails e and e.kind is :forbidden
    for person in ann.send(Server.people.list()) {
      expect ann.send(Server.people.set_disabled(person.id, true)) fails e and e.kind is :forbidden
    }
  })
}

test "a manager can disable another, even the first, but not themselves" with scenarios {
  play(() => {
    ((ann, ann_id), first) = (invited("ann", :manager), signed_in("admin"))
    ann.send(Server.people.set_disabled(id_of(ann, "admin"), true))
    expect first.send(Server.people.list()) fails e and e.kind is :signed_out
    expect ann.send(Server.people.set_disabled(ann_id, true)) fails e and e.kind is :forbidden
  })
}

test "a guest can't be put on the staff, by a role or an invitation, until she has checked out"
    with scenarios {
  role = each(Role.staff, :manager)
  play(() => {
    manager = signed_in("admin")
    ann_id = manager.send(Server.rooms.check_in("ann", "ann@example.com", "301", false))
    promoting = each(
      Server.people.set_role(ann_id, role),
      Server.people.invite("New hire", "Ann@example.com", role),
    )
    expect manager.send(promoting) fails e
      and e.message == "Check this guest out of her room first."

    // Her own invitation can still be sent again.
    manager.send(Server.people.invite("ann", "ann@example.com", :guest))
    room = copy room_day(manager, ann_id).room
    expect room.guest == "ann"
    manager.send(Server.rooms.check_out(calls.Seen.of(room)))
    manager.send(promoting)
    expect manager.send(Server.people.list()).any(it => it.id == ann_id and it.role == role)
  })
}

test "when someone leaves the staff, their unfinished visits go back on the board" with scenarios {
  at_dawn(() => {
    ((mei, mei_id), manager) = (invited("mei", :staff), signed_in("admin"))
    (_, ann_id) = checked_in(mei, "ann", "301", has_routine: true)
    for claimer in [copy mei, copy mei, copy manager] {
      claimer.send(claiming_next(claimer, ann_id))
    }

    wait_until("07:30")
    mei.send(Server.visits.finish(ann_id, seen_visit(mei, ann_id)))
    manager.send(
      each(Server.people.set_disabled(mei_id, true), Server.people.set_role(mei_id, :guest))
    )
    left = copy room_day(manager, ann_id).agenda
    expect left.visits.map(it => "{it.staff} {it.state.status.name}")
      == ["mei done", "Manager claimed"]
    expect left.suggestions.size == 1
  })
}

test "enabling someone lets her sign in again, but doesn't give her visits back"
    with scenarios, test_tabs {
  at_dawn(() => {
    (it, manager) = (one_claimed(:lunch, "11:30", "12:30", at: "11:35"), signed_in("admin"))
    for is_disabled in [true, false] {
      manager.send(Server.people.set_disabled(id_of(manager, "Mei"), is_disabled))
    }

    expect signed_in("Mei").open_tab("/round").is_visible("You have no visits to make.")
    expect listed_visits(it.yu.open_tab("/board")) == ["12:30 Room 301 Lunch 11:30–12:30"]
  })
}

test "a guest who was checked out and disabled comes back to her password once she's enabled"
    with scenarios, test_tabs {
  at_dawn(() => {
    it = ann_in_301()
    guest = it.ann.open_tab("/")
    it.yu.send(Server.rooms.check_out(calls.Seen.of(room_day(it.yu, it.ann_id).room)))
    wait(3s)
    expect guest.is_visible(
      "You don't have a room at the moment. It will show here once the front desk checks you in."
    )

    it.yu.send(Server.people.set_disabled(it.ann_id, true))
    checking_in = Server.rooms.check_in("Ann", "ann@example.com", "302", false)
    expect it.yu.send(checking_in) fails e
      and e.message == "That account is disabled. Enable it under People first."
    it.yu.send(Server.people.set_disabled(it.ann_id, false))
    expect it.yu.send(checking_in) == it.ann_id
    expect signed_in("Ann").open_tab("/").is_visible("Room 302")
  })
}

test "someone who claims a visit just as they leave the staff isn't left holding it" (
  lags: Lags,
  is_disabled: Bool,
) with scenarios {
  set_time_limit(5m)
  at_dawn(() => {
    ((mei, mei_id), manager) = (invited("mei", :staff), signed_in("admin"))
    (_, ann_id) = checked_in(mei, "ann", "301", has_routine: true)
    leaving = if is_disabled {
      Server.people.set_disabled(mei_id, true)
    } else {
      Server.people.set_role(mei_id, :guest)
    }

    racing = [(copy mei, claiming_next(mei, ann_id)), (copy manager, leaving)]
    simulate(only: [], () => {
      statuses = race(racing, lags).map(reply => reply.status())
      if statuses[0] == 200 {
        expect statuses[1] == 200
      } else {
        expect statuses == [if is_disabled { 401 } else { 403 }, 200]
      }

      left = copy room_day(manager, ann_id).agenda
      expect left.visits.is_empty() and left.suggestions.size == 3
    })
  })
}
