import calls { Seen }
import tasks
import server/scenarios { TestClient, wait }
import ./center { at_dawn, checked_in, claiming_next, clock_time, hired, room_day }
import ./rooms
import ./board

with scenarios

pub fn set_quiet(guest: TestClient, from: Literal, until: Literal) {
  guest.send(Server.my_room.add_quiet_hours(clock_time(from), clock_time(until)))
}

fn own_room(guest: TestClient) -> MyRoom {
  guest.send(Server.my_room.show()) else panic("she has no room")
}

test "a claim is refused if the guest has just saved quiet hours that cover it" {
  at_dawn(() => {
    mei = hired("mei")
    (ann, ann_id) = checked_in(mei, "ann", "301", has_routine: true)
    for_half_past_eight = claiming_next(mei, ann_id)
    set_quiet(ann, "08:00", "09:00")
    expect mei.send(for_half_past_eight) fails e
      and e.message == "The guest's quiet hours now cover 08:30, so nobody can knock then."
    mei.send(claiming_next(mei, ann_id))
    expect clock.text(room_day(mei, ann_id).agenda.visits[0].when.slot) == "07:55"
  })
}

test "if a claim races with quiet hours, no visit is left standing in them" {
  at_dawn(() => {
    mei = hired("mei")
    (ann, ann_id) = checked_in(mei, "ann", "301", has_routine: true)
    senders = [copy mei, ann]
    racing = [claiming_next(mei, ann_id), Server.my_room.rest_now(240)]
    simulate(only: [], () => {
      replies = tasks.map_index(2, i => senders[i].post_call(racing[i]))
      statuses = room_day(mei, ann_id).agenda.visits.map(it => it.state.status.name)
      expect replies[1].status() == 200
      expect statuses.join("") == if replies[0].status() == 200 { "called_off" } else { "" }
    })
  })
}

test "a rest lasts at least as long as she asked, and then ends by itself" {
  at_dawn(() => {
    (ann, _) = checked_in(hired("mei"), "ann", "301")
    wait(2m)
    ann.send(Server.my_room.rest_now(30))
    expect own_room(ann).resting_until == clock.slot("06:35")
    wait(31m)
    expect own_room(ann).is_quiet_now
    wait(3m)
    expect not own_room(ann).is_quiet_now and own_room(ann).resting_until is none
  })
}

test "quiet hours are saved once, need a length, and are limited in number" {
  at_dawn(() => {
    (ann, _) = checked_in(hired("mei"), "ann", "301")
    expect set_quiet(ann, "13:00", "13:00") fails e and e.field == "until"
    for hour in [7, 1, 2, 3, 4, 5, 6, 7, 8] {
      ann.send(Server.my_room.add_quiet_hours(clock.time_of(hour * 12), clock_time("09:00")))
    }

    expect own_room(ann).quiet_hours.map(it => it.from / 12) == [1, 2, 3, 4, 5, 6, 7, 8]
    expect set_quiet(ann, "13:00", "14:00") fails e and e.message.contains("up to eight")
  })
}

test "a guest who has checked out sees no room, and the next one there sees nothing of hers" {
  at_dawn(() => {
    mei = hired("mei")
    (ann, ann_id) = checked_in(mei, "ann", "301", has_routine: true)
    set_quiet(ann, "13:00", "15:00")
    mei.send(claiming_next(mei, ann_id))
    mei.send(Server.rooms.check_out(Seen.of(room_day(mei, ann_id).room)))
    (bo, _) = checked_in(mei, "bo", "301")
    expect own_room(bo).quiet_hours.is_empty() and own_room(bo).today.knocks.is_empty()
    expect ann.send(Server.my_room.show()) is none
    expect mei.send(Server.board.my_round()).stops.is_empty()
    for outsider in [ann, mei] {
      expect set_quiet(outsider, "13:00", "15:00") fails e
        and e.message == "You aren't checked in to a room."
    }
  })
}
