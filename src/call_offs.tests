// Plays generated mornings and midnights with two rooms and two of the staff, and compares the
// server with a model that looks at every five minutes in turn. The model shares no code with the
// server's rules.
import calls { Seen }
import time { Date }
import server/scenarios { TestClient, kill, start, wait }
import ../share/clock { ClockTime, When }
import ./agenda { Agenda, VisitState }
import ./board
import ./center { adding, at_dawn, checked_in, claiming_errands, hired, room_day, today }
import ./my_room { Knock, QuietHours }
import ./visit { Status }
import ./visits

// Times are counted in slots from now, and are close together so that they often meet.
type Few = Int where 0 <= it <= 3
type Offset = Int where -3 <= it <= 3

// One of the two rooms, or one of the two staff.
type Which = Int where 0 <= it <= 1

type Action =
  | claim_errand(due_in: Few)
  | finish
  | undo
  | hand_back
  | rest(length: Few)
  | get_up
  | add_quiet(starts_in: Offset, length: Few)
  | remove_quiet
  | restart

data Step { action: Action, room: Which, staff: Which, then_wait: Few }
type Steps = List<Step> where 12 <= it.size <= 32
type FewSteps = List<Step> where 2 <= it.size <= 6

// The model counts slots from the start of the first day, so its times go on past midnight.
const midnight = 288

fn day_of(time: Int) -> Date { clock.days_after(today, time / midnight) }
fn on_the_clock(time: Int) -> ClockTime { clock.time_of(time % midnight) }

fn counted(when: When) -> Int {
  when.slot + if when.day == today { 0 } else { midnight }
}

data Span { from: Int, length: Int }

fn Span.as_hours(self) -> QuietHours {
  QuietHours { from: @from % midnight, until: (@from + @length) % midnight }
}

data ModelRoom { daily: List<Span> = [], rest: Span? = none, errand_count: Int = 0 }

fn ModelRoom.is_quiet(self, time: Int) -> Bool {
  @daily.any(it => (time - it.from).floor_mod(midnight) < it.length)
    or (@rest is some(it) and it.from <= time < it.from + it.length)
}

data ModelVisit { room: Which, staff: Which, at: Int, state: VisitState }

data Model {
  now: Int,
  rooms: List<ModelRoom> = [ModelRoom {}, ModelRoom {}],
  visits: List<ModelVisit> = [],
}

fn Model.call_off(edit self) {
  for i in 0..@visits.size {
    (room, at) = (@visits[i].room, @visits[i].at)
    for time in at..=max(at, @now) {
      if @visits[i].state.status is :claimed and @rooms[room].is_quiet(time) {
        @visits[i].state.status = :called_off
      }
    }
  }
}

fn Model.is_busy(self, staff: Which, time: Int) -> Bool {
  @visits.any(it => it.staff == staff and it.at == time and it.state.status is :claimed)
}

data Cast { staff: List<TestClient>, guests: List<TestClient>, guest_ids: List<Text> }

fn Model.act(edit self, step: Step, cast: Cast) {
  (staff, guest, guest_id) =
    (cast.staff[step.staff], cast.guests[step.room], cast.guest_ids[step.room])
  match step.action {
    :claim_errand(due_in) => @claim_errand(step, @now + due_in, staff, guest_id)
    :finish => {
      i = @visits.find_where(it => it.room == step.room and it.state.status is :claimed) else return
      reply = staff.post_call(Server.visits.finish(guest_id, Seen.of(@visits[i].state)))
      is_too_soon = @visits[i].at / midnight > @now / midnight
      expected = if @visits[i].staff != step.staff { 403 } else if is_too_soon { 400 } else { 200 }
      expect reply.status() == expected
      if expected == 200 { @visits[i].state.status = :done }
    }
    :undo => @undo(step, staff, cast)
    :hand_back => {
      i = @visits.find_last_where(it => it.room == step.room) else return
      reply = staff.post_call(Server.visits.hand_back(guest_id, Seen.of(@visits[i].state)))
      is_settled = @visits[i].state.status is :done and @visits[i].at / midnight < @now / midnight
      expected = if @visits[i].staff != step.staff { 403 } else if is_settled { 400 } else { 200 }
      expect reply.status() == expected
      if expected == 200 { _ = @visits.remove(i) }
    }
    :rest(length) => {
      guest.send(Server.my_room.rest_now(5 + 5 * length))

      // The scene is a moment past the mark, and the end is rounded up.
      @rooms[step.room].rest = Span { from: @now, length: length + 2 }
    }
    :get_up => {
      guest.send(Server.my_room.end_rest())
      @rooms[step.room].rest = none
    }
    :add_quiet(starts_in, length) => {
      span = Span { from: (@now + starts_in) % midnight, length: length + 1 }
      edit daily = @rooms[step.room].daily
      if daily.size == 8 { return }
      guest.send(
        Server.my_room.add_quiet_hours(
          on_the_clock(span.from),
          on_the_clock(span.from + span.length),
        )
      )
      if not daily.has(span) { daily.push(span) }
    }
    :remove_quiet => {
      span = @rooms[step.room].daily.pop() else return
      guest.send(Server.my_room.remove_quiet_hours(span.as_hours()))
    }
    :restart => {
      kill()
      start([])
    }
  }
}

// Undoes the latest of her done visits, or else tries someone else's. No errand is changed here.
fn Model.undo(edit self, step: Step, staff: TestClient, cast: Cast) {
  own = @visits.find_last_where(it => it.state.status is :done and it.staff == step.staff)
  i = own else @visits.find_last_where(it => it.state.status is :done) else return
  ModelVisit { room, at, state, .. } = copy @visits[i]
  call = Server.visits.undo(cast.guest_ids[room], Seen.of(state))
  if own is none or at / midnight < @now / midnight {
    expect staff.post_call(call).status() == if own is none { 403 } else { 400 }
    return
  }

  var comes_back = not @is_busy(step.staff, at)
  for time in at..=max(at, @now) {
    if @rooms[room].is_quiet(time) { comes_back = false }
  }

  expect (staff.send(call) is :on_round) == comes_back
  if comes_back { @visits[i].state.status = :claimed } else { _ = @visits.remove(i) }
}

// Enters an errand whose window closes at `due`, and claims that day's first suggestion for the
// latest time at which she's free.
fn Model.claim_errand(edit self, step: Step, due: Int, staff: TestClient, guest_id: Str) {
  (day, day_start) = (day_of(due), due - due % midnight)
  staff.send(adding(guest_id, :tea, max(@now, day_start) - day_start, due - day_start, day))
  @rooms[step.room].errand_count += 1

  suggestion = room_day(staff, guest_id, day).agenda.suggestions.first() else return
  opens = suggestion.errands.map(it => it.window.earliest).max() else panic("it has an errand")
  var free_at: Int? = none
  for time in max(@now, day_start + opens)..=day_start + suggestion.at {
    if not @rooms[step.room].is_quiet(time) and not @is_busy(step.staff, time) { free_at = time }
  }

  expect suggestion.free_at.map(slot => day_start + slot) == free_at
  suggested = day_start + suggestion.at
  expect suggested >= @now and not @rooms[step.room].is_quiet(suggested)
  if @is_busy(step.staff, suggested) {
    expect staff.send(claiming_errands(guest_id, suggestion.errands, suggestion.at, day)) fails e
      and e.message.starts_with("You're already due")
  }

  at = free_at else return
  staff.send(claiming_errands(guest_id, suggestion.errands, at - day_start, day))

  ids = staff.send(Server.board.my_round()).stops.map(stop => stop.visit.state.id)
  id = ids.first_where(it => not @visits.any(known => known.state.id == it))
    else panic("it's on her round")
  state = VisitState { id, status: :claimed, errand_count: suggestion.errands.size }
  @visits.push(ModelVisit { room: step.room, staff: step.staff, at, state })
}

fn Model.times(self, room: Which, status: Status) -> List<Int> {
  @visits.filter(it => it.room == room and it.state.status == status).map(it => it.at).sorted()
}

fn Model.expect_screens_agree(self, cast: Cast) {
  boards = [@now, @now + midnight].map(time => cast.staff[0].send(Server.board.show(day_of(time))))
  for i in 0..2 {
    @expect_round_agrees(i, cast)
    @expect_guest_agrees(i, cast.guests[i])
    @expect_board_agrees(i, boards.map(it => it.rooms[i].agenda))
  }
}

fn Model.expect_round_agrees(self, staff: Which, cast: Cast) {
  round = cast.staff[staff].send(Server.board.my_round()).stops.map(stop => ModelVisit {
    room: cast.guest_ids.find(stop.room.guest_id) else panic("there are just two rooms"),
    staff,
    at: counted(stop.visit.when),
    state: stop.visit.state,
  })

  own = @visits.filter(it => it.staff == staff and it.state.status is not :done)
  expect round == own.sorted_by(it => (it.at, it.room))
}

fn coming(knocks: [Knock], day_start: Int) -> List<Int> {
  knocks.filter(knock => knock.progress is :claimed(_)).map(knock => day_start + knock.at)
}

fn Model.expect_guest_agrees(self, room: Which, guest: TestClient) {
  shown = guest.send(Server.my_room.show()) else panic("she's checked in")
  day_start = @now - @now % midnight
  late = shown.late.map(it => counted(it.when))
  expect late == @times(room, :claimed).filter(at => at < @now)
  times = late.filter(at => at < day_start)
    + coming(shown.today.knocks, day_start)
    + coming(shown.tomorrow.knocks, day_start + midnight)
  expect times == @times(room, :claimed)
  expect shown.is_quiet_now == @rooms[room].is_quiet(@now)
  expect not shown.is_quiet_now or times.all(at => at > @now)
}

// `agendas` has today's and tomorrow's. What was done yesterday is on neither.
fn Model.expect_board_agrees(self, room: Which, agendas: [Agenda]) {
  day_start = @now - @now % midnight
  listed = agendas.flat_map(it => copy it.visits)
  for status in [Status.claimed, :done] {
    times = listed.filter(it => it.state.status == status).map(it => counted(it.when))
    expect times.sorted()
      == @times(room, status).filter(at => status is :claimed or at >= day_start)
  }

  // An errand that's offered is listed under each visit at that time, so it's counted once.
  offered = Set.of(listed.flat_map(it => it.offers.map(errand => errand.id)))
  placed = listed.flat_map(it => copy it.errands)
    + agendas.flat_map(it => it.suggestions.flat_map(suggestion => copy suggestion.errands))
    + agendas.flat_map(it => it.flags.map(flag => flag.errand))
  var ids = placed.map(errand => errand.id)
  for id in offered { ids.push(id) }
  done_yesterday =
    @visits.filter(it => it.room == room and it.state.status is :done and it.at < day_start)
  expect ids.size + done_yesterday.sum(it => it.state.errand_count) == @rooms[room].errand_count
  expect Set.of(ids).size == ids.size
}

// Each room begins with a claimed visit.
fn play_from(first: Literal, steps: [Step]) {
  at_dawn(() => {
    staff = [hired("mei"), hired("yu")]
    guests = [checked_in(staff[0], "ann", "301"), checked_in(staff[0], "bo", "302")]
    cast = Cast { staff, guests: guests.map(it => copy it.0), guest_ids: guests.map(it => it.1) }
    var model = Model { now: clock.slot(first) }
    wait(5m * (model.now - clock.slot("06:00")))
    opening =
      List.filled_by(2, i => Step { action: :claim_errand(1), room: i, staff: i, then_wait: 0 })
    for step in opening + steps {
      model.act(step, cast)
      model.call_off()
      model.expect_screens_agree(cast)
      for _ in 0..step.then_wait {
        wait(5m)
        model.now += 1
        model.call_off()
      }

      if step.then_wait > 0 { model.expect_screens_agree(cast) }
    }
  })
}

test "a visit is called off just when quiet time meets it, and no errand is lost" (steps: Steps)
    with scenarios {
  set_time_limit(5m)
  play_from("06:00", steps)
}

// Both begin by finishing their visits, and end by undoing whatever they have done last.
test "Undo puts a visit back just when she's free and no quiet time has met it" (
  steps: FewSteps,
  is_near_midnight: Bool,
) with scenarios {
  set_time_limit(5m)
  by_both = [Action.finish, :undo].map(action => {
    List.filled_by(2, i => Step { action, room: i, staff: i, then_wait: 0 })
  })

  play_from(if is_near_midnight { "23:35" } else { "06:00" }, by_both[0] + steps + by_both[1])
}

// The last two steps take half an hour, so every run passes midnight.
test "that's so across midnight too" (steps: Steps, is_early: Bool) with scenarios {
  set_time_limit(5m)
  last = List.filled(2, Step { action: :claim_errand(1), room: 0, staff: 0, then_wait: 3 })
  play_from(if is_early { "23:30" } else { "23:50" }, steps + last)
}
