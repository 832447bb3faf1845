// Plays generated mornings in one room, and compares the server with a model that looks at every
// five minutes in turn. The model shares no code with the server's rules.
import calls { Seen }
import server/scenarios { TestClient, kill, start, wait }
import ../share/clock { Slot }
import ./board
import ./center { at_dawn, checked_in, claiming_next, hired, room_day, today }
import ./errands
import ./my_room { QuietHours }
import ./visit { Status }
import ./visits

// Times are counted in slots from now, and are close together so that they often meet.
type Few = Int where 0 <= it <= 3
type Offset = Int where -3 <= it <= 3

type Action =
  | claim_errand(due_in: Few)
  | finish
  | rest(length: Few)
  | get_up
  | add_quiet(starts_in: Offset, length: Few)
  | remove_quiet
  | restart

data Step { action: Action, then_wait: Few }
type Steps = List<Step> where 6 <= it.size <= 16

data ModelVisit { at: Slot, status: Status }

data Model {
  now: Slot = clock.slot("06:00"),
  daily: List<QuietHours> = [],
  rest: QuietHours? = none,
  visits: List<ModelVisit> = [],
  errand_count: Int = 0,
}

fn Model.is_quiet(self, slot: Int) -> Bool {
  @daily.any(it => it.from <= slot < it.until) or (@rest is some(it) and it.from <= slot < it.until)
}

fn Model.call_off(edit self) {
  for i in 0..@visits.size {
    at = @visits[i].at
    for slot in at..=max(at, @now) {
      if @visits[i].status is :claimed and @is_quiet(slot) { @visits[i].status = :called_off }
    }
  }
}

data Cast { mei: TestClient, ann: TestClient, ann_id: Text }

fn Model.act(edit self, action: Action, cast: Cast) {
  Cast { mei, ann, ann_id } = cast
  match action {
    :claim_errand(due_in) => {
      (from, until) = (clock.time_of(@now), clock.time_of(@now + due_in))
      mei.send(Server.errands.add(Set.of([copy ann_id]), :tea, today, from, until, false))
      @errand_count += 1
      suggestion = room_day(mei, ann_id).agenda.suggestions.first() else return
      mei.send(claiming_next(mei, ann_id))
      @visits.push(ModelVisit { at: suggestion.at, status: :claimed })
    }
    :finish => {
      stops = mei.send(Server.board.my_round()).stops
      stop = stops.first_where(it => it.visit.state.status is :claimed) else return
      mei.send(Server.visits.finish(ann_id, Seen.of(stop.visit.state)))
      position = @visits.find(ModelVisit { at: stop.visit.when.slot, status: :claimed })
      @visits[position else panic("the model has each claimed visit")].status = :done
    }
    :rest(length) => {
      ann.send(Server.my_room.rest_now(5 + 5 * length))

      // The scene is a moment past the mark, and the end is rounded up.
      @rest = QuietHours { from: @now, until: @now + length + 2 }
    }
    :get_up => {
      ann.send(Server.my_room.end_rest())
      @rest = none
    }
    :add_quiet(starts_in, length) => {
      if @daily.size == 8 { return }
      hours = QuietHours { from: @now + starts_in, until: @now + starts_in + length + 1 }
      ann.send(
        Server.my_room.add_quiet_hours(clock.time_of(hours.from), clock.time_of(hours.until))
      )
      if not @daily.has(hours) { @daily.push(hours) }
    }
    :remove_quiet => {
      hours = @daily.pop() else return
      ann.send(Server.my_room.remove_quiet_hours(hours))
    }
    :restart => {
      kill()
      start([])
    }
  }
}

fn Model.times(self, status: Status) -> List<Slot> {
  @visits.filter(it => it.status == status).map(it => it.at).sorted()
}

fn Model.expect_screens_agree(self, cast: Cast) {
  round = cast.mei.send(Server.board.my_round()).stops.map(stop => stop.visit)
  for status in [Status.claimed, :called_off] {
    expect round.filter(it => it.state.status == status).map(it => it.when.slot) == @times(status)
  }

  room = cast.ann.send(Server.my_room.show()) else panic("she's checked in")
  coming = room.today.knocks.filter(knock => knock.progress is :claimed(_)).map(knock => knock.at)
  expect coming == @times(:claimed)
  expect not @is_quiet(@now) or coming.all(at => at > @now)

  board = copy room_day(cast.mei, cast.ann_id).agenda
  for status in [Status.claimed, :done] {
    listed = board.visits.filter(it => it.state.status == status)
    expect listed.map(it => it.when.slot).sorted() == @times(status)
  }

  // An errand that's offered is listed under each visit at that time, so it's counted once.
  offered = Set.of(board.visits.flat_map(it => it.offers.map(errand => errand.id)))
  placed = board.visits.flat_map(it => copy it.errands)
    + board.suggestions.flat_map(it => copy it.errands)
    + board.flags.map(it => it.errand)
  var ids = placed.map(errand => errand.id)
  for id in offered { ids.push(id) }
  expect ids.size == @errand_count and Set.of(ids).size == ids.size
}

test "a visit is called off just when quiet time meets it, and no errand is lost" (steps: Steps)
    with scenarios {
  set_time_limit(5m)
  at_dawn(() => {
    mei = hired("mei")
    (ann, ann_id) = checked_in(mei, "ann", "301")
    cast = Cast { mei, ann, ann_id }
    var model = Model {}
    for step in [Step { action: :claim_errand(1), then_wait: 0 }] + steps {
      model.act(step.action, cast)
      model.call_off()
      model.expect_screens_agree(cast)
      for _ in 0..step.then_wait {
        wait(5m)
        model.now += 1
        model.call_off()
      }

      model.expect_screens_agree(cast)
    }
  })
}
