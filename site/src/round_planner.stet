// Planning a round for some rooms and a stretch of the day, and claiming it with one press.
import calls { Seen }
import icons { Icon }
import messages
import widgets/toasts
import ../../share/clock { ClockTime }
import ../../share/room_order
import ../../share/window { Window }
import ../../src/board { Board }
import ../../src/rooms { RoomNumber }
import ../../src/round_plan { PlannedVisit, RoundPlan, Stretch }
import ../../src/visits { RoundProposal, RoundStop }
import ./form_dialog { FormDialog }
import ./timing_fields { TimeField }
import ./visit_parts { ErrandList }
import ./words

table Say              | text: Literal? {
  plan                 | `Plan a round`
  title(day: Text)     | `Plan a round: {day}`
  first_room           | `First room`
  last_room            | `Last room`
  from                 | `From`
  until                | `Until`
  choose_times         | `Choose both times, each on a five-minute mark.`
  fit(count: Int)      | `{count, plural, =0 {Nothing fits in those rooms and times.} one {# visit fits.} other {# visits fit.}}`
  left_out(count: Int) | `{count, plural, one {# visit didn't fit, and stays} other {# visits didn't fit, and stay}} on the board.`
  did_not_fit          | `Didn't fit`
  close                | `Close`
  claim_round          | `Claim the round`
  claimed(count: Int)  | `{count, plural, one {# visit is} other {# visits are}} on your round.`
}

Say is translated

pub view PlanRoundButton(board: Board) {
  var is_open = false

  <button on.click={@is_open = true}><Icon name={icons.route}/>{say(:plan)}</button>
  if @is_open {
    <FormDialog
      title={say(:title(words.day_name(board.day, board.now.day)))}
      on.close={@is_open = false}
    >
      <RoundForm board={board} on.close={@is_open = false}/>
    </FormDialog>
  }
}

view RoundForm(board: Board, on.close) {
  live numbers = board.rooms.map(it => it.room.number)
  var first_room: RoomNumber? = none
  var last_room: RoomNumber? = none
  var from: ClockTime? = clock.time_of(starting_times(board).earliest)
  var until: ClockTime? = clock.time_of(starting_times(board).latest)

  <div class="round-choices" data-never-store="">
    <RoomField
      label={say(:first_room)}
      numbers={@numbers}
      chosen={@first_room else @numbers[0]}
      on.pick={@first_room = value}
    />
    <RoomField
      label={say(:last_room)}
      numbers={@numbers}
      chosen={@last_room else @numbers[@numbers.size - 1]}
      on.pick={@last_room = value}
    />
    <TimeField label={say(:from)} value={edit @from}/>
    <TimeField label={say(:until)} value={edit @until}/>
  </div>
  if @from is some(start) and @until is some(end) {
    <Plan
      stretch={Stretch {
        day: board.day,
        first_room: @first_room,
        last_room: @last_room,
        from: clock.slot_of(start),
        until: clock.slot_of(end),
      }}
      on.close={on.close()}
    />
  } else {
    <p role="status">{say(:choose_times)}</p>
    <footer><button on.click={on.close()}>{say(:close)}</button></footer>
  }
}

// The next round is most likely the one that has the soonest suggested visit.
fn starting_times(board: Board) -> Window {
  soonest = board.rooms.flat_map(it => copy it.agenda.suggestions).min_by(it => it.at)
    else return Window { earliest: 0, latest: clock.slots_per_day - 1 }
  opens = soonest.errands.map(errand => errand.window.earliest).max() else panic("it has an errand")
  Window { earliest: opens, latest: soonest.at }
}

// The chosen room stays among the options after its guest has left.
view RoomField(label: Str, numbers: [RoomNumber], chosen: RoomNumber, on.pick: RoomNumber) {
  live options = Set.of(numbers + [copy chosen]).keys().sorted_by(it => room_order.key(it))

  <label>
    {label}
    <select value={chosen} on.change={on.pick(value)}>
      for number in @options key number { <option value={number}>{number}</option> }
    </select>
  </label>
}

view Plan(stretch: Stretch, on.close) {
  live plan = Server.round_plan.show(stretch)

  fn claim_round() {
    shown = @plan else return

    // allow(unchecked-edit): the plan is meant to change as she watches, and takes one press.
    await Server.visits.claim_round(Seen.of(proposal_of(shown)))
    toasts.show(say(:claimed(shown.visits.size)), kind: :success)
    await on.close()
  }

  <form class="round-plan" on.submit={await claim_round()}>
    <p role="status">
      if @plan.failure is some(refusal) {
        <span class="danger">{refusal.message}</span>
      } else if @plan is some(shown) {
        <strong>{say(:fit(shown.visits.size))}</strong>
        if not shown.left_out.is_empty() { " {say(:left_out(shown.left_out.size))}" }
      }
    </p>
    <div class="planned" tabindex="0" role="group" aria-label={say(:plan)}>
      if @plan is some(shown) {
        <ol>
          for visit in shown.visits key visit.errands[0].id { <Row visit={visit} has_time/> }
        </ol>
        if not shown.left_out.is_empty() {
          <h3>{say(:did_not_fit)}</h3>
          <ul>
            for visit in shown.left_out key visit.errands[0].id {
              <Row visit={visit} has_time={false}/>
            }
          </ul>
        }
      }
    </div>
    <footer>
      <button type="button" on.click={on.close()}>{say(:close)}</button>
      if @plan is some(shown) and not shown.visits.is_empty() {
        <button class="primary">{say(:claim_round)}</button>
      }
    </footer>
  </form>
}

view Row(visit: PlannedVisit, has_time: Bool) {
  <li>
    if has_time {
      <strong class="planned-time">{clock.text(visit.at)}</strong>
    }
    <strong>{words.room_name(visit.room.number)}</strong>
    <ErrandList errands={visit.errands}/>
  </li>
}

fn proposal_of(plan: RoundPlan) -> RoundProposal {
  stops = plan.visits.map(it => RoundStop {
    guest_id: it.room.guest_id,
    room: it.room.number,
    at: it.at,
    errand_ids: it.errands.map(errand => errand.id),
  })

  RoundProposal { day: plan.day, stops }
}
