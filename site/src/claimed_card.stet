// A visit that someone has claimed, and what can be done about it.
import calls
import icons { Icon }
import messages
import ../../share/clock { When }
import ../../src/agenda { ClaimedVisit, DueErrand }
import ../../src/rooms { Room }
import ../../src/visits
import ./offers { TakeAlongButton }
import ./undoing
import ./visit_parts { ErrandLabel, ErrandList, Heading, LateBadge, RestingBadge }
import ./words

table Say                                 | text: Literal? {
  done                                    | `Done`
  done_named(room: Text, time: Text)      | `Room {room} at {time} is done`
  hand_back                               | `Hand back`
  hand_back_named(room: Text, time: Text) | `Hand back room {room} at {time}`
  undo                                    | `Undo`
  undo_named(room: Text, time: Text)      | `Undo room {room} at {time}`
  you                                     | `You`
  called_off                              | `Don't knock. The guest has set quiet hours over this visit, so its errands are back on the board.`
  already_been                            | `I'd already been`
  dismiss                                 | `Got it`
  also_fits                               | `Also fits this visit`
}

Say is translated

pub view ClaimedCard(room: Room, visit: ClaimedVisit, now: When, is_quiet_now: Bool) {
  live status = visit.state.status
  live is_due = @status is :claimed and visit.when.day <= now.day

  <li class="visit card visit-{@status.name}">
    <Heading room={room} at={visit.when.slot}>
      if visit.when.day < now.day {
        <span class="badge">{words.day_name(visit.when.day, now.day)}</span>
      }
      <span class="badge" class.primary={visit.is_mine}>
        {if visit.is_mine { say(:you) } else { visit.staff }}
      </span>
      if @status is :claimed and visit.when < now { <LateBadge/> }
      if @is_due and is_quiet_now { <RestingBadge/> }
    </Heading>
    <ClaimedButtons room={room} visit={visit} now={now}/>
    <ErrandList errands={visit.errands}/>
    if @status is :called_off { <p class="visit-note">{say(:called_off)}</p> }
    for errand in visit.offers { <Offer room={room} visit={visit} errand={errand}/> }
  </li>
}

view ClaimedButtons(room: Room, visit: ClaimedVisit, now: When) {
  live decision = calls.deciding_on(visit.state)
  live at = clock.text(visit.when.slot)
  live has_opened = visit.opens <= now

  fn finish() { await Server.visits.finish(room.guest_id, @decision.seen) }
  fn hand_back() { await Server.visits.hand_back(room.guest_id, @decision.seen) }

  <div class="visit-buttons">
    match visit.state.status {
      _ if not visit.may_hand_back => {}
      :claimed => {
        <button
          class="ghost"
          aria-label={say(:hand_back_named(room.number, @at))}
          on.click={await hand_back()}
        >
          {say(:hand_back)}
        </button>
        if visit.is_mine and @has_opened {
          <button
            class="main-step"
            aria-label={say(:done_named(room.number, @at))}
            on.click={
              await finish()
              undoing.confirm_done(room, visit, now.day)
            }
          >
            <Icon name={icons.check}/>
            {say(:done)}
          </button>
        }
      }
      :done => {
        <button
          class="ghost"
          aria-label={say(:undo_named(room.number, @at))}
          on.click={await undoing.undo(room, visit.when.slot, @decision.seen)}
        >
          {say(:undo)}
        </button>
      }
      :called_off => {
        if @has_opened {
          <button class="ghost" on.click={await finish()}>{say(:already_been)}</button>
        }
        <button on.click={await hand_back()}>{say(:dismiss)}</button>
      }
    }
  </div>
}

view Offer(room: Room, visit: ClaimedVisit, errand: DueErrand) {
  <div class="offer">
    <small class="muted">{say(:also_fits)}</small>
    <ErrandLabel errand={errand}/>
    <TakeAlongButton room={room} visit={visit} errand={errand}/>
  </div>
}
