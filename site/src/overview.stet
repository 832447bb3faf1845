// The whole day at a glance: how many knocks it saves, and a line for each room.
import icons { Icon }
import locale
import messages
import time { Date }
import ../../share/clock { Slot, When }
import ../../src/agenda { Agenda, DueErrand }
import ../../src/board { Board }
import ./track { Hours, Mark, Marker, Track }
import ./words

table Say   | text: Literal? {
  errands   | `Errands`
  visits    | `Visits`
  saved     | `Knocks saved`
  resting   | `Resting now`
  suggested | `Suggested`
  claimed   | `Claimed`
  done      | `Done`
  quiet     | `Quiet hours`
}

Say is translated

// A visit of any stage, with all that it's expected to bring.
pub data Knock { at: Slot, mark: Mark, errands: List<DueErrand> }

pub fn knocks_on(agenda: Agenda, day: Date) -> List<Knock> {
  var knocks =
    agenda.suggestions.map(it => Knock { at: it.at, mark: :suggested, errands: it.errands })
  for visit in agenda.visits {
    if visit.when.day != day { continue }
    mark: Mark = if visit.state.status is :done { :done } else { :claimed }
    knocks.push(Knock { at: visit.when.slot, mark, errands: visit.errands + visit.offers })
  }

  knocks.sorted_by(knock => knock.at)
}

pub view Overview(board: Board) {
  live knocks = board.rooms.flat_map(it => knocks_on(it.agenda, board.day))
  live errand_count = @knocks.sum(knock => knock.errands.size)

  <aside class="overview card">
    <dl class="tally">
      <div><dt>{say(:errands)}</dt><dd>"{@errand_count}"</dd></div>
      <div><dt>{say(:visits)}</dt><dd>"{@knocks.size}"</dd></div>
      <div><dt>{say(:saved)}</dt><dd>"{@errand_count - @knocks.size}"</dd></div>
    </dl>
    <div class="timeline">
      <span></span>
      <Hours/>
      for it in board.rooms key it.room.guest_id {
        <a href="/rooms/{it.room.guest_id}" aria-label={words.room_name(it.room.number)}>
          {it.room.number}
          if it.agenda.is_quiet_now and board.day == board.now.day {
            <span class="moon" data-tip={say(:resting)}><Icon name={icons.moon}/></span>
          }
        </a>
        <RoomTrack agenda={it.agenda} day={board.day} now={board.now}/>
      }
    </div>
    <Legend/>
  </aside>
}

view RoomTrack(agenda: Agenda, day: Date, now: When) {
  <Track quiet={agenda.quiet} day={day} now={now}>
    for i, knock in knocks_on(agenda, day) key i {
      items = locale.list(knock.errands.map(errand => words.item_name(errand.item)))
      <Marker at={knock.at} mark={knock.mark} label="{clock.text(knock.at)} {items}"/>
    }
  </Track>
}

pub view Legend() {
  <ul class="legend" aria-hidden="true">
    <li><span class="marker"></span>{say(:suggested)}</li>
    <li><span class="marker marker-claimed"></span>{say(:claimed)}</li>
    <li><span class="marker marker-done"></span>{say(:done)}</li>
    <li><span class="track-quiet"></span>{say(:quiet)}</li>
  </ul>
}
