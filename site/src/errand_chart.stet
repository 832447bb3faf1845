// One room's errands as bars, which shows why they were grouped as they were.
import messages
import time { Date }
import ../../share/clock { When }
import ../../src/agenda { DueErrand }
import ../../src/board { RoomDay }
import ./errand_buttons { ErrandButtons }
import ./overview { Knock, Legend }
import ./track { Hours, Marker, Track }
import ./visit_parts { ErrandLabel }
import ./words

table Say    | text: Literal? {
  heading    | `Errands and their windows`
  no_errands | `This room has no errands on this day.`
}

Say is translated

pub view ErrandChart(shown: RoomDay, day: Date, now: When) {
  live knocks = overview.knocks_on(shown.agenda, day)
  live flagged = shown.agenda.flags.map(flag => flag.errand).filter(errand => errand.day == day)
  live held_ids = shown.agenda.visits
    .filter(visit => visit.when.day == day)
    .flat_map(visit => visit.errands.map(errand => errand.id))

  <div class="card stack chart">
    <h2>{say(:heading)}</h2>
    <p class="quiet-summary">{words.quiet_summary(shown.agenda.quiet)}</p>
    <div class="chart-row"><Hours/></div>
    if @knocks.is_empty() and @flagged.is_empty() {
      <div class="chart-row"><Track quiet={shown.agenda.quiet} day={day} now={now}/></div>
      <p class="muted">{say(:no_errands)}</p>
    }
    <ul class="chart-rows">
      for (errand, knock) in rows(@knocks, @flagged) key "{errand.id} {day}" {
        <li class="chart-row">
          <ErrandLabel errand={errand}/>
          <Track quiet={shown.agenda.quiet} day={day} now={now}>
            <Bar errand={errand} knock={knock}/>
          </Track>
          if not @held_ids.has(errand.id) {
            <ErrandButtons
              room={shown.room}
              quiet={shown.agenda.quiet}
              errand={errand}
              today={now.day}
            />
          }
        </li>
      }
    </ul>
    <Legend/>
  </div>
}

// A visit's errands are next to each other, so that their markers line up.
fn rows(knocks: [Knock], flagged: [DueErrand]) -> List<(DueErrand, Knock?)> {
  var listed = List<(DueErrand, Knock?)>()
  for knock in knocks {
    for errand in knock.errands { listed.push((errand, knock)) }
  }

  for errand in flagged { listed.push((errand, none)) }
  listed
}

view Bar(errand: DueErrand, knock: Knock?) {
  <span
    class="bar kind-{errand.item.kind.name}"
    class.is-flagged={knock is none}
    style.left="{track.percent(errand.window.earliest)}%"
    style.width="{track.percent(errand.window.latest - errand.window.earliest)}%"
  ></span>
  if knock is some(visit) {
    <Marker
      at={visit.at}
      mark={visit.mark}
      label="{clock.text(visit.at)} {words.item_name(errand.item)}"
    />
  }
}
