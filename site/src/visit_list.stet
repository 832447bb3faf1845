// A day's visits in the order of their times, on a tab for each stage.
import messages
import widgets/tabs
import ../../share/clock { When }
import ../../src/agenda { Suggestion }
import ../../src/board { Board, RoomVisit }
import ../../src/rooms { Room }
import ./claimed_card { ClaimedCard }
import ./hand_back_day { HandBackDays }
import ./suggestion_card { SuggestionCard }

table Say              | text: Literal? {
  visits               | `Visits`
  to_claim(count: Int) | `To claim ({count})`
  claimed(count: Int)  | `Claimed ({count})`
  done(count: Int)     | `Done ({count})`
  nothing_to_claim     | `There's nothing left to claim on this day.`
  nothing_here         | `There are no visits here yet.`
}

Say is translated

type Stage = to_claim | claimed | done

// A day can be handed back only where all of its visits are in view.
pub view VisitList(board: Board, has_all_rooms: Bool = false) {
  live suggested = suggestions_in(board)
  live claimed = visits_in(board).filter(it => it.visit.state.status is :claimed)
  live done = visits_in(board).filter(it => it.visit.state.status is :done)
  var stage = Stage.to_claim

  <div class="stack">
    <tabs.Tabs
      id="stages"
      aria-label={say(:visits)}
      items={Stage.all}
      selected={@stage}
      on.select={@stage = value}
    >
      view label(tab) {
        match tab {
          :to_claim => "{say(:to_claim(@suggested.size))}"
          :claimed => "{say(:claimed(@claimed.size))}"
          :done => "{say(:done(@done.size))}"
        }
      }
    </tabs.Tabs>
    <tabs.Panel id="stages">
      match @stage {
        :to_claim => <Suggestions board={board} suggested={@suggested}/>
        :claimed => {
          if has_all_rooms {
            <div class="row held-days"><HandBackDays visits={@claimed} today={board.now.day}/></div>
          }
          <ClaimedCards visits={@claimed} now={board.now}/>
        }
        :done => <ClaimedCards visits={@done} now={board.now}/>
      }
    </tabs.Panel>
  </div>
}

fn suggestions_in(board: Board) -> List<(Room, Suggestion)> {
  all = board.rooms.flat_map(
    it => it.agenda.suggestions.map(suggestion => (copy it.room, copy suggestion))
  )
  all.sorted_by(((_, suggestion)) => suggestion.at)
}

fn visits_in(board: Board) -> List<RoomVisit> {
  all = board.rooms.flat_map(it => it.agenda.visits.map(visit => RoomVisit {
    room: it.room,
    is_quiet_now: it.agenda.is_quiet_now,
    visit,
  }))

  all.sorted_by(it => it.visit.when)
}

view Suggestions(board: Board, suggested: [(Room, Suggestion)]) {
  if suggested.is_empty() { <p class="empty">{say(:nothing_to_claim)}</p> }
  <ul class="visits">
    for (room, suggestion) in suggested key "{room.guest_id} {board.day} {suggestion.at}" {
      <SuggestionCard room={room} day={board.day} suggestion={suggestion}/>
    }
  </ul>
}

pub view ClaimedCards(visits: [RoomVisit], now: When) {
  if visits.is_empty() { <p class="empty">{say(:nothing_here)}</p> }
  <ul class="visits">
    for it in visits key it.visit.state.id {
      <ClaimedCard room={it.room} visit={it.visit} now={now} is_quiet_now={it.is_quiet_now}/>
    }
  </ul>
}
