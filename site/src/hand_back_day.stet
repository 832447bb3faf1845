// Handing back all of someone's claimed visits for one day.
import calls { Seen }
import messages
import time { Date }
import widgets/dialog
import ../../src/board { RoomVisit }
import ../../src/visits { HeldDay }
import ./words

table Say                        | text: Literal? {
  own(day: Text)                 | `Hand back my day ({day})`
  others(staff: Text, day: Text) | `Hand back {staff}'s day ({day})`
  question(count: Int)           | `Hand back {count, plural, one {# visit} other {# visits}}?`
  note(staff: Text, day: Text)   | `That's all that {staff} still has claimed ({day}). The errands go back on the board.`
  hand_back                      | `Hand back`
}

Say is translated

data Holding { held: HeldDay, staff: Text, is_mine: Bool }

fn holdings_in(shown: [RoomVisit]) -> List<Holding> {
  var holdings = Map<(Text, Date), Holding>()
  for it in shown {
    visit = it.visit
    if visit.state.status is not :claimed or not visit.may_hand_back { continue }
    (staff_id, day) = (visit.staff_id, visit.when.day)
    first = Holding {
      held: HeldDay { staff_id, day, visit_ids: Set() },
      staff: visit.staff,
      is_mine: visit.is_mine,
    }

    holdings.get_or_insert((staff_id, day), first).held.visit_ids.add(visit.state.id)
  }

  holdings.values()
}

// Has a button for each person and day that the viewer may hand back. `visits` has to have all the
// rooms' visits for those days.
pub view HandBackDays(visits: [RoomVisit], today: Date) {
  for it in holdings_in(visits) key "{it.held.staff_id} {it.held.day}" {
    <HandBackButton holding={it} day_name={words.day_name(it.held.day, today)}/>
  }
}

view HandBackButton(holding: Holding, day_name: Str) {
  fn hand_back() {
    asked = copy holding.held
    if await dialog.confirm(
      say(:question(asked.visit_ids.size)),
      detail: say(:note(holding.staff, day_name)),
      accept: say(:hand_back),
      is_destructive: true,
    ) {
      // allow(unchecked-edit): these are the visits that the question counted.
      await Server.visits.hand_back_day(Seen.of(asked))
    }
  }

  <button class="small" on.click={await hand_back()}>
    {say(if holding.is_mine { :own(day_name) } else { :others(holding.staff, day_name) })}
  </button>
}
