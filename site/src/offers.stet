// The errands that are offered to claimed visits. Nobody brings one unless it's taken along.
import icons { Icon }
import messages
import ../../share/clock
import ../../share/window { Window }
import ../../src/agenda { ClaimedVisit, DueErrand }
import ../../src/board { Board }
import ../../src/rooms { Room }
import ../../src/visits
import ./errand_buttons { ErrandButtons }
import ./visit_parts { ErrandLabel }
import ./words

table Say                                  | text: Literal? {
  heading(count: Int)                      | `{count, plural, one {# errand is} other {# errands are}} waiting to be taken along`
  waiting_for(staff: Text, time: Text)     | `Waiting for {staff} at {time}`
  take_along                               | `Take along`
  take_along_named(item: Text, room: Text) | `Take {item} along to room {room}`
}

Say is translated

data Offer { room: Room, quiet: List<Window>, visit: ClaimedVisit, errand: DueErrand }

// The soonest to run out goes first.
fn offers_in(board: Board) -> List<Offer> {
  var offers = List<Offer>()
  for it in board.rooms {
    for visit in it.agenda.visits {
      for errand in visit.offers {
        offers.push(Offer { room: it.room, quiet: it.agenda.quiet, visit, errand })
      }
    }
  }

  offers.sorted_by(offer => offer.visit.when)
}

pub view Offers(board: Board) {
  live offers = offers_in(board)

  if not @offers.is_empty() {
    <div class="offers">
      <h2><Icon name={icons.package_plus}/>{say(:heading(@offers.size))}</h2>
      <ul>
        for offer in @offers key "{offer.errand.id} {offer.errand.day}" {
          Offer { room, quiet, visit, errand } = offer
          <li>
            <a href="/rooms/{room.guest_id}">{words.room_name(room.number)}</a>
            <ErrandLabel errand={errand}/>
            <span class="reason">
              {say(:waiting_for(visit.staff, clock.text(visit.when.slot)))}
            </span>
            <TakeAlongButton room={room} visit={visit} errand={errand}/>
            <ErrandButtons room={room} quiet={quiet} errand={errand} today={board.now.day}/>
          </li>
        }
      </ul>
    </div>
  }
}

pub view TakeAlongButton(room: Room, visit: ClaimedVisit, errand: DueErrand) {
  if visit.is_mine {
    <button
      class="small end"
      aria-label={say(:take_along_named(words.item_name(errand.item), room.number))}
      on.click={await Server.visits.take_along(room.guest_id, visit.state.id, errand.id)}
    >
      <Icon name={icons.plus}/>
      {say(:take_along)}
    </button>
  }
}
