// What staff have at the top of every screen.
import icons { Icon }
import locale
import messages
import router
import ../../src/board

table Say                         | text: Literal? {
  board                           | `Board`
  my_round                        | `My round`
  rooms                           | `Rooms`
  people                          | `People`
  called_off(room: Text)          | `Don't knock at room {room}: a visit of yours was called off for quiet hours.`
  several(rooms: Text)            | `Don't knock at rooms {rooms}: your visits there were called off for quiet hours.`
  offers(count: Int, rooms: Text) | `There's more to take along to {count, plural, one {room} other {rooms}} {rooms}. See My round.`
}

Say is translated

pub view StaffLinks() {
  live workload = Server.board.my_round()
  live to_do = @workload?.stops.count(it => it.visit.state.status is :claimed) else 0

  <nav>
    <a href="/board" aria-current={current_if("board")}>
      <Icon name={icons.clipboard_list}/>{say(:board)}
    </a>
    <a href="/round" aria-current={current_if("round")}>
      <Icon name={icons.footprints}/>
      <span>
        {say(:my_round)}
        if @to_do > 0 { " " <span class="badge primary">"{@to_do}"</span> }
      </span>
    </a>
    <a href="/rooms" aria-current={current_if("rooms")}>
      <Icon name={icons.bed_double}/>{say(:rooms)}
    </a>
    <a href="/people" aria-current={current_if("people")}>
      <Icon name={icons.users}/>{say(:people)}
    </a>
  </nav>
}

fn current_if(section: Str) -> Text? {
  if router.segments().first() == section { "page" } else { none }
}

// Someone may already be on their way to the room, so this shows wherever they are in the app.
pub view CalledOffNotice() {
  live workload = Server.board.my_round()
  live called_off = @workload?.stops.filter(it => it.visit.state.status is :called_off) else []
  live rooms = Set.of(@called_off.map(it => it.room.number)).keys()

  <div role="alert">
    if not @rooms.is_empty() {
      <a class="called-off-notice" href="/round">
        <Icon name={icons.moon}/>
        {say(if @rooms is [room] { :called_off(room) } else { :several(locale.list(@rooms)) })}
      </a>
    }
  </div>
}

// An offer comes after its visit was claimed, so its holder has no other cause to look again.
pub view OffersNotice() {
  live workload = Server.board.my_round()
  live today = @workload?.stops.filter(it => it.visit.when.day == @workload?.now.day) else []
  live with_offers = @today.filter(it => not it.visit.offers.is_empty())
  live rooms = Set.of(@with_offers.map(it => it.room.number)).keys()

  <div role="status">
    if not @rooms.is_empty() {
      <a class="offers-notice" href="/round">
        <Icon name={icons.package_plus}/>
        {say(:offers(@rooms.size, locale.list(@rooms)))}
      </a>
    }
  </div>
}
