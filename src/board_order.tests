// The order of the rooms on the board, and which of them a round takes in.
import test_tabs { css, role }
import server/scenarios { TestClient }
import ../share/room_order { Symbol, plainly_precedes, spelled }
import ./board
import ./center { at_dawn, enter, hired, planned, stretch_of }
import ./rooms { RoomNumber }
import ./screens { open_planner, plan_summary, planned_rows }

with scenarios

// Each room has only lunch. Returns Mei, who is on the staff.
fn lunch_in(numbers: [RoomNumber]) -> TestClient {
  mei = hired("Mei")
  for i, number in numbers {
    id = mei.send(Server.rooms.check_in("Guest", "guest-{i}@example.com", number, false))
    enter(mei, id, :lunch, "11:30", "12:30")
  }

  mei
}

const twelve: List<RoomNumber> = [
  "301", "301A", "302", "303", "502", "901", "1001", "A-1", "A-2", "A-10", "A-12", "B-1",
]

test "the board, the Rooms list and a round all go by the value of a room's digits" with test_tabs {
  set_time_limit(120s)
  at_dawn(() => {
    mei = lunch_in(twelve.reversed())
    desk = mei.open_tab("/rooms")
    expect desk.texts(css(".row-link")) == twelve
    desk.click(role(:button, "Room"))
    expect desk.texts(css(".row-link")) == twelve
    expect mei.open_tab("/board").texts(css(".visit h3 a")) == twelve.map(it => "Room {it}")
    tab = open_planner(mei)
    expect tab.texts(css(".round-choices option")) == twelve + twelve

    tab.type("Last room", "303")
    expect planned_rows(tab)
      == ["11:30 Room 301", "11:35 Room 301A", "11:40 Room 302", "11:45 Room 303"]
    for (field, number) in [("Last room", "A-12"), ("First room", "A-1")] {
      tab.type(field, number)
    }

    expect planned_rows(tab)
      == ["11:30 Room A-1", "11:35 Room A-2", "11:40 Room A-10", "11:45 Room A-12"]
    for (field, number) in [("First room", "302"), ("Last room", "301A")] {
      tab.type(field, number)
    }

    expect plan_summary(tab) == "The last room can't be before the first."
  })
}

type Spelling = List<Symbol> where 1 <= it.size <= 4
type Spellings = List<Spelling> where 3 <= it.size <= 6

fn room_number(written: Str) -> RoomNumber { RoomNumber.of(written) else panic("it's well formed") }

// A caller may also write the two ends as they could be typed at a check-in.
test "a round takes in just the rooms from its first to its last, in the board's order" (
  drawn: Spellings,
  is_typed: Bool,
) {
  set_time_limit(5m)
  numbers = Set.of(drawn.map(it => room_number(spelled(it)))).keys()
  var sorted = copy numbers
  sorted.sort_with((one, other) => plainly_precedes(one, other))
  ends = sorted.map(it => if is_typed { room_number(" {it.lower_ascii()}") } else { copy it })
  at_dawn(() => {
    mei = lunch_in(numbers)
    expect mei.send(Server.board.show(none)).rooms.map(it => it.room.number) == sorted
    for i, first in ends {
      for j, last in ends {
        stretch = stretch_of(first, last)
        if j < i {
          expect planned(mei, stretch) fails e
            and e.message == "The last room can't be before the first."
        } else {
          expect planned(mei, stretch).visits.map(it => it.room.number) == sorted[i..j + 1]
        }
      }
    }
  })
}
