// What the scenes share. A scene starts at 17:00 on Monday, March 1 in Taiwan, and `at_dawn` moves
// it on to 06:00 on Tuesday, so that it has a whole day ahead.
import time { Date }
import server/scenarios { TestClient, anonymous, checkpoint, wait }
import ./account { mailed_code, signed_in }
import ./main { play }
import ./people { invited }
import ./rooms
import ./reset

pub const today: Date = Date { year: 2027, month: 3, day: 2 }
pub const tomorrow: Date = Date { year: 2027, month: 3, day: 3 }

pub fn at_dawn(scene: fn()) {
  play(() => {
    wait(13h)
    scene()
  })
}

pub fn hired(name: Str) -> TestClient { invited(name, :staff).0 }

// Returns the guest, who has accepted her invitation and signed in, and her id.
pub fn checked_in(
  staff: TestClient,
  name: Str,
  room: Str,
  has_routine: Bool = false,
) -> (TestClient, Text) {
  since = checkpoint()
  id = staff.send(Server.rooms.check_in(name, "{name}@example.com", room, has_routine))
  anonymous().send(Server.reset.set_password(mailed_code(name, since), "a-password"))
  (signed_in(name), id)
}
