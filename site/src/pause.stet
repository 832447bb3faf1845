// A change to a guest's quiet time puts other buttons under her finger, and a second tap mustn't
// press those. So her buttons pause from her tap until a while after the screen has changed.

// What one of her buttons does.
pub type Purpose = start_rest | end_rest | remove_hours | add_hours

const pause_time = 2s

// A rest may follow the button that it `began_with`. If that was a ×, `cross` is where it was.
data Pause { began_with: Purpose, cross: Place?, unanswered: Int = 0 }

var pause: Pause? = none

task end_pause {
  run while @pause?.unanswered == 0

  await sleep(pause_time)
  @pause = none
}

// Draws a button that starts a pause, and that does nothing if it's held up by one.
pub view PausingButton(purpose: Purpose, children: view(), on.press, ...button) {
  fn press(tap: PointerEvent) {
    if has_slid_under_her_finger(tap) { return }
    cross = if purpose is :remove_hours { some(place_of(tap)) } else { none }
    if @pause is none { @pause = Pause { began_with: purpose, cross } }
    count_unanswered(1)
    on_exit(() => count_unanswered(-1))
    await on.press()
  }

  <button disabled={is_greyed_out(purpose)} on.click={await press(event)} ...>children()</button>
}

fn count_unanswered(change: Int) {
  if edit @pause is some(pause) { pause.unanswered += change }
}

pub fn is_greyed_out(purpose: Purpose) -> Bool {
  @pause is some(pause) and has_to_wait(pause.began_with, purpose)
}

// A rest needn't wait, unless she has just ended one.
table has_to_wait(began_with: Purpose, purpose: Purpose) -> Bool {
  :end_rest | _           => true
  _         | :start_rest => false
  _         | _           => true
}

// Removing quiet hours can shorten the page, and slide a rest's button to where the × was.
fn has_slid_under_her_finger(tap: PointerEvent) -> Bool {
  @pause?.cross is some(cross) and cross.overlaps(place_of(tap))
}

// Where a button is in the window.
data Place { left: F64, top: F64, right: F64, bottom: F64 }

fn place_of(press: PointerEvent) -> Place {
  (left, top) = (press.client_x - press.x, press.client_y - press.y)
  Place { left, top, right: left + press.width, bottom: top + press.height }
}

fn Place.overlaps(self, other: Place) -> Bool {
  @left < other.right and other.left < @right and @top < other.bottom and other.top < @bottom
}
