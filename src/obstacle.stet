// Why a visit can't be claimed, and how that's said of one visit or of a room in a round.
import calls { CallError }
import ../share/clock { Slot }

pub type Obstacle =
  | too_far_ahead
  | checked_out
  | no_errands
  | quiet(at: Slot)
  | passed
  | taken
  | errands_changed
  | outside_window
  | busy(at: Slot, due_at: Text)

pub fn Obstacle.refusal(self) -> CallError {
  match self {
    :too_far_ahead => calls.invalid("That day isn't on the board yet.")
    :checked_out => calls.not_found("That guest has checked out.")
    :no_errands => calls.invalid("A visit needs an errand.")
    :quiet(at) => calls.invalid(
      `The guest's quiet hours now cover {time}, so nobody can knock then.`
    ).with_value("time", clock.text(at))
    :passed => calls.invalid("That time has passed.")
    :taken => calls.invalid("Someone has just claimed that visit.")
    :errands_changed => calls.invalid("That visit's errands have changed. Please look at it again.")
    :outside_window => calls.invalid("That time is outside the window of one of the errands.")
    :busy(at, due_at) => calls.invalid(`You're already due at room {room} at {time}.`)
      .with_value("room", due_at)
      .with_value("time", clock.text(at))
  }
}

pub fn Obstacle.refusal_of_round(self, room: Str) -> CallError {
  refusal = match self {
    :too_far_ahead => calls.invalid(
      `Nothing was claimed. The visit to room {room} is on a day that isn't on the board yet.`
    )
    :checked_out =>
      calls.not_found(`Nothing was claimed. The guest in room {room} has checked out.`)
    :quiet(at) => calls.invalid(
      `Nothing was claimed. The quiet hours of room {room} now cover {time}.`
    ).with_value("time", clock.text(at))
    :passed => calls.invalid(`Nothing was claimed. The time for room {room} has passed.`)
    :taken =>
      calls.invalid(`Nothing was claimed. Someone has just claimed the visit to room {room}.`)
    :no_errands | :errands_changed =>
      calls.invalid(`Nothing was claimed. The errands for room {room} have changed.`)
    :outside_window => calls.invalid(
      `Nothing was claimed. The time for room {room} is outside the window of one of its errands.`
    )
    :busy(at, due_at) => calls.invalid(
      `Nothing was claimed. You can't go to room {room} at {time}, since you're already due at room {other}.`
    )
      .with_value("time", clock.text(at))
      .with_value("other", due_at)
  }

  refusal.with_value("room", room)
}
