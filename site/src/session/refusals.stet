// The words for each move that can't be made.
import ../rules/planet { Refusal }
import ../timeline { InThePast, Timeline }
import ../world { Move }

internal const past_message =
  "This is the past. Press “Go on from here” to change it, or “Back to now”."

// Makes a move, or else returns the words for why it can't be made.
internal fn attempt(edit timeline: Timeline, move: Move) -> Text? {
  timeline.make(move) catch failure {
    return match failure {
      Refusal(refusal) => explain(refusal)
      InThePast(_) => past_message
    }
  }

  none
}

table explain(refusal: Refusal) -> Str {
  :empty_tray   => "The tray is empty, and crust can't be made. Lift a continent first."
  :no_room      => "No sea is wide enough just now."
  :no_continent => "There's only sea there."
  :gone         => "That continent has just torn, collided or been lifted, so it can't be renamed."
  :no_name      => "A name needs at least one character that isn't a space."
  :long_name    => "That's too long. A name can have up to 20 characters."
  :taken_name   => "Another continent has that name. Each needs one of its own."
}
