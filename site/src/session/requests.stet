// What pupils have asked of the timeline. Only the loop has that, so they wait for the next frame.
import shading { Vec2 }
import ../hand { Tool }
import ../rules/continent { Identity }
import ../rules/planet { Settings }
import ./display
import ./playback

// A way to go through time. A stop is known by its age in steps.
pub type Trip = to_stop(Int) | earlier | later | back_to_now | go_on | start_again

internal type Request = press(Tool, Vec2) | adjust(Settings) | rename(Identity, Text) | travel(Trip)

var waiting: List<Request> = []
pub live next_trip: Trip? = if @waiting.last() is :travel(trip) { trip } else { none }

pub fn adjust(adjusted: Settings) {
  display.show_settings(adjusted)
  add(:adjust(adjusted))
}

pub fn travel(trip: Trip) {
  playback.pause()
  add(:travel(trip))
}

internal fn add(take request: Request) { @waiting.push(request) }
internal fn take_all() -> List<Request> { replace(edit @waiting, []) }
