// Which tool is chosen, where it's aimed, and whether it's held down.
import shading { Camera2d, Vec2 }
import ../hand { Aim, Tool }
import ../picture/lens
import ../timeline { Timeline }
import ../world { Move }
import ./gpu_status
import ./requests

pub var chosen = Tool.heat

// Points run from (0, 0) to (1, 1) across the canvas.
pub var pointer: Vec2? = none
var is_held = false

pub fn choose(tool: Tool) { @chosen = tool }
pub fn point_at(at: Vec2?) { @pointer = at }
pub fn release() { @is_held = false }

pub fn press(at: Vec2) {
  // Without a GPU there's no picture to aim at, and there may be no next frame for a long while.
  if gpu_status.has_gpu != true { return }

  (@pointer, @is_held) = (at, true)
  if @chosen != :look { requests.add(:press(@chosen, at)) }
}

// The move that the torch makes in a frame, if it's lit.
internal fn torching(camera: Camera2d, seconds: F64) -> Move? {
  if not @is_held or @chosen != :heat { return none }
  :hold(:heat, lens.place_at(camera, try @pointer), seconds)
}

internal fn aim(timeline: Timeline, camera: Camera2d) -> Aim {
  if timeline.past is not none { return :nothing }
  hand.aim(timeline.present.planet, @chosen, lens.place_at(camera, @pointer else return :nothing))
}
