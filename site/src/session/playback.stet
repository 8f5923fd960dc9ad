// How fast time passes, in the present and in a replay.
import ../rules/planet { steps_per_second }
import ../timeline { Timeline }

// A slow computer runs the planet more slowly, rather than drawing it ever less often.
const most_steps_per_frame = 12.5

// Pupils can do any amount while the clock is stopped, so a replay spreads that over frames.
const most_deeds_per_frame = 16

pub var speed = 1
pub var is_paused = false

pub fn toggle_pause() { @is_paused = not @is_paused }
pub fn play_at(chosen: Int) { (@speed, @is_paused) = (chosen, false) }
internal fn pause() { @is_paused = true }

// Returns whether a replay has just reached now, where it pauses.
internal fn advance(edit timeline: Timeline, edit pace: Pace, seconds: F64) -> Bool {
  if @is_paused { return false }

  has_caught_up = pace.advance(edit timeline, seconds, @speed)
  if has_caught_up { pause() }
  has_caught_up
}

// Steps are all the same length, so part of one may be left over for the next frame.
internal type Pace { steps_due: F64 }

// At 60 frames a second each frame brings about one step, and at 120 about half of one. Starting a
// quarter ahead keeps the total clear of whole numbers, where a tiny error in a frame's time would
// give one frame no step and the next two.
internal fn Pace.new() -> Pace { Pace { steps_due: 0.25 } }

// Runs the present or replays the past, and returns whether a replay has just reached now.
fn Pace.advance(edit self, edit timeline: Timeline, seconds: F64, speed: Int) -> Bool {
  @steps_due = min(@steps_due + seconds * F64(speed * steps_per_second), most_steps_per_frame)
  if timeline.past is not none { return @replay(edit timeline) }

  while @steps_due >= 1.0 {
    timeline.make(:step) catch _ { panic("a step in the present is never refused") }
    @steps_due -= 1.0
  }

  false
}

fn Pace.replay(edit self, edit timeline: Timeline) -> Bool {
  var deeds = 0
  while timeline.next_move() is some(move) {
    if deeds >= most_deeds_per_frame or (move is :step and @steps_due < 1.0) { return false }

    timeline.replay_move()
    match move {
      :step => @steps_due -= 1.0
      // A drop is as much work as many steps.
      :press(..) => deeds += most_deeds_per_frame
      :hold(..) | :adjust(_) | :rename(..) => deeds += 1
    }
  }

  // It has reached now, and the steps that were left over aren't owed to the present.
  @steps_due -= @steps_due.floor()
  true
}
