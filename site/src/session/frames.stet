// The loop that runs the planet and draws it. The timeline is a local of that loop, since it
// changes too much and too often to be a var.
//
// Each of the other files in this folder has one part of the page's state. What's `pub` in them is
// for the views, and what's `internal` is only for the loop and for each other.
import browser
import graphics
import shading { Camera2d }
import widgets/toasts
import ../picture/labels
import ../picture/lens
import ../picture/scene { Scene }
import ../rules/birth { first_seed }
import ../rules/planet { Planet }
import ../timeline { Timeline }
import ../world { Move }
import ./display
import ./gpu_status
import ./playback { Pace }
import ./refusals
import ./renaming
import ./requests
import ./tools
import ./viewport

// Figures that changed on every frame would be too quick to read.
const report_milliseconds = 190.0

var seed = first_seed
var screen: HTMLCanvasElement? = none

pub fn show_on(canvas: HTMLCanvasElement) { @screen = canvas }

pub fn new_planet() {
  @seed += 1
  _ = requests.take_all()
  display.forget_timeline()
}

task play {
  run while @screen is some(canvas)
  restart on @seed

  var timeline = Timeline.new(Planet.new(@seed), display.settings)
  loop {
    _ = await Window.next_frame()
    if gpu_status.has_gpu == true {
      await play_until_gpu_is_lost(edit timeline, canvas)
    } else if meet_requests(edit timeline, canvas) {
      display.show_figures(timeline)
    }
  }
}

fn play_until_gpu_is_lost(edit timeline: Timeline, canvas: HTMLCanvasElement) {
  losses = gpu_status.losses
  var player = Player { canvas, scene: Scene.new(), pace: Pace.new() }
  var last_frame = await Window.next_frame()
  loop {
    now = await Window.next_frame()
    if gpu_status.losses != losses { return }

    // A hidden tab gets no frames, so the gap is limited.
    player.play_frame(edit timeline, now, min((now - last_frame) / 1000.0, 0.1))
    last_frame = now
  }
}

// What's kept from one frame to the next, for as long as the GPU lasts.
type Player { canvas: HTMLCanvasElement, scene: Scene, pace: Pace, next_report: F64 = 0.0 }

// `now` is in milliseconds, and `seconds` have passed since the frame before.
fn Player.play_frame(edit self, edit timeline: Timeline, now: F64, seconds: F64) {
  graphics.resize_to_display(@canvas)
  has_jumped = meet_requests(edit timeline, @canvas)
  if has_jumped { @scene.jump_to(timeline.showing().planet) }

  camera = viewport.camera_for(timeline, @canvas)
  if tools.torching(camera, seconds) is some(move) { make(edit timeline, move) }
  has_caught_up = playback.advance(edit timeline, edit @pace, seconds)
  @draw(timeline, camera)
  if has_jumped or has_caught_up or now >= @next_report {
    display.show_figures(timeline)
    @next_report = now + report_milliseconds
  }
}

fn Player.draw(edit self, timeline: Timeline, camera: Camera2d) {
  shown = timeline.showing()
  headlines = timeline.chronicle.headlines
  @scene.draw(@canvas, camera, shown.planet, shown.settings, headlines, tools.aim(timeline, camera))
  pixel_size = camera.size.y / F32(max(@canvas.client_height, 1))
  display.show_captions(labels.place_all(shown.planet, camera, pixel_size))
}

// Returns whether any of them was a trip through time.
fn meet_requests(edit timeline: Timeline, canvas: HTMLCanvasElement) -> Bool {
  waiting = requests.take_all()
  for request in waiting {
    match request {
      :press(tool, at) =>
        make(edit timeline, :press(tool, lens.place_at(viewport.camera_for(timeline, canvas), at)))
      :adjust(settings) => make(edit timeline, :adjust(settings))
      :rename(continent, typed) => renaming.give_name(edit timeline, continent, typed)
      :travel(:to_stop(steps)) => timeline.look_at(steps)
      :travel(:earlier) => timeline.look_earlier()
      :travel(:later) => timeline.look_later()
      :travel(:back_to_now) => timeline.back_to_now()
      :travel(:go_on) => timeline.go_on()
      :travel(:start_again) => timeline.start_again()
    }
  }

  waiting.any(request => request is :travel(_))
}

// A move that's refused raises a message.
fn make(edit timeline: Timeline, move: Move) {
  reason = refusals.attempt(edit timeline, move) else return

  // A torch that stayed lit would warm the present as soon as that was showing.
  if timeline.past is not none { tools.release() }
  toasts.show(reason)
}
