// The page's state, and the loop that runs the planet and draws it. The planet is a local of that
// loop, since it changes too much and too often to be a var.
import browser
import gpu
import graphics
import shading { Camera2d, Vec2 }
import extra/gestures { Motion }
import extra/zoomable/zoom as zooming { Extent, Zoom }
import widgets/toasts
import ./hand { Aim, Tool }
import ./picture/labels { Label }
import ./picture/lens
import ./picture/scene { Scene }
import ./report { Report }
import ./rules/planet { Planet, Refusal, Settings, steps_per_second }

// This planet has a collision and a rift in its first minute.
pub const first_seed = 4

// Figures that changed on every frame would be too quick to read.
const report_milliseconds = 190.0

// A slow computer runs the planet more slowly, rather than drawing it ever less often.
const most_steps_per_frame = 12.5

pub const closest_zoom = 8.0

pub var has_gpu: Bool? = none
pub var tool = Tool.heat
pub var settings = Settings {}
pub var speed = 1
pub var is_paused = false
pub var zoom = Zoom.new()
pub var latest: Report? = none
pub var captions: List<Label> = []

var seed = first_seed
var gpu_losses = 0
var screen: HTMLCanvasElement? = none

// Points run from (0, 0) to (1, 1) across the canvas. Presses wait here for the next frame.
pub var pointer: Vec2? = none
var is_held = false
var presses: List<(Tool, Vec2)> = []

pub fn show_on(canvas: HTMLCanvasElement) { @screen = canvas }
pub fn choose(chosen: Tool) { @tool = chosen }
pub fn adjust(adjusted: Settings) { @settings = adjusted }
pub fn toggle_pause() { @is_paused = not @is_paused }
pub fn play_at(times: Int) { (@speed, @is_paused) = (times, false) }
pub fn start_over() { @seed += 1 }
pub fn point_at(at: Vec2?) { @pointer = at }
pub fn release() { @is_held = false }

pub fn press(at: Vec2) {
  // Without a GPU there's no picture to aim at, and there may be no next frame for a long while.
  if @has_gpu != true { return }

  (@pointer, @is_held) = (at, true)
  @presses.push((@tool, at))
}

pub fn pan(motion: Motion, width: F64, height: F64) {
  @zoom.follow(motion, Extent.new(width, width), Extent.new(height, height), closest_zoom)
}

pub fn zoom_by(scale: F64) { pan(Motion { x: 0.5, y: 0.5, scale }, 1.0, 1.0) }

pub fn slide(step: Vec2) {
  pan(Motion { x: 0.5, y: 0.5, dx: F64(-step.x), dy: F64(-step.y) }, 1.0, 1.0)
}

// A browser may take its GPU away, as after a long sleep, and then have none for a while.
task find_gpu {
  loop {
    @has_gpu = await gpu.start()
    if @has_gpu == true {
      await gpu.lost()
      @has_gpu = none
      @gpu_losses += 1
    }

    await sleep(2s)
  }
}

task play {
  run while @screen is some(canvas)
  restart on @seed

  var planet = Planet.new(@seed)
  loop {
    _ = await Window.next_frame()
    if @has_gpu == true { await play_until_gpu_is_lost(edit planet, canvas) }
  }
}

fn play_until_gpu_is_lost(edit planet: Planet, canvas: HTMLCanvasElement) {
  losses = @gpu_losses
  var scene = Scene.new(), steps_due = 0.25, next_report = 0.0
  var last_frame = await Window.next_frame()
  loop {
    now = await Window.next_frame()
    if @gpu_losses != losses { return }

    // A hidden tab gets no frames, so the gap is limited.
    seconds = min((now - last_frame) / 1000.0, 0.1)
    last_frame = now
    graphics.resize_to_display(canvas)
    aspect = F32(max(canvas.width, 1)) / F32(max(canvas.height, 1))
    camera = lens.camera(aspect, F32(planet.million_years()), @zoom)
    use_tool(edit planet, camera, seconds)
    if not @is_paused { advance(edit planet, edit steps_due, seconds) }

    scene.draw(canvas, camera, planet, @settings, aim(planet, camera))
    @captions = labels.place_all(planet, camera, camera.size.y / F32(max(canvas.client_height, 1)))
    if now >= next_report {
      @latest = Report.new(planet, @settings)
      next_report = now + report_milliseconds
    }
  }
}

// Steps are all the same length, so part of one may be left over for the next frame.
fn advance(edit planet: Planet, edit steps_due: F64, seconds: F64) {
  steps_due = min(steps_due + seconds * F64(@speed * steps_per_second), most_steps_per_frame)
  while steps_due >= 1.0 {
    _ = planet.step(@settings)
    steps_due -= 1.0
  }
}

fn aim(planet: Planet, camera: Camera2d) -> Aim {
  hand.aim(planet, @tool, lens.place_at(camera, @pointer else return :nothing))
}

fn use_tool(edit planet: Planet, camera: Camera2d, seconds: F64) {
  for (used, at) in replace(edit @presses, []) {
    hand.press(edit planet, used, lens.place_at(camera, at)) catch refusal {
      toasts.show(explain(refusal))
    }
  }

  if @is_held and @pointer is some(at) {
    hand.hold(edit planet, @tool, lens.place_at(camera, at), seconds)
  }
}

table explain(refusal: Refusal) -> Str {
  :empty_tray   => "The tray is empty, and crust can't be made. Lift a continent first."
  :no_room      => "No sea is wide enough just now."
  :no_continent => "There's only sea there."
}
