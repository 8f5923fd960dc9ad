// The page's state, and the loop that runs the planet and draws it. The timeline is a local of that
// loop, since it changes too much and too often to be a var.
import browser
import gpu
import graphics
import shading { Camera2d, Vec2 }
import extra/gestures { Motion }
import extra/zoomable/zoom as zooming { Extent, Zoom }
import widgets/toasts
import ./hand { Aim, Tool }
import ./overview { Overview }
import ./picture/labels { Label }
import ./picture/lens
import ./picture/scene { Scene }
import ./report { Report }
import ./rules/continent { Identity }
import ./rules/planet { Planet, Refusal, Settings, steps_per_second }
import ./timeline { InThePast, Timeline }
import ./world { Move }

// This planet has a collision and a rift in its first minute.
pub const first_seed = 4

// Figures that changed on every frame would be too quick to read.
const report_milliseconds = 190.0

// A slow computer runs the planet more slowly, rather than drawing it ever less often.
const most_steps_per_frame = 12.5

// Pupils can do any amount while the clock is stopped, so a replay spreads that over frames.
const most_deeds_per_frame = 16

pub const closest_zoom = 8.0

// A way to go through time. A stop is known by its age in steps.
pub type Trip = to_stop(Int) | earlier | later | back_to_now | go_on | start_again

type Request = press(Tool, Vec2) | adjust(Settings) | rename(Identity, Text) | travel(Trip)

// The continent that the name box is open for, and why the last name that was tried can't be given.
pub data Renaming { continent: Identity, refusal: Text? = none }

const past_message = "This is the past. Press “Go on from here” to change it, or “Back to now”."

pub var has_gpu: Bool? = none
pub var tool = Tool.heat
pub var settings = Settings {}
pub var speed = 1
pub var is_paused = false
pub var zoom = Zoom.new()
pub var latest: Report? = none
pub var times = Overview {}
pub var captions: List<Label> = []
pub var renaming: Renaming? = none

var seed = first_seed
var gpu_losses = 0
var screen: HTMLCanvasElement? = none

// Points run from (0, 0) to (1, 1) across the canvas.
pub var pointer: Vec2? = none
var is_held = false

// These wait for the next frame.
var requests: List<Request> = []
pub live next_trip: Trip? = if @requests.last() is :travel(trip) { trip } else { none }

pub fn show_on(canvas: HTMLCanvasElement) { @screen = canvas }
pub fn choose(chosen: Tool) { @tool = chosen }
pub fn toggle_pause() { @is_paused = not @is_paused }
pub fn play_at(times: Int) { (@speed, @is_paused) = (times, false) }
pub fn point_at(at: Vec2?) { @pointer = at }
pub fn release() { @is_held = false }

pub fn start_over() {
  @seed += 1
  (@requests, @times) = ([], Overview {})
}

pub fn adjust(adjusted: Settings) {
  @settings = adjusted
  @requests.push(:adjust(adjusted))
}

pub fn travel(trip: Trip) {
  @is_paused = true
  @requests.push(:travel(trip))
}

pub fn start_renaming(continent: Identity) {
  @is_paused = true
  if @times.is_past { return toasts.show(past_message) }

  @renaming = Renaming { continent }
}

pub fn rename(typed: Str) {
  if @renaming is some(open) { @requests.push(:rename(open.continent, typed)) }
}

pub fn stop_renaming() { @renaming = none }

pub fn press(at: Vec2) {
  // Without a GPU there's no picture to aim at, and there may be no next frame for a long while.
  if @has_gpu != true { return }

  (@pointer, @is_held) = (at, true)
  if @tool != :look { @requests.push(:press(@tool, at)) }
}

pub fn pan(motion: Motion, width: F64, height: F64) {
  @zoom.follow(motion, Extent.new(width, width), Extent.new(height, height), closest_zoom)
}

pub fn zoom_by(scale: F64) { pan(Motion { x: 0.5, y: 0.5, scale }, 1.0, 1.0) }

pub fn slide(step: Vec2) {
  pan(Motion { x: 0.5, y: 0.5, dx: F64(-step.x), dy: F64(-step.y) }, 1.0, 1.0)
}

// A browser may take its GPU away, as after a long sleep, and then have none for a while.
task find_gpu {
  loop {
    @has_gpu = await gpu.start()
    if @has_gpu == true {
      await gpu.lost()
      @has_gpu = none
      @gpu_losses += 1
    }

    await sleep(2s)
  }
}

task play {
  run while @screen is some(canvas)
  restart on @seed

  var timeline = Timeline.new(Planet.new(@seed), @settings)
  loop {
    _ = await Window.next_frame()
    if @has_gpu == true {
      await play_until_gpu_is_lost(edit timeline, canvas)
    } else if meet_requests(edit timeline, canvas) {
      show_figures(timeline)
    }
  }
}

fn play_until_gpu_is_lost(edit timeline: Timeline, canvas: HTMLCanvasElement) {
  losses = @gpu_losses
  var player = Player { canvas, scene: Scene.new(), pace: Pace.new() }
  var last_frame = await Window.next_frame()
  loop {
    now = await Window.next_frame()
    if @gpu_losses != losses { return }

    // A hidden tab gets no frames, so the gap is limited.
    player.play_frame(edit timeline, now, min((now - last_frame) / 1000.0, 0.1))
    last_frame = now
  }
}

// What's kept from one frame to the next, for as long as the GPU lasts.
type Player { canvas: HTMLCanvasElement, scene: Scene, pace: Pace, next_report: F64 = 0.0 }

// `now` is in milliseconds, and `seconds` have passed since the frame before.
fn Player.play_frame(edit self, edit timeline: Timeline, now: F64, seconds: F64) {
  graphics.resize_to_display(@canvas)
  has_jumped = meet_requests(edit timeline, @canvas)
  if has_jumped { @scene.jump_to(timeline.showing().planet) }

  camera = camera_for(timeline, @canvas)
  hold_torch(edit timeline, camera, seconds)
  has_caught_up = advance(edit timeline, edit @pace, seconds)
  @draw(timeline, camera)
  if has_jumped or has_caught_up or now >= @next_report {
    show_figures(timeline)
    @next_report = now + report_milliseconds
  }
}

fn Player.draw(edit self, timeline: Timeline, camera: Camera2d) {
  shown = timeline.showing()
  headlines = timeline.chronicle.headlines
  @scene.draw(@canvas, camera, shown.planet, shown.settings, headlines, aim(timeline, camera))
  pixel_size = camera.size.y / F32(max(@canvas.client_height, 1))
  show_labels(labels.place_all(shown.planet, camera, pixel_size))
}

fn show_labels(placed: List<Label>) { @captions = placed }

fn camera_for(timeline: Timeline, canvas: HTMLCanvasElement) -> Camera2d {
  aspect = F32(max(canvas.width, 1)) / F32(max(canvas.height, 1))
  lens.camera(aspect, F32(timeline.showing().planet.million_years()), @zoom)
}

fn show_figures(timeline: Timeline) {
  shown = timeline.showing()
  @latest = Report.new(shown.planet, shown.settings)
  @settings = shown.settings
  @times = Overview.new(timeline)
}

// Returns whether any of them was a trip through time.
fn meet_requests(edit timeline: Timeline, canvas: HTMLCanvasElement) -> Bool {
  waiting = replace(edit @requests, [])
  for request in waiting {
    match request {
      :press(tool, at) =>
        make(edit timeline, :press(tool, lens.place_at(camera_for(timeline, canvas), at)))
      :adjust(settings) => make(edit timeline, :adjust(settings))
      :rename(continent, typed) => give_name(edit timeline, continent, typed)
      :travel(:to_stop(steps)) => timeline.look_at(steps)
      :travel(:earlier) => timeline.look_earlier()
      :travel(:later) => timeline.look_later()
      :travel(:back_to_now) => timeline.back_to_now()
      :travel(:go_on) => timeline.go_on()
      :travel(:start_again) => timeline.start_again()
    }
  }

  waiting.any(request => request is :travel(_))
}

// Makes a move, or else returns the words for why it can't be made.
fn attempt(edit timeline: Timeline, move: Move) -> Text? {
  timeline.make(move) catch failure {
    return match failure {
      Refusal(refusal) => explain(refusal)
      InThePast(_) => past_message
    }
  }

  none
}

fn make(edit timeline: Timeline, move: Move) {
  reason = attempt(edit timeline, move) else return

  // A torch that stayed lit would warm the present as soon as that was showing.
  if timeline.past is not none { release() }
  toasts.show(reason)
}

fn give_name(edit timeline: Timeline, continent: Identity, typed: Str) {
  if attempt(edit timeline, :rename(continent, typed)) is some(reason) {
    // The box may have been closed since.
    if edit @renaming is some(open) { open.refusal = reason }
  } else {
    stop_renaming()
    show_figures(timeline)
  }
}

fn hold_torch(edit timeline: Timeline, camera: Camera2d, seconds: F64) {
  if @is_held and @tool == :heat and @pointer is some(at) {
    make(edit timeline, :hold(@tool, lens.place_at(camera, at), seconds))
  }
}

// Returns whether a replay has just reached now, where it pauses.
fn advance(edit timeline: Timeline, edit pace: Pace, seconds: F64) -> Bool {
  if @is_paused { return false }

  has_caught_up = pace.advance(edit timeline, seconds, @speed)
  if has_caught_up { @is_paused = true }
  has_caught_up
}

// Steps are all the same length, so part of one may be left over for the next frame.
type Pace { steps_due: F64 }

// At 60 frames a second each frame brings about one step, and at 120 about half of one. Starting a
// quarter ahead keeps the total clear of whole numbers, where a tiny error in a frame's time would
// give one frame no step and the next two.
fn Pace.new() -> Pace { Pace { steps_due: 0.25 } }

// Runs the present or replays the past, and returns whether a replay has just reached now.
fn Pace.advance(edit self, edit timeline: Timeline, seconds: F64, speed: Int) -> Bool {
  @steps_due = min(@steps_due + seconds * F64(speed * steps_per_second), most_steps_per_frame)
  if timeline.past is not none { return @replay(edit timeline) }

  while @steps_due >= 1.0 {
    timeline.make(:step) catch _ { panic("a step in the present is never refused") }
    @steps_due -= 1.0
  }

  false
}

fn Pace.replay(edit self, edit timeline: Timeline) -> Bool {
  var deeds = 0
  while timeline.next_move() is some(move) {
    if deeds >= most_deeds_per_frame or (move is :step and @steps_due < 1.0) { return false }

    timeline.replay_move()
    match move {
      :step => @steps_due -= 1.0
      // A drop is as much work as many steps.
      :press(..) => deeds += most_deeds_per_frame
      :hold(..) | :adjust(_) | :rename(..) => deeds += 1
    }
  }

  // It has reached now, and the steps that were left over aren't owed to the present.
  @steps_due -= @steps_due.floor()
  true
}

fn aim(timeline: Timeline, camera: Camera2d) -> Aim {
  if timeline.past is not none { return :nothing }
  hand.aim(timeline.present.planet, @tool, lens.place_at(camera, @pointer else return :nothing))
}

table explain(refusal: Refusal) -> Str {
  :empty_tray   => "The tray is empty, and crust can't be made. Lift a continent first."
  :no_room      => "No sea is wide enough just now."
  :no_continent => "There's only sea there."
  :gone         => "That continent has just torn, collided or been lifted, so it can't be renamed."
  :no_name      => "A name needs at least one character that isn't a space."
  :long_name    => "That's too long. A name can have up to 20 characters."
  :taken_name   => "Another continent has that name. Each needs one of its own."
}
