// The page: it steps the planet, and draws it on each frame.
import browser
import gpu
import graphics
import ./picture/scene { Scene }
import ./rules/planet { Planet, Settings, steps_per_second }

// This planet has a collision and a rift in its first twenty seconds.
const first_seed = 4

var screen: HTMLCanvasElement? = none
var has_gpu: Bool? = none

// A browser may take its GPU away, as after a long sleep, and then have none for a while.
task find_gpu {
  loop {
    @has_gpu = await gpu.start()
    if @has_gpu == true {
      await gpu.lost()
      @has_gpu = none
    }

    await sleep(2s)
  }
}

task play {
  run while @has_gpu == true and @screen is some(canvas)

  var planet = Planet.new(first_seed), scene = Scene.new()
  var last_frame = await Window.next_frame(), steps_due = 0.25
  loop {
    now = await Window.next_frame()

    // A hidden tab gets no frames, so the gap is limited.
    steps_due += min((now - last_frame) / 1000.0, 0.1) * F64(steps_per_second)
    last_frame = now
    while steps_due >= 1.0 {
      _ = planet.step(Settings {})
      steps_due -= 1.0
    }

    graphics.resize_to_display(canvas)
    scene.draw(canvas, planet, Settings {})
  }
}

view Page() {
  <main>
    <canvas role="img" aria-label="A slice through a planet" on.mount={@screen = element}></canvas>
    if @has_gpu == false { <p>"This page needs WebGPU."</p> }
  </main>
}
