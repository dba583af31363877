// The page: it moves the world on, and draws it on each frame.
import browser
import gpu
import graphics
import shading { Camera2d, Vec2, vec2 }
import ./life/coast
import ./life/world { World }
import ./picture/scene

var world = World.new(1)
var screen: HTMLCanvasElement? = none
var has_gpu: Bool? = none

// A browser may take its GPU away, as after a long sleep, and then have none for a while.
task find_gpu {
  loop {
    @has_gpu = await gpu.start()
    if @has_gpu == true {
      await gpu.lost()
      @has_gpu = none
    }

    await sleep(2s)
  }
}

task play {
  run while @has_gpu == true and @screen is some(canvas)

  var last_frame = await Window.next_frame()
  loop {
    now = await Window.next_frame()

    // A hidden tab gets no frames, so the gap is limited.
    @world.advance(F32(min(now - last_frame, 250.0) / 1000.0))
    last_frame = now
    graphics.resize_to_display(canvas)
    view = Camera2d { top_left: Vec2.zero(), size: vec2(coast.width, coast.height) }
    scene.draw(canvas, view, @world)
  }
}

view Page() {
  <main>
    <canvas role="img" aria-label="A winter coast." on.mount={@screen = element}></canvas>
    if @has_gpu == false { <p>"This page needs WebGPU."</p> }
  </main>
}
