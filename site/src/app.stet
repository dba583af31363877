// The page: it moves the day on, and draws it on each frame.
import browser
import gpu
import graphics
import shading { Camera2d, Vec2, vec2 }
import ./life/coast
import ./life/day { Day }
import ./picture/scene

var screen: HTMLCanvasElement? = none
var has_gpu: Bool? = none

// A browser may take its GPU away, as after a long sleep, and then have none for a while.
task find_gpu {
  loop {
    @has_gpu = await gpu.start()
    if @has_gpu == true {
      await gpu.lost()
      @has_gpu = none
    }

    await sleep(2s)
  }
}

task play {
  run while @has_gpu == true and @screen is some(canvas)

  var day = Day { hour: 6 }
  var last_frame = await Window.next_frame()
  loop {
    now = await Window.next_frame()

    // A hidden tab gets no frames, so the gap is limited.
    day.advance(F32(min(now - last_frame, 250.0) / 1000.0))
    last_frame = now
    graphics.resize_to_display(canvas)
    view = Camera2d { top_left: Vec2.zero(), size: vec2(coast.width, coast.height) }
    scene.draw(canvas, view, day, F32(now / 1000.0))
  }
}

view Page() {
  <main>
    <canvas role="img" aria-label="A winter coast." on.mount={@screen = element}></canvas>
    if @has_gpu == false { <p>"This page needs WebGPU."</p> }
  </main>
}
