// The page: it moves the world on, and draws it on each frame.
import browser
import gpu
import graphics
import extra/gestures
import widgets/toasts
import widgets/tooltips
import ./life/errands
import ./life/senses
import ./life/world { World }
import ./page/cards { Cards }
import ./page/commands
import ./page/fingers
import ./page/help { Help }
import ./page/layout
import ./page/notes { Notes }
import ./page/reader { Reader }
import ./page/reports
import ./page/session
import ./page/toolbar { Toolbar }
import ./page/viewpoint
import ./page/watched { Watched }
import ./picture/scene
import ./rules/feast { Feast }

// Whatever the viewer does, a carcass's books are only written by these, which have their own
// claims.
claim never uses Feast.see except [senses.look_around]
claim never uses Feast.follow except [senses.look_around]
claim never uses Feast.try_to_feed except [errands.step]
claim never uses Feast.dig_up except [errands.step]
claim never uses Feast.sway except [World.sway]

var screen: HTMLCanvasElement? = none
var has_gpu: Bool? = none

// A browser may take its GPU away, as after a long sleep, and then have none for a while.
task find_gpu {
  loop {
    @has_gpu = await gpu.start()
    if @has_gpu == true {
      await gpu.lost()
      @has_gpu = none
    }

    await sleep(2s)
  }
}

task play {
  run while @has_gpu == true and @screen is some(canvas)

  var last_frame = await Window.next_frame()
  loop {
    now = await Window.next_frame()

    // A hidden tab gets no frames, so the gap is limited.
    show_frame(canvas, F32(min(now - last_frame, 250.0) / 1000.0))
    last_frame = now
  }
}

fn show_frame(canvas: HTMLCanvasElement, seconds: F32) {
  viewpoint.fit_to(canvas)
  earlier = viewpoint.shot_of_subject()
  session.advance(seconds)
  viewpoint.follow_subject(earlier, seconds)
  reports.refresh_if_due(seconds)

  graphics.resize_to_display(canvas, most_pixels: 3_000_000)
  camera = viewpoint.camera
  scene.draw(canvas, camera.view(), session.world, watched.bird, camera.crosshair)
}

view Page() {
  <main
    class="dark"
    on.keydown={commands.press(event)}
    on.pointerdown={fingers.land_on_page(event)}
  >
    <div class="coast">
      <canvas
        role="img"
        aria-label="A winter coast, where young ravens stream from their roost to carcasses on the beach."
        on.mount={@screen = element}
        on.pointerdown={fingers.land(event)}
        on.pointermove={fingers.drag(event)}
        on.pointerup={fingers.lift(event)}
        on.pointercancel={fingers.cancel(event)}
        on.wheel.prevent={viewpoint.move(gestures.wheel(event, always_zooms: true))}
      ></canvas>
      if @has_gpu == false {
        <p class="no-gpu">"This page needs WebGPU."</p>
      } else {
        <hgroup class="masthead">
          <h1>"Ravens at the Stranding"</h1>
          <p role="timer">{reports.now.label()}</p>
        </hgroup>
        <div class="panel" on.mount={layout.set_panel(element)}><Notes/><Watched/></div>
        <div class="foot" on.mount={layout.set_foot(element)}><Cards/><Toolbar/></div>
      }
    </div>
    <Reader/>
    <Help/>
    <toasts.ToastList/>
    <tooltips.Tooltips/>
  </main>
}
