// The page: it moves the world on, and draws it on each frame.
import browser
import gpu
import extra/gestures
import widgets/toasts
import widgets/tooltips
import ./life/errands
import ./life/senses
import ./life/world { World }
import ./page/cards { Cards }
import ./page/commands
import ./page/help { Help }
import ./page/notes { Notes }
import ./page/reader { Reader }
import ./page/session
import ./page/toolbar { Toolbar }
import ./page/watched { Watched }
import ./rules/feast { Feast }

// Whatever the viewer does, a carcass's books are only written by these, which have their own
// claims.
claim never uses Feast.see except [senses.look_around]
claim never uses Feast.follow except [senses.look_around]
claim never uses Feast.try_to_feed except [errands.step]
claim never uses Feast.dig_up except [errands.step]
claim never uses Feast.sway except [World.sway]

var screen: HTMLCanvasElement? = none
var panel: HTMLElement? = none
var foot: HTMLElement? = none
var has_gpu: Bool? = none

// A browser may take its GPU away, as after a long sleep, and then have none for a while.
task find_gpu {
  loop {
    @has_gpu = await gpu.start()
    if @has_gpu == true {
      await gpu.lost()
      @has_gpu = none
    }

    await sleep(2s)
  }
}

task play {
  run while @has_gpu == true and @screen is some(canvas)

  var last_frame = await Window.next_frame()
  loop {
    now = await Window.next_frame()
    session.measure(canvas, @foot)

    // A hidden tab gets no frames, so the gap is limited.
    session.advance(F32(min(now - last_frame, 250.0) / 1000.0), @panel)
    last_frame = now
    session.draw(canvas)
  }
}

view Page() {
  <main
    class="dark"
    on.keydown={commands.press(event)}
    on.pointerdown={session.count_fingers(event)}
  >
    <div class="coast">
      <canvas
        role="img"
        aria-label="A winter coast, where young ravens stream from their roost to carcasses on the beach."
        on.mount={@screen = element}
        on.pointerdown={session.press(event)}
        on.pointermove={session.drag(event)}
        on.pointerup={session.lift(event)}
        on.pointercancel={session.cancel(event)}
        on.wheel.prevent={session.move_camera(gestures.wheel(event, always_zooms: true))}
      ></canvas>
      if @has_gpu == false {
        <p class="no-gpu">"This page needs WebGPU."</p>
      } else {
        <hgroup class="masthead">
          <h1>"Ravens at the Stranding"</h1>
          <p role="timer">{session.now.label()}</p>
        </hgroup>
        <div class="panel" on.mount={@panel = element}><Notes/><Watched/></div>
        <div class="foot" on.mount={@foot = element}><Cards/><Toolbar/></div>
      }
    </div>
    <Reader/>
    <Help/>
    <toasts.ToastList/>
    <tooltips.Tooltips/>
  </main>
}
