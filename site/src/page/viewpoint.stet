// The page's camera, and what it's keeping in view.
import browser
import shading { Vec2 }
import extra/gestures { Motion }
import ../rules/census { RavenId }
import ./camera { Camera }
import ./layout { pixels }
import ./session
import ./shot { Shot }
import ./watched

type Subject = whole_coast | carcass(Int) | raven(RavenId)

pub var camera = Camera.new()

// There's none once the viewer has moved the view.
var subject: Subject? = none

pub fn show_whole_coast() { @subject = :whole_coast }

// Going to look at the same carcass again goes back to the whole coast.
pub fn look_at_carcass(id: Int) {
  @subject = if @subject == :carcass(id) { :whole_coast } else { :carcass(id) }
}

pub fn look_at_raven(raven: RavenId) { @subject = :raven(raven) }

pub fn move(motion: Motion) {
  @subject = none
  @camera.move(pixels(motion.x, motion.y), pixels(motion.dx, motion.dy), F32(motion.scale))
}

// A key moves the crosshair half as far as it would a picture, so that dabs of fog join up.
pub fn steer(event: KeyEvent) {
  window = @camera.window_size()

  // No control here has a use for these keys, so they work wherever the focus is.
  key = KeyEvent { ..event, target_is_self: true }
  motion = gestures.key(key, F64(window.x), F64(window.y)) else return
  event.prevent_default()
  @subject = none
  @camera.steer(pixels(motion.dx, motion.dy) / 2, F32(motion.scale))
}

pub fn fit_to(canvas: HTMLCanvasElement) {
  size = layout.size_of(canvas)
  @camera.fit(size, size.y - (layout.top_of_foot() else size.y))
}

pub fn shot_of_subject() -> Shot? {
  match try @subject {
    :whole_coast => none
    :carcass(id) => Shot.of_carcass(try session.world.habitat.shore.carcasses.get(id))
    :raven(id) => Shot.of_raven(session.world.ravens[id])
  }
}

// `earlier` is the subject's shot from before the world moved on.
pub fn follow_subject(earlier: Shot?, seconds: F32) {
  if earlier is some(was) and shot_of_subject() is some(latest) {
    corner = if watched.bird is none { none } else { layout.panel_corner() }
    @camera.follow(latest, was.area, corner, seconds)
  } else {
    if @subject == :whole_coast { @camera.glide_to_whole_coast(seconds) }
    @camera.ease_aside(Vec2.zero(), seconds)
  }
}
