// What fingers and the mouse do on the coast: a tap, a drag or a pinch.
import browser
import extra/gestures
import ./layout { pixels }
import ./session
import ./tools
import ./viewpoint

// The fingers that are on the coast.
var pointers = gestures.Pointers.new()

// This is true from when a second finger lands until all have left the coast. No tool acts then.
pub var is_pinching = false

// The whole page listens, since a pinch's other finger may land on a card. It skips a landing on
// the coast, which that has heard already, with positions of its own.
pub fn land_on_page(event: PointerEvent) {
  if browser.event_of(event.handle)?.target?.as<HTMLCanvasElement>() is none {
    land(event, is_on_coast: false)
  }
}

pub fn land(event: PointerEvent, is_on_coast: Bool = true) {
  // The mouse's other buttons are the browser's.
  if is_on_coast and event.button == 0 { @pointers.press(event) }
  is_first = browser.event_of(event.handle)?.as<browser.PointerEvent>()?.is_primary == true
  @is_pinching = @pointers.count() > 1 or (@pointers.count() == 1 and not is_first)
}

pub fn drag(event: PointerEvent) {
  motion = @pointers.move(event) else return

  // With a brush in hand, it takes two fingers to move the camera.
  if tools.in_hand is :brush(stroke) and not @is_pinching {
    from = viewpoint.camera.point_under(pixels(motion.x - motion.dx, motion.y - motion.dy))
    session.brush_fog(stroke, from, viewpoint.camera.point_under(pixels(motion.x, motion.y)))
  } else {
    viewpoint.move(motion)
  }
}

pub fn lift(event: PointerEvent) {
  is_tap = @pointers.lift(event) and not @is_pinching
  end_pinch_if_all_have_left()
  if is_tap {
    tools.use_at(viewpoint.camera.point_under(pixels(event.x, event.y)))
  }
}

pub fn cancel(event: PointerEvent) {
  @pointers.cancel(event)
  end_pinch_if_all_have_left()
}

fn end_pinch_if_all_have_left() {
  if @pointers.count() == 0 { @is_pinching = false }
}
