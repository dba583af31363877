// The tool that the viewer has in hand, and what it does.
import shading { Vec2 }
import widgets/toasts
import ../life/carcass { Species }
import ../life/fog { Stroke }
import ../picture/birds
import ./fingers
import ./session
import ./viewpoint
import ./watched

pub type Tool = strand(Species) | brush(Stroke) | watch

pub var in_hand = Tool.strand(:seal)

pub fn choose(tool: Tool) { @in_hand = tool }

pub fn use_at(at: Vec2) {
  match @in_hand {
    :strand(species) => if not session.strand(species, at.x) {
      toasts.show("The shore is full. Let the ravens clear it first.")
    }
    :brush(stroke) => session.brush_fog(stroke, at, at)
    :watch => if birds.nearest(session.world.ravens, at) is some(raven) { watched.watch(raven) }
  }
}

pub fn use_by_key() {
  if not fingers.is_pinching { use_at(viewpoint.camera.aim()) }
}
