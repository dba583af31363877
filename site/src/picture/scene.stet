// Draws the whole picture, from far to near.
import browser
import gpu
import graphics as g
import shading { Camera2d, Quad, Vec2, black, transparent, vec2 }
import ../life/coast { horizon }
import ../life/fog { Fog }
import ../life/roost
import ../life/world { World }
import ../rules/census { RavenId }
import ./birds { Bird }
import ./land
import ./light { Light }
import ./marks { Mark }
import ./remains { Remains }
import ./sea
import ./signs
import ./sky
import ./trees { upright }
import ./weather

pub fn draw(
  canvas: HTMLCanvasElement,
  view: Camera2d,
  world: World,
  watched: RavenId?,
  crosshair: Vec2?,
) {
  frame = g.Frame.new(canvas)
  light = Light.new(world.habitat.day, F32(world.time), view.size.y / F32(frame.height))
  window_width = F32(max(canvas.client_width, 1))
  frame.render_to_screen(black, (edit pass) => {
    pass.camera = view
    draw_scenery(edit pass, light)
    draw_marks(edit pass, marks.caches(world, light), light)
    draw_trees(edit pass, light)
    draw_marks(edit pass, signs.under_the_birds(world), light)
    draw_carcasses(edit pass, world, light)
    draw_birds(edit pass, world, light)
    draw_fog(edit pass, world.habitat.fog, light)
    draw_marks(edit pass, weather.snowflakes(view, light), light)
    draw_marks(edit pass, signs.over_the_birds(world, watched, view, window_width), light)
    if crosshair is some(at) { draw_marks(edit pass, signs.crosshair(at, view), light) }
  })
}

// Each part is drawn only where it can be, so that no pixel pays for all of them.
fn draw_scenery(edit pass: g.RenderPass, light: Light) {
  (top, bottom) = (pass.camera.top_left.y, pass.camera.top_left.y + pass.camera.size.y)
  pass.draw_quads(
    band(_ => min(top, 0), _ => horizon + 12),
    :alpha,
    strip => strip,
    (pixel, _) => sky.color_at(pixel.position_2d(), light).opaque(),
  )
  pass.draw_quads(
    band(_ => horizon, coast.cliff_foot),
    :alpha,
    strip => strip,
    (pixel, _) => land.snowfield(pixel.position_2d(), light),
  )
  pass.draw_quads(
    band(coast.cliff_foot, coast.waterline),
    :alpha,
    strip => strip,
    (pixel, _) => land.beach(pixel.position_2d(), light),
  )
  pass.draw_quads(
    band(coast.cliff_top, coast.cliff_foot),
    :alpha,
    strip => strip,
    (pixel, _) => land.cliff(pixel.position_2d(), light),
  )
  pass.draw_quads(
    band(coast.waterline, _ => max(bottom, coast.height)),
    :alpha,
    strip => strip,
    (pixel, _) => sea.color_at(pixel.position_2d(), light),
  )
  pass.draw_quads(
    gpu.Buffer.of(sea.floes(light.time)),
    :alpha,
    floe => floe.quad(),
    (pixel, floe) => floe.color_at(pixel.position_2d(), light),
  )
}

fn draw_marks(edit pass: g.RenderPass, all: [Mark], light: Light) {
  pass.draw_quads(
    gpu.Buffer.of(all),
    :alpha,
    mark => mark.quad(light),
    (pixel, mark) => mark.color_at(pixel.position_2d(), light),
  )
}

fn draw_trees(edit pass: g.RenderPass, light: Light) {
  (spruces, limbs) = (gpu.Buffer.of(trees.spruces), gpu.Buffer.of(roost.limbs))
  pass.draw_quads(
    spruces,
    :alpha,
    spruce => spruce.quad(light.shadow),
    (pixel, spruce) => spruce.shadow_at(pixel.uv, light),
  )
  pass.draw_quads(
    limbs,
    :alpha,
    limb => trees.limb_quad(limb, light.shadow),
    (pixel, limb) => trees.limb_shadow(limb, pixel.position_2d(), light),
  )
  pass.draw_quads(
    spruces,
    :alpha,
    spruce => spruce.quad(upright),
    (pixel, spruce) => spruce.color_at(pixel.uv, light),
  )
  pass.draw_quads(
    limbs,
    :alpha,
    limb => trees.limb_quad(limb, upright),
    (pixel, limb) => trees.limb_color(limb, pixel.position_2d(), light),
  )
}

fn draw_carcasses(edit pass: g.RenderPass, world: World, light: Light) {
  carcasses = world.habitat.shore.carcasses.map((_, carcass) => Remains.of(carcass))
  pass.draw_quads(
    gpu.Buffer.of(carcasses),
    :premultiplied,
    remains => remains.quad(),
    (pixel, remains) => remains.color_at(pixel.position_2d(), light),
  )
}

// The residents are drawn last, so that no crowd hides them.
fn draw_birds(edit pass: g.RenderPass, world: World, light: Light) {
  flock = gpu.Buffer.of(
    world.ravens.map(Bird.of)
      .sorted_by(bird => (bird.is_resident, bird.body.is_flying, bird.body.at.y))
  )
  pass.draw_quads(
    flock,
    :multiply,
    bird => bird.shadow_quad(light),
    (pixel, bird) => bird.shadow_at(pixel.position_2d(), light).opaque(),
  )
  pass.draw_quads(
    flock,
    :alpha,
    bird => bird.quad(),
    (pixel, bird) => bird.color_at(pixel.position_2d(), light),
  )
}

fn draw_fog(edit pass: g.RenderPass, fog: Fog, light: Light) {
  if fog.is_clear() { return }
  cells = gpu.Buffer.of(fog.cells)
  pass.fill_with_alpha(
    :alpha,
    pixel => weather.fog_at(cells.items(), pixel.position_2d(), light) else transparent,
  )
}

const strip_count = 74
const strip_width: F32 = (coast.width + coast.margin * 2) / F32(strip_count)
const strip_margin: F32 = 26

// Upright strips that cover the world from one curve down to another, with some to spare.
fn band(top: fn(F32) -> F32, bottom: fn(F32) -> F32) -> gpu.Buffer<Quad> {
  gpu.Buffer.of(List.filled_by(strip_count, k => {
    x = (F32(k) + 0.5) * strip_width - coast.margin
    size = vec2(strip_width, bottom(x) - top(x) + strip_margin * 2)
    Quad.rectangle(vec2(x, (top(x) + bottom(x)) / 2), size, 0)
  }))
}
