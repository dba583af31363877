// Fog, which lies where it's drawn and slowly thins.
import shading { Vec2, floor, mix, saturate, smoothstep, vec2 }

const cell_size: F32 = 20
const columns = 81
const rows = 51
const brush_radius: F32 = 95

// Anything over 1.0 is as thick as fog gets, so fresh fog lasts for a day before it starts to thin.
const fresh_density: F32 = 1.9
const thinning_per_second: F32 = 0.011

// In the thickest fog, a raven sees this share of the distance that it would in clear air, and
// never beyond `foggy_limit`.
const least_clarity: F32 = 0.2
const foggy_limit: F32 = 55

// Fog that's thicker than this keeps a pair from its patrol, and gives a youngster cover.
const thick: F32 = 0.5

// A line is sampled this often, so that no bank can lie between two samples.
const narrowest_bank: F32 = cell_size / 4

pub type Fog { pub readonly cells: List<F32> } where cells.size == columns * rows

pub fn Fog.new() -> Fog { Fog { cells: List.filled(columns * rows, F32(0)) } }

pub fn Fog.is_clear(self) -> Bool { @cells.all(density => density == 0) }

pub type Stroke = thicken | clear

pub fn Fog.brush(edit self, stroke: Stroke, from: Vec2, to: Vec2) {
  span = to - from
  for k in 0..@cells.size {
    at = vec2(F32(k % columns), F32(k / columns)) * cell_size
    along = saturate((at - from).dot(span) / max(span.length_squared(), 1))
    strength = smoothstep(brush_radius, brush_radius * 0.35, (at - from - span * along).length())
    @cells[k] = match stroke {
      :thicken => max(@cells[k], strength * fresh_density)
      :clear => min(@cells[k], (1 - strength) * fresh_density)
    }
  }
}

pub fn Fog.thin(edit self, seconds: F32) {
  for k in 0..@cells.size {
    @cells[k] = max(@cells[k] - thinning_per_second * seconds, 0)
  }
}

// This runs from 0.0 to 1.0. The shader calls it too, so the birds are blinded by the fog that's
// drawn.
pub fn thickness(cells: [F32], at: Vec2) -> F32 {
  grid = (at / cell_size).max(Vec2.zero()).min(vec2(F32(columns) - 1.001, F32(rows) - 1.001))
  corner = grid.x.to_int_clamped(0, columns - 2) + grid.y.to_int_clamped(0, rows - 2) * columns
  blend = grid - grid.map(floor)
  upper = mix(cells[corner], cells[corner + 1], blend.x)
  lower = mix(cells[corner + columns], cells[corner + columns + 1], blend.x)
  saturate(mix(upper, lower, blend.y))
}

pub fn Fog.is_thick_at(self, at: Vec2) -> Bool { thickness(@cells, at) > thick }

pub fn Fog.is_thick_between(self, from: Vec2, to: Vec2) -> Bool {
  @thickest_between(from, to) > thick
}

// Whether a thing that can be seen from `range` away in clear air can be seen through this fog.
pub fn Fog.lets_see(self, eye: Vec2, target: Vec2, range: F32) -> Bool {
  distance = (target - eye).length()
  distance < range
    and distance
      < mix(range, min(range * least_clarity, foggy_limit), @thickest_between(eye, target))
}

fn Fog.thickest_between(self, from: Vec2, to: Vec2) -> F32 {
  stride = (to - from).normalize_or_zero() * narrowest_bank
  var thickest = thickness(@cells, to)
  for k in 0..=((to - from).length() / narrowest_bank).floor().to_int_clamped() {
    thickest = max(thickest, thickness(@cells, from + stride * F32(k)))
  }

  thickest
}
