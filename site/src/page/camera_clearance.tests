// In any window within the page's limits, the camera keeps what matters out from behind the
// controls. ../clearance.tests checks that the page's own layouts are among these.
import shading { Vec2, mix, vec2 }
import ../life/carcass { Carcass, Species }
import ../life/coast
import ../life/world { World, write_books }
import ../picture/remains { Remains }
import ../rules/census { RavenId }
import ../viewing { middle_of, pixel_of }
import ./camera { Camera }
import ./shot { Shot }

type Across = Int where 0 <= it <= 2000
type Down = Int where 0 <= it <= 800
type Along = Int where 0 <= it <= 1600

// The window is this much larger than the smallest, which is upright or on its side. `foot` and
// `panel` say how much they cover, from the least to the most.
data Layout { is_upright: Bool, across: Across, down: Down, foot: u8, panel: u8 }

fn Layout.window(self) -> Vec2 {
  (if @is_upright { vec2(360, 600) } else { vec2(667, 375) }) + vec2(F32(@across), F32(@down))
}

fn Layout.cards_top(self) -> F32 { max(@window().y - mix(100, 270, F32(@foot) / 255), 250) }

fn Layout.panel_corner(self) -> Vec2 {
  gap: F32 = if @window().x < 667 { 64 } else { 0 }
  vec2(317, mix(150, @cards_top() - gap, F32(@panel) / 255))
}

// A camera that's run as the page runs it.
data Screen { layout: Layout, has_panel: Bool, camera: Camera }

fn Screen.new(layout: Layout, has_panel: Bool) -> Screen {
  var screen = Screen { layout, has_panel, camera: Camera.new() }
  screen.resize(layout)
  screen
}

fn Screen.resize(edit self, layout: Layout) {
  @layout = layout
  @camera.fit(layout.window(), layout.window().y - layout.cards_top())
}

fn Screen.show_whole_coast(edit self, seconds: F32) { @camera.glide_to_whole_coast(seconds) }

fn Screen.go_to(edit self, edit world: World, id: Int, seconds: F32) {
  was = Shot.of_carcass(world.habitat.shore.carcasses[id])
  world.advance(seconds)
  @camera.follow(Shot.of_carcass(world.habitat.shore.carcasses[id]), was.area, @corner(), seconds)
}

fn Screen.watch(edit self, edit world: World, bird: RavenId, seconds: F32, rate: F32) {
  was = Shot.of_raven(world.ravens[bird])
  world.advance(seconds * rate)
  @camera.follow(Shot.of_raven(world.ravens[bird]), was.area, @corner(), seconds)
}

fn Screen.corner(self) -> Vec2? {
  if @has_panel { @layout.panel_corner() } else { none }
}

fn Screen.shows(self, at: Vec2, reach: Vec2) -> Bool {
  (from, to) = (pixel_of(@camera, at - reach), pixel_of(@camera, at + reach))
  is_behind_panel = @corner() is some(corner) and from.x < corner.x and from.y < corner.y
  is_in_window = from.x >= 0 and from.y >= 0 and to.x <= @layout.window().x
  is_in_window and to.y <= @layout.cards_top() and not is_behind_panel
}

// This takes in the ring that's drawn round it.
fn reach_of(carcass: Carcass) -> Vec2 { vec2(0.58, 0.13) * carcass.species.length + 10 }

fn Screen.has_a_whale_behind_the_cards(self, x: Along) -> Bool {
  whale = Carcass.new(1, :whale, :orange, F32(x))
  pixel_of(@camera, whale.at + reach_of(whale)).y > @layout.cards_top()
}

test "no carcass is behind the cards at the opening, as the window changes, or after Whole coast" (
  first: Layout,
  second: Layout,
  x: Along,
) {
  var screen = Screen.new(first, false)
  expect not screen.has_a_whale_behind_the_cards(x)
  screen.resize(second)
  expect not screen.has_a_whale_behind_the_cards(x)

  screen.camera.move(vec2(200, 100), vec2(0, 300), 3)
  for _ in 0..120 { screen.show_whole_coast(1.0 / 60.0) }
  expect not screen.has_a_whale_behind_the_cards(x)
}

test "a carcass that's been gone to shows on every frame, from the sea to its crowd" (
  layout: Layout,
  has_panel: Bool,
  species: Species,
  x: Along,
) {
  set_time_limit(5m)
  var screen = Screen.new(layout, has_panel), world = World.new(1)
  world.strand(species, F32(x))
  for frame in 0..400 {
    if frame == 40 {
      write_books(edit world, 1, (edit feast) => {
        for raven in 0..60 { feast.see(raven) }
      })
    }

    screen.go_to(edit world, 1, 0.1)
    carcass = world.habitat.shore.carcasses[1]
    if frame < 20 { continue }
    expect screen.shows(Remains.of(carcass).at, reach_of(carcass))

    // One that's flying to another place in the crowd may swing wide for a moment.
    for raven in world.ravens {
      if raven.errand != :attending(1) or raven.body.is_flying { continue }
      expect screen.shows(middle_of(raven), vec2(13, 13))
    }
  }
}

test "a watched bird's ring shows on every frame of a day, even when that's hurried" (
  layout: Layout,
  bird: RavenId,
) {
  set_time_limit(5m)
  watch_for_a_day(layout, bird)
}

test "a bird that starts behind its panel comes out, though it's flying the other way" {
  watch_for_a_day(Layout { is_upright: false, across: 0, down: 0, foot: 0, panel: 30 }, 180)
}

// The camera has two seconds to get there.
fn watch_for_a_day(layout: Layout, bird: RavenId) {
  var screen = Screen.new(layout, true), world = World.at_opening()
  for frame in 0..800 {
    screen.watch(edit world, bird, 0.025, 4)
    if frame >= 80 {
      expect screen.shows(world.ravens[bird].body.in_picture() - vec2(0, 4), vec2(20, 20))
    }
  }
}
