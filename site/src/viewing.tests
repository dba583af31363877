// Helpers with which the page's tests open the coast and look at its picture.
import shading { Vec2, vec2 }
import test_tabs { BoundingBox, BrowserTab, TestColor, css, open_blank_tab, wait }
import ./life/carcass { Carcass }
import ./life/coast
import ./life/raven { Raven }
import ./page/camera { Camera }
import ./page/shot { Shot }
import ./picture/birds { Bird }

// By default the window has a pixel for each of the world's units. The GPU is simulated and slow,
// so nothing is drawn until a test looks.
pub fn open_coast(width: Int = 1600, height: Int = 1000, has_touch: Bool = false) -> BrowserTab {
  tab = open_blank_tab()
  if has_touch { tab.add_touch_screen() }
  tab.add_gpu()
  tab.resize(width, height)
  tab.set_frame_rate(4)
  tab.set_gpu_drawing(false)
  tab.visit("/")
  wait(250ms)
  tab
}

// Even an empty frame takes a while in a large window.
pub fn let_pass(tab: BrowserTab, time: Duration, width: Int = 1600, height: Int = 1000) {
  tab.resize(160, 100)
  wait(time - 250ms)
  tab.resize(width, height)
  wait(250ms)
}

pub fn look(tab: BrowserTab) {
  tab.set_gpu_drawing(true)
  wait(250ms)
  tab.set_gpu_drawing(false)
}

pub fn color_at(tab: BrowserTab, at: Vec2) -> TestColor {
  tab.color_at(css("canvas"), F64(at.x), F64(at.y))
}

pub fn brightness(color: TestColor) -> Int { (color.r + color.g + color.b) / 3 }

// The page's camera, as it opens in a window like this tab's.
pub fn opening_camera(tab: BrowserTab) -> Camera {
  (canvas, foot) = (tab.bounding_box(css("canvas")), tab.bounding_box(css(".foot")))
  var camera = Camera.new()
  camera.fit(vec2(F32(canvas.width), F32(canvas.height)), F32(canvas.height - foot.y))
  camera
}

// The page's camera, once it has settled on the whole coast, a carcass or a bird.
pub fn camera_on_coast(tab: BrowserTab) -> Camera {
  var camera = opening_camera(tab)
  camera.glide_to_whole_coast(1)
  camera
}

pub fn camera_on_carcass(tab: BrowserTab, carcass: Carcass) -> Camera {
  camera_on(tab, Shot.of_carcass(carcass))
}

pub fn camera_on_bird(tab: BrowserTab, raven: Raven) -> Camera {
  camera_on(tab, Shot.of_raven(raven))
}

fn camera_on(tab: BrowserTab, shot: Shot) -> Camera {
  var camera = opening_camera(tab)
  camera.follow(shot, shot.area, panel_corner(tab), 1)
  camera
}

fn panel_corner(tab: BrowserTab) -> Vec2? {
  if tab.count(css(".watched")) == 0 { return none }
  panel = tab.bounding_box(css(".panel"))
  vec2(F32(panel.x + panel.width), F32(panel.y + panel.height))
}

pub fn pixel_of(camera: Camera, at: Vec2) -> Vec2 {
  (at - camera.view().top_left) / camera.view().size * camera.window_size()
}

// The box in the window that has all that's within `reach` of a place in the world.
pub fn box_round(camera: Camera, at: Vec2, reach: Vec2) -> BoundingBox {
  (from, to) = (pixel_of(camera, at - reach).to_f64(), pixel_of(camera, at + reach).to_f64())
  BoundingBox { x: from.x, y: from.y, width: to.x - from.x, height: to.y - from.y }
}

pub fn is_within(inner: BoundingBox, outer: BoundingBox) -> Bool {
  outer.x <= inner.x
    and inner.x + inner.width <= outer.x + outer.width
    and outer.y <= inner.y
    and inner.y + inner.height <= outer.y + outer.height
}

// Each thing is in the picture, above the cards and the tools, and clear of the notes and of a
// watched bird's panel.
pub fn expect_clear(tab: BrowserTab, things: [BoundingBox]) {
  room = BoundingBox { ..tab.bounding_box(css("canvas")), height: tab.bounding_box(css(".foot")).y }
  covers = tab.bounding_boxes(css(".notes, .panel:has(.watched)"))
  for thing in things {
    expect is_within(thing, room) and not covers.any(cover => cover.overlaps(thing))
  }
}

pub fn is_black_at(tab: BrowserTab, raven: Raven) -> Bool {
  breast = coast.scale_at(raven.body.at.y) * (if raven.body.is_flying { 4.4 } else { 5.2 })
  brightness(color_at(tab, raven.body.in_picture() - vec2(0, breast))) < 60
}

// Whether a pixel has the first carcass's tint, which nothing in the landscape does.
pub fn is_orange(color: TestColor) -> Bool { color.r > 220 and color.r > color.b + 90 }

pub fn is_red(color: TestColor) -> Bool { color.r > color.g + 40 and color.r > color.b + 40 }

pub fn middle_of(raven: Raven) -> Vec2 { Bird.of(raven).quad().center }

pub fn bead_of(raven: Raven) -> Vec2 {
  raven.body.in_picture() - vec2(0, coast.scale_at(raven.body.at.y) * 15.5)
}

// Whether there's pure white just over the bird, which no snow is, with black to either side of it.
pub fn is_crowned(tab: BrowserTab, camera: Camera, raven: Raven) -> Bool {
  has_crown_of(tab, camera, raven, max(camera.window_size().x / camera.view().size.x * 4, 5.5))
}

// `size` is half of the crown's width, in pixels.
pub fn has_crown_of(tab: BrowserTab, camera: Camera, raven: Raven, size: F32) -> Bool {
  middle = pixel_of(camera, bead_of(raven)) - vec2(0, size * 0.6)
  brightness(color_at(tab, middle)) > 252
    and [F32(-1), F32(1)].all(
      side => List
        .filled_by(12, k => brightness(color_at(tab, middle + vec2(side * size * F32(k) / 8, 0))))
        .any(shade => shade < 150)
    )
}

pub fn tap(tab: BrowserTab, at: Vec2) {
  tab.point_at(css("canvas"), F64(at.x), F64(at.y))
  tab.pointer_down()
  tab.pointer_up()
}

// How many of ten points in a row are as dark as bare rock.
pub fn count_dark(tab: BrowserTab, start: Vec2) -> Int {
  List
    .filled_by(10, k => color_at(tab, start + vec2(F32(k) * 4, 0)))
    .count(color => brightness(color) < 130)
}
