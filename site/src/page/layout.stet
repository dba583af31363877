// Measurements of the page, in pixels from the window's top left corner.
import browser
import shading { Vec2, vec2 }

// The box that has the watched bird's panel, and the one that has the cards and the tools.
var panel: HTMLElement? = none
var foot: HTMLElement? = none

pub fn set_panel(element: HTMLElement) { @panel = element }

pub fn set_foot(element: HTMLElement) { @foot = element }

pub fn size_of(canvas: HTMLCanvasElement) -> Vec2 {
  vec2(F32(max(canvas.client_width, 1)), F32(max(canvas.client_height, 1)))
}

pub fn top_of_foot() -> F32? { F32((try @foot).get_bounding_client_rect().top) }

// This is its bottom right corner.
pub fn panel_corner() -> Vec2? {
  box = (try @panel).get_bounding_client_rect()
  pixels(box.right, box.bottom)
}

pub fn pixels(x: F64, y: F64) -> Vec2 { vec2(F32(x), F32(y)) }
