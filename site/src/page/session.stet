// The world that the page shows, and how fast it runs.
import shading { Vec2 }
import ../life/carcass { Species }
import ../life/fog { Stroke }
import ../life/world { World }
import ../rules/census { RavenId }
import ../rules/feast { Urge }

pub table Pace | rate: F32 {
  paused       | 0
  steady       | 1
  hurried      | 4
}

pub var pace = Pace.steady

// The world keeps nothing on the GPU, so it goes on if that's lost.
pub var world = World.at_opening()

pub fn toggle_pace(chosen: Pace) {
  @pace = if @pace == chosen { :steady } else { chosen }
}

pub fn advance(seconds: F32) { @world.advance(seconds * @pace.rate) }

// Returns false if the shore has no room.
pub fn strand(species: Species, x: F32) -> Bool { @world.strand(species, x) }

pub fn brush_fog(stroke: Stroke, from: Vec2, to: Vec2) { @world.brush_fog(stroke, from, to) }

pub fn sway(raven: RavenId, carcass: Int, pressed: Urge) { @world.sway(raven, carcass, pressed) }
