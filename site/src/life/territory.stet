// The four stretches of shore, each of which belongs to a resident pair.
import shading { vec2 }
import ../rules/census { RavenId, pair_count, resident_count }
import ../rules/feast { Quorum }
import ./coast
import ./roost { Perch }

// Some pairs are fiercer than others, and it takes a larger crowd to overwhelm them.
pub table Territory | label: Str    | quorum: Quorum {
  west_stack        | "West Stack"  | 9
  high_cliff        | "High Cliff"  | 12
  river_mouth       | "River Mouth" | 6
  east_head         | "East Head"   | 9
}

const stretch: F32 = coast.width / F32(pair_count)

pub fn Territory.at(x: F32) -> Territory {
  Territory.all[(x / stretch).to_int_clamped(0, pair_count - 1)]
}

pub fn Territory.of(resident: RavenId) -> Territory {
  require resident < resident_count

  Territory.all[resident / 2]
}

pub fn Territory.pair(self) -> [RavenId; 2] { [Int(self) * 2, Int(self) * 2 + 1] }

pub fn Territory.middle(self) -> F32 { (F32(Int(self)) + 0.5) * stretch }

// A pair sleeps on the edge of its cliff.
pub fn Territory.nest(self) -> Perch {
  x = @middle() + [F32(-90), 110, -20, 100][Int(self)]
  Perch { at: vec2(x, coast.cliff_top(x) - 5) }
}
