// The four stretches of shore, each of which belongs to a resident pair.
import ../rules/census { pair_count }
import ../rules/feast { Quorum }
import ./coast

// Some pairs are fiercer than others, and it takes a larger crowd to overwhelm them.
pub table Territory | label: Str    | quorum: Quorum {
  west_stack        | "West Stack"  | 9
  high_cliff        | "High Cliff"  | 12
  river_mouth       | "River Mouth" | 6
  east_head         | "East Head"   | 9
}

const stretch: F32 = coast.width / F32(pair_count)

pub fn Territory.at(x: F32) -> Territory {
  Territory.all[(x / stretch).to_int_clamped(0, pair_count - 1)]
}
