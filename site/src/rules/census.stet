// Who lives on the coast. Each raven has a number, and the resident pairs come first.

pub const pair_count = 4
pub const resident_count = pair_count * 2
pub const youngster_count = 180
pub const raven_count = resident_count + youngster_count

pub type RavenId = Int where 0 <= it < raven_count

pub fn is_resident(raven: RavenId) -> Bool { raven < resident_count }
