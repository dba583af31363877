// Every raven has a name, so that the viewer can follow its story.
import ../rules/census { RavenId, is_resident, raven_count, resident_count }

const residents: List<Text> = [
  "Hugin", "Munin", "Grip", "Mabel", "Bran", "Branwen", "Kutkh", "Miti",
]

const beginnings: List<Text> = [
  "Ash", "Soot", "Ink", "Coal", "Sleet", "Frost", "Flint", "Rime", "Tar", "Slate",
  "Gale", "Dusk", "Crag", "Jet", "Sloe", "Peat", "Smoke", "Thorn", "Salt", "Storm",
]

const endings: List<Text> = [
  "wing", "beak", "foot", "quill", "cap", "claw", "shank", "ruff", "bill",
]

// The lists' lengths have no common factor, so every pairing comes up once.
pub fn name_of(raven: RavenId) -> Text {
  if is_resident(raven) { return residents[raven] }
  beginnings[raven % beginnings.size] + endings[raven % endings.size]
}

expect Set.of(List.filled_by(raven_count, id => name_of(id))).size == raven_count
