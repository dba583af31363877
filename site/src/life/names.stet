// Every raven has a name, so that the viewer can follow its story.
import ../rules/census { RavenId, is_resident, raven_count, resident_count }

const residents: List<Text> = [
  "Hugin", "Munin", "Grip", "Mabel", "Bran", "Branwen", "Kutkh", "Miti",
]

const beginnings: List<Text> = [
  "Ash", "Soot", "Ink", "Coal", "Sleet", "Frost", "Flint", "Rime", "Tar", "Slate",
  "Gale", "Dusk", "Crag", "Jet", "Sloe", "Peat", "Smoke", "Thorn", "Salt", "Storm",
]

const endings: List<Text> = [
  "wing", "beak", "foot", "quill", "cap", "claw", "shank", "ruff", "bill",
]

// The lists' lengths have no common factor, so every pairing comes up once.
pub fn name_of(raven: RavenId) -> Text {
  if is_resident(raven) { return residents[raven] }
  beginnings[raven % beginnings.size] + endings[raven % endings.size]
}

expect Set.of(List.filled_by(raven_count, id => name_of(id))).size == raven_count

const by_name: Map<Text, Int> =
  Map.of(List.filled_by(raven_count, id => id), id => (name_of(id), id))

pub type Piece = words(Text) | name(RavenId)

// Cuts a sentence at the birds' names. None of those is an ordinary word of a note or a portrait.
pub fn pick_out(sentence: Str) -> List<Piece> {
  var pieces = List<Piece>(), words = ""
  for k, word in sentence.split(' ').list() {
    if k > 0 { words.add(" ") }
    bare = word.strip_suffix(",") else word.strip_suffix(".") else word
    if by_name.get(bare) is some(raven) {
      if not words.is_empty() { pieces.push(:words(words)) }
      pieces.push(:name(raven))
      words = word[bare.size..]
    } else {
      words.add(word)
    }
  }

  if not words.is_empty() { pieces.push(:words(words)) }
  pieces
}

expect pick_out("Followed Branwen, not Bran.")
  == [:words("Followed "), :name(5), :words(", not "), :name(4), :words(".")]

expect pick_out("The seal is picked clean.") == [:words("The seal is picked clean.")]

test "every bird's name is picked out" {
  raven = each(0..raven_count)
  expect pick_out("{name_of(raven)} is driven off.") == [:name(raven), :words(" is driven off.")]
}
