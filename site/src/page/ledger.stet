// The figures that the page shows for each carcass.
import ../life/carcass { Carcass, Tint }
import ../life/shore { Shore }
import ../rules/census { resident_count, youngster_count }

// `saw` and `followed` count the youngsters that know of it, by how they came to.
pub data Entry {
  key id: Int,
  title: Text,
  tint: Tint?,
  status: Text,
  whole: Size,
  remaining: Size,
  hidden: Size,
  eaten: Size,
  saw: Size,
  followed: Size,
}

const most_entries = 6

// The entries run from left to right, as their carcasses do. Bare bones are listed while they can
// still be seen, if there's room.
pub fn entries(shore: Shore) -> List<Entry> {
  var listed = shore.carcasses.values().filter(carcass => carcass.burial < 1)
  listed.sort_by(carcass => (not carcass.has_meat(), carcass.burial))
  listed.truncate(most_entries)
  listed.sorted_by(carcass => carcass.at.x).map(Entry.of)
}

fn Entry.of(carcass: Carcass) -> Entry {
  claim result.eaten + result.hidden + result.remaining == result.whole
  claim result.whole == carcass.feast.food.whole
  claim result.remaining == carcass.feast.food.remaining
  claim result.eaten == carcass.feast.food.eaten

  food = carcass.feast.food
  sources = carcass.feast.knowledge.sources[resident_count..]
  Entry {
    id: carcass.id,
    title: carcass.species.label,
    tint: if carcass.has_meat() { carcass.tint } else { none },
    status: status_of(carcass),
    whole: food.whole,
    remaining: food.remaining,
    hidden: food.caches.size,
    eaten: food.eaten,
    saw: sources.count(source => source is :saw),
    followed: sources.count(source => source is :followed(_, _)),
  }
}

fn status_of(carcass: Carcass) -> Text {
  receptions = carcass.feast.receptions[resident_count..]
  recruiters = carcass.feast.count_recruiters()
  if not carcass.is_ashore() { return "Washing in" }
  if not carcass.has_meat() { return "Picked clean" }
  if carcass.is_overrun() { return "Overrun by {carcass.intruders.size}" }
  if carcass.is_common_knowledge() { return "Common knowledge" }
  if recruiters > 0 { return "{recruiters} recruiting" }
  if receptions.has(:fed_in_crowd) { return "Word is spreading" }
  if receptions.has(:fed_quietly) {
    return if carcass.feast.is_word_out() { "Word is spreading" } else { "Kept secret" }
  }

  if carcass.is_held() { return "Guarded, {carcass.feast.quorum} needed" }
  if carcass.is_known_to_owners() { return "Unguarded" }
  is_found = carcass.feast.knowledge.sources.any(source => source is not :unaware)
  if is_found { "Just found" } else { "Undiscovered" }
}
