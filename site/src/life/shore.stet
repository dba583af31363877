// The carcasses that lie along the beach.
import ../rules/census { RavenId }
import ./carcass { Carcass, Species, Tint }
import ./coast
import ./conduct

pub data Shore { carcasses: Map<Int, Carcass> = Map(), next_id: Int = 1 }

// Strands a carcass as near to x as there's room for it, and returns its id. That's none if the
// shore already has a carcass of every tint.
pub fn Shore.strand(edit self, species: Species, x: F32) -> Int? {
  claim conduct.has_the_same_books(old self, self)

  tint = try Tint.all.first_where(
    tint => not @carcasses.any((_, other) => other.has_meat() and other.tint == tint)
  )
  places = [x] + List.filled_by(coast.width.to_int_clamped() + 1, k => F32(k))
  place = try places.filter(place => @has_room(species, place)).min_by(place => (place - x).abs())
  id = @next_id
  @carcasses[id] = Carcass.new(id, species, tint, place)
  @next_id += 1
  id
}

fn Shore.has_room(self, species: Species, x: F32) -> Bool {
  reach = species.length / 2 + 40
  reach <= x <= coast.width - reach
    and @carcasses.all(
      (_, other) => not other.has_meat()
        or (other.at.x - x).abs() >= reach + other.species.length / 2
    )
}

pub fn Shore.weather(edit self, seconds: F32) {
  claim if conduct.is_in_order(old self) { conduct.is_in_order(self) }
  claim conduct.has_the_same_books(old self, self) and conduct.loses_no_meat(old self, self)

  for _, edit carcass in @carcasses { carcass.weather(seconds) }
  @carcasses.retain((_, carcass) => not carcass.is_gone())
}

pub fn Shore.has_meat(self, id: Int) -> Bool { @carcasses.get(id)?.has_meat() == true }

// The id of the carcass with the most meat, among those that suit a raven and that it knows of.
pub fn Shore.known_to(self, raven: RavenId, suits: fn(Carcass) -> Bool) -> Int? {
  claim if result is some(id) {
    @carcasses.get(id) is some(carcass)
      and carcass.has_meat()
      and carcass.feast.knowledge.has(raven)
      and suits(carcass)
  }

  var best: Int? = none, most = 0
  for id, carcass in @carcasses {
    invariant if best is some(found) {
      @carcasses.get(found) is some(chosen)
        and chosen.has_meat()
        and chosen.feast.knowledge.has(raven)
        and suits(chosen)
    }

    remaining = carcass.feast.food.remaining
    if remaining > most and carcass.feast.knowledge.has(raven) and suits(carcass) {
      (best, most) = (id, remaining)
    }
  }

  best
}
