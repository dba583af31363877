// What the sea brings by itself, so that the coast stays alive when nobody strands anything.
import shading { vec2 }
import ./carcass { Species }
import ./coast
import ./conduct
import ./habitat { Habitat }

// The sea waits until there are fewer portions than this on the whole shore.
const lean_times = 120

// Each morning's tide may bring one carcass, and sometimes a bank of fog with it.
pub fn come_in(edit habitat: Habitat) {
  claim conduct.has_the_same_books(old habitat.shore, habitat.shore)

  if habitat.shore.carcasses.values().sum(carcass => carcass.feast.food.remaining) >= lean_times {
    return
  }

  species = Species.all[habitat.rng.between(1, Species.all.size - 1)]
  x = habitat.roll(100, coast.width - 100)
  if habitat.shore.strand(species, x) is none or habitat.roll() > 0.35 { return }
  habitat.fog.brush(
    :thicken,
    coast.tideline(x - 170) - vec2(0, 30),
    coast.tideline(x + 170) - vec2(0, 30),
  )
}
