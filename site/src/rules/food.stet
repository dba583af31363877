// The meat of one carcass, counted in whole portions. Other modules can only move a portion through
// these methods, so the sum holds whatever the birds do.
import ./census { RavenId }

pub data Spot { x: Int, y: Int }

// One hidden portion. It's in its owner's throat pouch until the owner has buried it at `spot`.
pub data Cache { owner: RavenId, spot: Spot }

pub type Food {
  pub readonly whole: Size,
  pub readonly remaining: Size,
  pub readonly eaten: Size,
  pub readonly caches: List<Cache>,
}
  // All portions eaten, hidden and remaining add up to the original carcass.
  claim @eaten + @caches.size + @remaining == @whole

pub fn Food.new(whole: Size) -> Food {
  claim result.whole == whole and result.remaining == whole

  Food { whole, remaining: whole, eaten: 0, caches: [] }
}

pub fn Food.eat(edit self) {
  require @remaining > 0
  claim @remaining == old @remaining - 1 and @eaten == old @eaten + 1
  claim @whole == old @whole and @caches == old @caches

  @remaining -= 1
  @eaten += 1
}

pub fn Food.hide(edit self, cache: Cache) {
  require @remaining > 0
  claim @remaining == old @remaining - 1 and @caches == old @caches + [cache]
  claim @whole == old @whole and @eaten == old @eaten

  @remaining -= 1
  @caches.push(cache)
}

// Eats a hidden portion. Returns false if that owner has nothing hidden at that spot.
pub fn Food.dig_up(edit self, cache: Cache) -> Bool {
  claim result == (old @caches).has(cache)
  claim @eaten == old @eaten + (if result { 1 } else { 0 })
  claim @whole == old @whole and @remaining == old @remaining
  claim every other in old @caches { other == cache or @caches.has(other) }
  claim if result { is_permutation(old @caches, @caches + [cache]) }
  claim if not result { identical(self, old self) }

  index = @caches.find(cache) else return false
  _ = @caches.remove(index)
  @eaten += 1
  true
}
