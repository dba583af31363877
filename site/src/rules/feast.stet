// Everything that the rules say about one carcass: its meat, who knows of it, who gets past its
// owners, who may bring others to it, and whether it can still be a secret.
import ./census { RavenId, is_resident, raven_count }
import ./food { Cache, Food, Spot }
import ./knowledge { Knowledge }
import ./takings { Takings }

// How many youngsters it takes to overwhelm a pair. One is never enough.
pub type Quorum = Int where it >= 2

// Word of a carcass is out once this many youngsters know of it.
pub const too_many_for_a_secret = 20

// The birds that are standing at the carcass.
pub data Company { guards: Size, youngsters: Size }

// How a raven's latest try at the meat went.
pub type Reception = untried | kept_off | fed_quietly | fed_in_crowd

pub type Wish = eat | hide(Spot)
pub type Outcome = served | kept_off | found_nothing

// How word of a carcass got out.
pub type Leak = crowd_fed | many_know

// What the viewer may ask of a youngster.
pub table Urge | label: Str {
  call         | "Call for help"
  keep_quiet   | "Keep quiet"
}

// `would_recruit` is what each bird decided for itself, and `urges` may overrule that.
// `has_fed_a_crowd` is whether any youngster has ever fed there in a crowd. The receptions can't
// tell that, since a later try overwrites them. `was_crowd_first` is whether that put the word out.
pub type Feast {
  pub readonly food: Food,
  pub readonly takings: Takings,
  pub readonly knowledge: Knowledge,
  pub readonly quorum: Quorum,
  pub readonly receptions: List<Reception>,
  pub readonly would_recruit: List<Bool>,
  pub readonly urges: List<Urge?>,
  pub readonly has_fed_a_crowd: Bool = false,
  pub readonly was_crowd_first: Bool = false,
}
  where receptions.size == raven_count
    and would_recruit.size == raven_count
    and urges.size == raven_count
  // A finder recruits only when it was kept from feeding, whatever it's urged to do.
  claim every raven in 0..raven_count {
    if @is_recruiting(raven) or @would_recruit[raven] { @receptions[raven] is :kept_off }
  }
  // No bird has been at the meat without knowing of it, so none recruits to what it doesn't know.
  claim every raven in 0..raven_count { @receptions[raven] is :untried or @knowledge.has(raven) }
  // The birds' takes add up to what's eaten and hidden.
  claim @takings.takes.sum() == @food.eaten + @food.caches.size
  // While it can still be a secret, no portion counts as taken after word was out.
  claim @is_word_out() or @takings.after_word == 0
  // Once word is out, it stays out.
  claim every method {
    if (old self).is_word_out() { @is_word_out() }
  }
  // It's put down to whichever came first.
  claim @has_fed_a_crowd or not @was_crowd_first
  claim @was_crowd_first or not @has_fed_a_crowd or @knowledge.count_youngsters() >= 20
  claim every method {
    if (old self).is_word_out() { @leak() == (old self).leak() }
  }

pub fn Feast.new(portions: Size, quorum: Quorum) -> Feast {
  claim result.food.whole == portions and result.food.remaining == portions
  claim result.quorum == quorum and not result.is_word_out()
  claim every raven in 0..raven_count { not result.knowledge.has(raven) }
  claim every urge in result.urges { urge is none }

  Feast {
    food: Food.new(portions),
    takings: Takings.new(),
    knowledge: Knowledge.new(),
    quorum,
    receptions: List.filled(raven_count, Reception.untried),
    would_recruit: List.filled(raven_count, false),
    urges: List.filled(raven_count, none),
  }
}

pub fn Feast.see(edit self, raven: RavenId) {
  claim @knowledge.has(raven)
  claim if not old @knowledge.has(raven) { @knowledge.sources[raven] is :saw }
  claim every other in 0..raven_count {
    other == raven or @knowledge.has(other) == (old @knowledge).has(other)
  }

  claim identical(self, Feast { ..old self, knowledge: @knowledge })

  @knowledge.see(raven)
}

pub fn Feast.follow(edit self, raven: RavenId, leader: RavenId) {
  claim @knowledge.has(raven) == (old @knowledge.has(raven) or old @knowledge.has(leader))
  claim if @knowledge.has(raven) and not old @knowledge.has(raven) {
    @knowledge.sources[raven] is :followed(teacher, _) and teacher == leader
  }

  claim every other in 0..raven_count {
    other == raven or @knowledge.has(other) == (old @knowledge).has(other)
  }

  claim identical(self, Feast { ..old self, knowledge: @knowledge })

  @knowledge.follow(raven, leader)
}

pub fn Feast.is_word_out(self) -> Bool {
  @has_fed_a_crowd or @knowledge.count_youngsters() >= too_many_for_a_secret
}

pub fn Feast.leak(self) -> Leak? {
  claim (result is none) == not @is_word_out()
  claim if result == :crowd_fed { @has_fed_a_crowd }
  claim if result == :many_know { @knowledge.count_youngsters() >= 20 }

  if not @is_word_out() { return none }
  if @was_crowd_first { :crowd_fed } else { :many_know }
}

pub fn Feast.is_secret_of(self, raven: RavenId) -> Bool {
  @receptions[raven] is :fed_quietly and not @is_word_out()
}

pub fn Feast.is_recruiting(self, raven: RavenId) -> Bool {
  claim if @urges[raven] == :call { result == (@receptions[raven] is :kept_off) }
  claim if @urges[raven] == :keep_quiet { not result }
  claim if @urges[raven] is none { result == @would_recruit[raven] }

  urge = @urges[raven] else return @would_recruit[raven]
  urge is :call and @receptions[raven] is :kept_off
}

pub fn Feast.count_recruiters(self) -> Size {
  List.filled_by(raven_count, raven => @is_recruiting(raven)).count(is_recruiting => is_recruiting)
}

pub fn Feast.is_held(self, company: Company) -> Bool {
  company.guards > 0 and company.youngsters < @quorum
}

// A raven tries to take one portion, to eat on the spot or to hide.
pub fn Feast.try_to_feed(edit self, raven: RavenId, wish: Wish, company: Company) -> Outcome {
  spec is_in_reach = old @knowledge.has(raven) and old @food.remaining > 0
  spec is_barred =
    not is_resident(raven) and company.guards > 0 and company.youngsters < old @quorum

  claim (result is :served) == (is_in_reach and not is_barred)
  claim (result is :kept_off) == (is_in_reach and is_barred)
  claim @food.remaining == old @food.remaining - (if result is :served { 1 } else { 0 })
  claim @food.eaten == old @food.eaten + (if result is :served and wish is :eat { 1 } else { 0 })
  claim @food.whole == old @food.whole and @quorum == old @quorum
  claim identical(@knowledge, old @knowledge)
  claim if result is :found_nothing { identical(self, old self) }
  claim if result is not :found_nothing {
    (@receptions[raven] is :kept_off) == (result is :kept_off)
  }

  // A portion that's carried off belongs to the bird that took it, and no other cache is touched.
  claim if result is :served and wish is :hide(spot) {
    @food.caches.size == old @food.caches.size + 1
      and @food.caches[..@food.caches.size - 1] == old @food.caches
      and @food.caches.last() is some(cache)
      and cache.owner == raven
      and cache.spot == spot
  } else {
    @food.caches == old @food.caches
  }

  // A meal is quiet unless there were enough youngsters to overwhelm the pair, home or not.
  claim if result is :served {
    (@receptions[raven] is :fed_quietly) == (company.youngsters < old @quorum)
      and (@receptions[raven] is :fed_in_crowd) == (company.youngsters >= old @quorum)
  }

  // A youngster's meal in a crowd puts the word out, and no other try does.
  claim @is_word_out()
    == ((old self).is_word_out()
      or (result is :served and not is_resident(raven) and company.youngsters >= old @quorum))

  // A portion adds to the take of the bird that got it, and to no other's.
  claim every other in 0..raven_count {
    @takings.takes[other]
      == (old @takings).takes[other] + (if other == raven and result is :served { 1 } else { 0 })
  }

  // The meal that puts word out counts as after.
  claim @takings.after_word
    == old @takings.after_word
      + (if result is :served and not is_resident(raven) and @is_word_out() { 1 } else { 0 })

  claim every other in 0..raven_count {
    other == raven or @receptions[other] == (old @receptions)[other]
  }

  claim every other in 0..raven_count {
    (other == raven and result is :served) or @would_recruit[other] == (old @would_recruit)[other]
  }

  claim identical(@urges, old @urges)

  // A lone youngster never gets past a guard, and a bird that has just fed gives nothing away.
  claim if not is_resident(raven) and company.guards > 0 and company.youngsters <= 1 {
    identical(@food, old @food)
  }

  claim if result is :served { not @is_recruiting(raven) }

  // A bird that ate alone isn't taken for one of a crowd, which its neighbors would tail at dawn.
  claim if result is :served and company.youngsters <= 1 { @receptions[raven] is :fed_quietly }

  if not @knowledge.has(raven) or @food.remaining == 0 { return :found_nothing }
  if @is_held(company) and not is_resident(raven) {
    @receptions[raven] = :kept_off
    return :kept_off
  }

  was_word_out = @is_word_out()
  match wish {
    :eat => @food.eat()
    :hide(spot) => @food.hide(Cache { owner: raven, spot })
  }

  @would_recruit[raven] = false
  @receptions[raven] = if company.youngsters >= @quorum { :fed_in_crowd } else { :fed_quietly }
  if @receptions[raven] is :fed_in_crowd and not is_resident(raven) {
    if not was_word_out { @was_crowd_first = true }
    @has_fed_a_crowd = true
  }

  @takings.add_portion(raven, was_word_out or @has_fed_a_crowd)
  :served
}

pub fn Feast.dig_up(edit self, cache: Cache) -> Bool {
  claim result == (old @food.caches).has(cache)
  claim if result { is_permutation(old @food.caches, @food.caches + [cache]) }
  claim if not result { identical(self, old self) }
  claim @food.whole == old @food.whole and @food.remaining == old @food.remaining
  claim identical(self, Feast { ..old self, food: @food })

  @food.dig_up(cache)
}

// Records what a raven decides for itself, which only counts if its latest try was turned away. An
// urge overrules that, so `is_recruiting` says what it really does.
pub fn Feast.set_would_recruit(edit self, raven: RavenId, wishes_to: Bool) {
  claim @would_recruit[raven] == (wishes_to and @receptions[raven] is :kept_off)
  claim every other in 0..raven_count {
    other == raven or @would_recruit[other] == (old @would_recruit)[other]
  }

  claim identical(self, Feast { ..old self, would_recruit: @would_recruit })

  @would_recruit[raven] = wishes_to and @receptions[raven] is :kept_off
}

// The viewer presses one of a bird's two buttons. Returns false if it has none for this carcass.
pub fn Feast.sway(edit self, raven: RavenId, pressed: Urge) -> Bool {
  claim result == (not is_resident(raven) and @knowledge.has(raven) and @food.remaining > 0)
  claim if not result { identical(self, old self) }
  claim if result and (old @urges)[raven] == pressed { @urges[raven] is none }
  claim if result and (old @urges)[raven] != pressed { @urges[raven] == pressed }
  claim every other in 0..raven_count { other == raven or @urges[other] == (old @urges)[other] }
  claim identical(self, Feast { ..old self, urges: @urges })

  if is_resident(raven) or not @knowledge.has(raven) or @food.remaining == 0 { return false }
  @urges[raven] = if @urges[raven] == pressed { none } else { pressed }
  true
}
