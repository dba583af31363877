// A dead animal that the sea has brought in.
import shading { Vec2, smoothstep, vec2 }
import ../rules/census { youngster_count }
import ../rules/feast { Company, Feast }
import ./coast
import ./territory { Territory }

// In clear air, a raven sees the carcass from `seen_from` away.
pub table Species | label: Str | portions: Size | length: F32 | seen_from: F32 {
  fish            | "Fish"     | 6              | 28          | 44
  seal            | "Seal"     | 80             | 54          | 54
  walrus          | "Walrus"   | 220            | 78          | 60
  orca            | "Orca"     | 500            | 116         | 66
  whale           | "Whale"    | 1500           | 172         | 74
}

// Each carcass that has meat on it has its own color, which marks the birds that know of it.
pub table Tint | hex: u32 {
  orange       | 0xff7a1a
  violet       | 0xa855f7
  green        | 0x16b864
  rose         | 0xf43f7e
  blue         | 0x1f8fff
  yellow       | 0xe8c20c
}

const seconds_afloat: F32 = 4
const seconds_to_be_buried: F32 = 70

// `age` counts from when it rose in the sea. Once its bones are bare, `burial` runs up to 1.0 as
// the snow covers them. `guards` and `intruders` are where the residents and youngsters at it
// stand.
pub data Carcass {
  id: Int,
  species: Species,
  tint: Tint,
  at: Vec2,
  feast: Feast,
  age: F32 = 0,
  burial: F32 = 0,
  followers_lost_on: Int? = none,  // The latest day on which fog cut a follower off.
  guards: List<Vec2> = [],
  intruders: List<Vec2> = [],
}

pub fn Carcass.new(id: Int, species: Species, tint: Tint, x: F32) -> Carcass {
  feast = Feast.new(species.portions, Territory.at(x).quorum)
  Carcass { id, species, tint, at: coast.tideline(x), feast }
}

pub fn Carcass.territory(self) -> Territory { Territory.at(@at.x) }

pub fn Carcass.has_meat(self) -> Bool { @feast.food.remaining > 0 }

pub fn Carcass.is_ashore(self) -> Bool { @age >= seconds_afloat }

pub fn Carcass.nearest_part(self, to: Vec2) -> Vec2 {
  reach = @species.length * 0.4
  vec2(to.x.clamp(@at.x - reach, @at.x + reach), @at.y)
}

pub fn Carcass.company(self) -> Company {
  Company { guards: @guards.size, youngsters: @intruders.size }
}

pub fn Carcass.is_held(self) -> Bool { @feast.is_held(@company()) }

pub fn Carcass.is_overrun(self) -> Bool { @intruders.size >= @feast.quorum }

// How many of the youngsters know of it.
pub fn Carcass.count_informed(self) -> Size { @feast.knowledge.count_youngsters() }

pub fn Carcass.is_common_knowledge(self) -> Bool { @count_informed() * 2 > youngster_count }

pub fn Carcass.is_known_to_owners(self) -> Bool {
  @territory().pair().any(owner => @feast.knowledge.has(owner))
}

// Where it is on its way in from the sea.
pub fn Carcass.drifting_at(self) -> Vec2 {
  @at + vec2(-30, 130) * smoothstep(seconds_afloat, -seconds_afloat, @age) * 2
}

pub fn Carcass.weather(edit self, seconds: F32) {
  @age += seconds
  if not @has_meat() { @burial = min(@burial + seconds / seconds_to_be_buried, 1) }
}

// A carcass stays on the books until the last of its hidden portions has been eaten.
pub fn Carcass.is_gone(self) -> Bool { @burial == 1 and @feast.food.eaten == @feast.food.whole }
