import random

test "a carcass comes ashore where it's asked for, or as near as there's room" {
  var shore = Shore {}
  for x in [F32(500), F32(500), F32(0)] { _ = shore.strand(:whale, x) }
  expect shore.carcasses.values().map(carcass => carcass.at.x) == [500, 288, 712]
}

test "the shore holds six carcasses, each in its own color and place" (
  wishes: List<(Species, u8)>,
) {
  var shore = Shore {}
  for count, (species, x) in wishes {
    is_stranded = shore.strand(species, F32(x) * coast.width / 255) is not none
    if count < 4 { expect is_stranded }
  }

  expect shore.carcasses.size <= 6
  for id, one in shore.carcasses {
    for other_id, other in shore.carcasses {
      if id == other_id { continue }
      expect one.tint != other.tint
      expect (one.at.x - other.at.x).abs() > (one.species.length + other.species.length) / 2
    }
  }
}

test "a tap on the scenery past one end of the coast finds room at the other" {
  var shore = Shore {}
  for _ in 0..6 { expect shore.strand(:whale, -380) is not none }
}

test "wherever the tap is, an animal gets the nearest room, and is refused only if there's none" (
  seed: u16,
) {
  var shore = Shore {}, viewer = random.new(seed)
  for _ in 0..6 {
    (species, tap) = (Species.all[viewer.between(3, 4)], F32(viewer.between(-384, 1984)))

    // It needs 40 of clear beach at each end.
    free = List.filled_by(1601, x => F32(x)).filter(x => {
      (left, right) = (x - species.length / 2 - 40, x + species.length / 2 + 40)
      0 <= left and right <= 1600 and shore.carcasses.all((_, other) => {
        other.at.x + other.species.length / 2 <= left
          or right <= other.at.x - other.species.length / 2
      })
    })

    miss = shore.strand(species, tap).map(id => (shore.carcasses[id].at.x - tap).abs())
    expect miss == free.map(x => (x - tap).abs()).min_by(distance => distance)
  }
}
