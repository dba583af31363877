import ./companies { alone, alone_with_the_pair }

const finder = 20

fn found_seal() -> Feast {
  var feast = Feast.new(10, 9)
  feast.see(finder)
  feast
}

test "a finder that's kept off may recruit, until its crowd has let it feed" {
  var feast = found_seal()
  expect feast.try_to_feed(finder, :eat, alone_with_the_pair) == :kept_off
  feast.set_would_recruit(finder, true)
  expect feast.is_recruiting(finder)

  expect feast.try_to_feed(finder, :eat, Company { guards: 2, youngsters: 8 }) == :kept_off
  expect feast.try_to_feed(finder, :eat, Company { guards: 2, youngsters: 9 }) == :served
  expect feast.receptions[finder] == :fed_in_crowd and not feast.is_recruiting(finder)
}

test "a finder that has fed unseen can't recruit, and nor can one that hasn't tried" {
  var feast = found_seal()
  feast.set_would_recruit(finder, true)
  expect not feast.is_recruiting(finder)

  expect feast.try_to_feed(finder, :eat, alone) == :served
  feast.set_would_recruit(finder, true)
  expect feast.receptions[finder] == :fed_quietly and not feast.is_recruiting(finder)
}

test "an owner feeds beside its mate, but only once it knows of the carcass" {
  var feast = found_seal()
  expect feast.try_to_feed(0, :eat, alone_with_the_pair) == :found_nothing
  feast.see(0)
  expect feast.try_to_feed(0, :hide(Spot { x: 1, y: 2 }), alone_with_the_pair) == :served
  expect feast.food.caches == [Cache { owner: 0, spot: Spot { x: 1, y: 2 } }]
}

test "bare bones feed nobody, and being too late isn't being kept off" {
  var feast = Feast.new(0, 9)
  feast.see(finder)
  expect feast.try_to_feed(finder, :eat, alone_with_the_pair) == :found_nothing
  feast.set_would_recruit(finder, true)
  expect not feast.is_recruiting(finder)
}

test "a take is what a bird ate or hid, and digging a portion up adds nothing" {
  var feast = found_seal()
  spot = Spot { x: 1, y: 2 }
  _ = feast.try_to_feed(finder, :eat, alone_with_the_pair)
  _ = feast.try_to_feed(finder, :eat, alone)
  _ = feast.try_to_feed(finder, :hide(spot), alone)
  expect feast.takings.takes[finder] == 2

  expect feast.dig_up(Cache { owner: finder, spot })
  expect feast.takings.takes[finder] == 2 and feast.takings.before_word == 2
}

test "the meal that puts word out counts as after, and an owner's counts as neither" {
  var feast = found_seal()
  feast.see(0)
  for youngsters in [8, 9, 1] {
    for raven in [0, finder] {
      _ = feast.try_to_feed(raven, :eat, Company { guards: 0, youngsters })
    }
  }

  takings = feast.takings
  expect (takings.by_residents, takings.before_word, takings.after_word) == (3, 1, 2)
}

test "an urge overrules a bird, the other button switches it, and the same one takes it back" {
  would_recruit = each(false, true)
  var feast = found_seal()
  _ = feast.try_to_feed(finder, :eat, alone_with_the_pair)
  feast.set_would_recruit(finder, would_recruit)
  presses: List<(Urge, Urge?, Bool)> = [
    (:call, :call, true),
    (:keep_quiet, :keep_quiet, false),
    (:keep_quiet, none, would_recruit),
    (:call, :call, true),
    (:call, none, would_recruit),
  ]
  for (pressed, urge, is_recruiting) in presses {
    expect feast.sway(finder, pressed)
    expect feast.urges[finder] == urge and feast.is_recruiting(finder) == is_recruiting
  }
}

test "a bird that's urged to call only recruits while its latest try was turned away" {
  var feast = found_seal()
  expect feast.sway(finder, :call) and not feast.is_recruiting(finder)
  for guards in [2, 0, 2] {
    _ = feast.try_to_feed(finder, :eat, Company { guards, youngsters: 1 })
    feast.set_would_recruit(finder, false)
    expect feast.is_recruiting(finder) == (guards > 0)
  }
}

test "a resident can't be swayed, and nor can a bird that doesn't know, or one that knows of bones" {
  var feast = found_seal(), bones = Feast.new(0, 9)
  feast.see(0)
  bones.see(finder)
  pressed = each(Urge.call, Urge.keep_quiet)
  expect not feast.sway(0, pressed) and not feast.sway(finder + 1, pressed)
  expect not bones.sway(finder, pressed)
  expect (feast.urges + bones.urges).all(urge => urge is none)
}
