import ../rules/companies { alone, alone_with_the_pair }

test "a portrait says how the bird learned of each carcass, and how it fared there" {
  var shore = Shore {}
  _ = shore.strand(:orca, 500)
  edit orca = shore.carcasses.get(1) else panic("nothing was stranded")
  orca.feast.see(20)
  orca.feast.follow(21, 20)
  orca.feast.follow(22, 21)
  _ = orca.feast.try_to_feed(20, :eat, alone_with_the_pair)
  orca.feast.set_would_recruit(20, true)
  _ = orca.feast.try_to_feed(21, :eat, alone)

  memories = List.filled_by(
    4,
    k => Portrait.of(Raven.new(20 + k), shore).memories.map(memory => memory.text).join(""),
  )
  expect memories == [
    "Saw the orca for itself. Was kept off, so it's recruiting.",
    "Followed Ashfoot to the orca. Fed, and keeps it secret.",
    "Followed Sootquill to the orca, which Ashfoot found.",
    "",
  ]
}
