test "news passes down a chain of followers, and is traced back to its finder" {
  var knowledge = Knowledge.new()
  knowledge.see(10)
  knowledge.follow(11, 10)
  knowledge.follow(12, 11)
  knowledge.see(12)
  expect knowledge.sources[12] == :followed(11, 2)
  expect knowledge.discoverer(12) == 10
  expect knowledge.discoverer(13) is none
}

test "birds that know nothing learn nothing by following each other, or themselves" {
  var knowledge = Knowledge.new()
  knowledge.follow(11, 10)
  knowledge.follow(10, 11)
  knowledge.follow(12, 12)
  expect knowledge.sources.all(source => source is :unaware)
}
