// Which ravens know of one carcass, and how each of them came to.
import ./census { RavenId, raven_count, resident_count }

// `links` counts the birds that the news has passed through since one saw the carcass for itself.
pub type Source = unaware | saw | followed(leader: RavenId, links: Size)

pub type Knowledge { pub readonly sources: List<Source> } where sources.size == raven_count
  // A follower's leader knows the carcass too, and is one link nearer to a bird that saw it. So a
  // rumor can't start from nothing, or hold itself up in a circle.
  claim every source in @sources {
    if source is :followed(leader, links) { links_of(@sources[leader]) == some(links - 1) }
  }

fn links_of(source: Source) -> Size? {
  match source {
    :unaware => none
    :saw => 0
    :followed(_, links) => links
  }
}

pub fn Knowledge.new() -> Knowledge {
  claim every source in result.sources { source is :unaware }

  Knowledge { sources: List.filled(raven_count, Source.unaware) }
}

pub fn Knowledge.has(self, raven: RavenId) -> Bool { @sources[raven] is not :unaware }

pub fn Knowledge.count_youngsters(self) -> Size {
  @sources[resident_count..].count(source => source is not :unaware)
}

pub fn Knowledge.see(edit self, raven: RavenId) {
  claim @sources[raven] == if old @has(raven) { old @sources[raven] } else { Source.saw }
  claim every other in 0..raven_count { other == raven or @sources[other] == (old @sources)[other] }

  if not @has(raven) { @sources[raven] = :saw }
}

// Following teaches a raven nothing unless its leader knows the carcass.
pub fn Knowledge.follow(edit self, raven: RavenId, leader: RavenId) {
  spec learns = not old @has(raven) and old @has(leader)

  claim if learns {
    @sources[raven] is :followed(teacher, _) and teacher == leader
  }

  claim if not learns { identical(self, old self) }
  claim every other in 0..raven_count { other == raven or @sources[other] == (old @sources)[other] }

  if @has(raven) { return }
  links = links_of(@sources[leader]) else return
  @sources[raven] = :followed(leader, links + 1)
}

// Traces what a raven knows back to the bird whose discovery it was.
pub fn Knowledge.discoverer(self, raven: RavenId) -> RavenId? {
  claim (result is none) == not @has(raven)
  claim if result is some(first) { @sources[first] is :saw }
  claim terminates
  decreases links_of(@sources[raven]) else 0

  match @sources[raven] {
    :unaware => none
    :saw => raven
    :followed(leader, _) => @discoverer(leader)
  }
}
