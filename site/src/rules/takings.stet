// Who got the meat of one carcass. A bird's take is the portions that it took off the carcass, to
// eat or to hide.
import ./census { RavenId, is_resident, raven_count, resident_count }

// The youngsters' portions are split by whether word of the carcass was out.
pub type Takings {
  pub readonly takes: List<Size>,
  pub readonly by_residents: Size = 0,
  pub readonly before_word: Size = 0,
  pub readonly after_word: Size = 0,
} where takes.size == raven_count
  claim @by_residents == @takes[..resident_count].sum()
  claim @by_residents + @before_word + @after_word == @takes.sum()

pub fn Takings.new() -> Takings {
  claim result.takes.sum() == 0

  Takings { takes: List.filled(raven_count, 0) }
}

pub fn Takings.add_portion(edit self, raven: RavenId, is_word_out: Bool) {
  @takes[raven] += 1
  if is_resident(raven) {
    @by_residents += 1
  } else if is_word_out {
    @after_word += 1
  } else {
    @before_word += 1
  }
}
