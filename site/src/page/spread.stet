// How news of a carcass spread, laid out for a chart. Each place in it runs from 0.0 at the
// stranding to 1.0 at `until`, which is now, or when the carcass was picked clean.
import ../life/day { Day }
import ../life/story { Story }
import ../rules/census { youngster_count }
import ./account

// How many youngsters knew, from this place on.
pub data Count { place: F64, saw: Int = 0, followed: Int = 0 }

pub fn Count.total(self) -> Int { @saw + @followed }

pub data Spread {
  from: Day,
  until: Day,
  counts: List<Count> = [],
  latest: Count = Count { place: 0.0 },
}

pub fn Spread.of(story: Story, now: Day) -> Spread {
  var spread = Spread { from: story.stranded_at, until: story.milestones.picked_clean else now }
  for youngster in account.informed(story) {
    learning = story.learnings[youngster]
    spread.latest.place = spread.place_of(learning.at)
    if learning.leader is none { spread.latest.saw += 1 } else { spread.latest.followed += 1 }
    spread.counts.push(spread.latest)
  }

  spread
}

// A night may begin before the chart or end after it, and a follower may catch up with its leader
// just after the last portion has gone. Those go at the chart's ends.
pub fn Spread.place_of(self, time: Day) -> F64 {
  (elapsed, span) = (time.seconds_since(@from), @until.seconds_since(@from))
  if elapsed <= 0.0 { return 0.0 }
  if elapsed >= span { 1.0 } else { elapsed / span }
}

// Where each night begins and ends.
pub fn Spread.nights(self) -> List<(F64, F64)> {
  @day_numbers()
    .map(
      number => (
        @place_of(Day { number, hour: day.nightfall }),
        @place_of(Day { number: number + 1 }),
      )
    )
    .filter(((dark, light)) => dark < light)
}

// The days that have room for a label, and the middle of each.
pub fn Spread.labeled_days(self) -> List<(Int, F64)> {
  var labeled = List<(Int, F64)>(), free_from = 0.05
  for number in @day_numbers() {
    middle = (@place_of(Day { number }) + @place_of(Day { number: number + 1 })) / 2.0
    if free_from <= middle <= 0.95 {
      labeled.push((number, middle))
      free_from = middle + 0.16
    }
  }

  labeled
}

fn Spread.day_numbers(self) -> List<Int> {
  List.filled_by(@until.number - @from.number + 1, k => @from.number + k)
}

// The top of the scale. It rises in a few jumps, so that a secret shows as well as a crowd does.
pub fn Spread.ceiling(self) -> Int {
  [4, 10, 30, 60, 120].first_where(top => @latest.total() <= top) else youngster_count
}
