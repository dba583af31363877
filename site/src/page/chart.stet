// The chart of how many youngsters know of a carcass.
import ../life/day { Day }
import ../life/story { Story }
import ./spread { Count, Spread }

// The edges of the plot, within a picture of 360 by 176.
const left = 28.0
const right = 332.0
const top = 36.0
const bottom = 156.0

fn x_of(place: F64) -> F64 { left + place * (right - left) }

fn y_of(count: Int, spread: Spread) -> F64 {
  bottom - F64(count) / F64(spread.ceiling()) * (bottom - top)
}

pub view Chart(story: Story, now: Day) {
  spread = Spread.of(story, now)
  known = spread.latest.total()

  <svg
    class="chart"
    viewBox="0 0 360 176"
    role="img"
    aria-label="How many youngsters know: {known} by {spread.until.label()}"
  >
    <rect class="daylight" x={left} y={top} width={right - left} height={bottom - top}/>
    for k, (dark, light) in spread.nights() key k {
      <rect
        class="night"
        x={x_of(dark)}
        y={top}
        width={x_of(light) - x_of(dark)}
        height={bottom - top}
      />
    }
    <path class="followed" d={area(spread, count => count.total())}/>
    <path class="saw" d={area(spread, count => count.saw)}/>
    for count in [0, spread.ceiling() / 2, spread.ceiling()] {
      <line class="rule" x1={left} x2={right} y1={y_of(count, spread)} y2={y_of(count, spread)}/>
      <text x={left - 5.0} y={y_of(count, spread) + 4.0} text-anchor="end">"{count}"</text>
    }
    for (number, place) in spread.labeled_days() key number {
      <text x={x_of(place)} y={bottom + 15.0} text-anchor="middle">"Day {number}"</text>
    }
    <text class="total" x={right + 4.0} y={y_of(known, spread) + 4.0}>"{known}"</text>
    <Milestones
      word_out={story.milestones.word_out.map(time => spread.place_of(time))}
      common={story.milestones.common_knowledge.map(time => spread.place_of(time))}
    />
  </svg>
  <p class="key">
    <span><span class="swatch saw"></span>"{spread.latest.saw} saw it"</span>
    <span><span class="swatch followed"></span>"{spread.latest.followed} followed"</span>
    <span><span class="swatch night"></span>"Night"</span>
  </p>
}

const upper_row = 2.0
const lower_row = 19.0

// A label goes on the side of its line that has more room. Word is always out first, so "Common
// knowledge" may reach back over that line. Then it takes the upper row, above where the line
// starts, and "Word is out" turns left sooner, so as not to reach the other.
view Milestones(word_out: F64?, common: F64?) {
  reaches_back = common is some(at) and at >= 0.6

  if word_out is some(place) {
    <Milestone
      label="Word is out"
      place={place}
      y={if reaches_back { lower_row } else { upper_row }}
      is_leftward={place >= (if reaches_back { 0.3 } else { 0.6 })}
    />
  }
  if common is some(place) {
    <Milestone
      label="Common knowledge"
      place={place}
      y={if reaches_back { upper_row } else { lower_row }}
      is_leftward={reaches_back}
    />
  }
}

view Milestone(label: Str, place: F64, y: F64, is_leftward: Bool) {
  x = x_of(place)

  <g class="milestone">
    <line x1={x} x2={x} y1={y} y2={bottom}/>
    if is_leftward {
      <text x={x - 4.0} y={y + 10.0} text-anchor="end">{label}</text>
    } else {
      <text x={x + 4.0} y={y + 10.0}>{label}</text>
    }
  </g>
}

// An outline that steps up as each youngster learns.
fn area(spread: Spread, height: fn(Count) -> Int) -> Text {
  steps = spread.counts.map(
    count => "H{x_of(count.place).to_fixed(1)}V{y_of(height(count), spread).to_fixed(1)}"
  )
  "M{left} {bottom}{steps.join("")}H{right}V{bottom}Z"
}
