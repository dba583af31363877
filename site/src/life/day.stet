// The time of day. Each day begins at first light, and its hours are given in seconds from then.
import shading { smoothstep }

pub const day_seconds: F32 = 80
pub const sunrise: F32 = 3
pub const homing_time: F32 = 48
pub const sunset: F32 = 63
pub const nightfall: F32 = 68

pub table Period | label: Str {
  dawn           | "Dawn"
  day            | "Daylight"
  dusk           | "Dusk"
  night          | "Night"
}

pub data Day { number: Int = 1, hour: F32 = 0 }

pub fn Day.advance(edit self, seconds: F32) {
  @hour += seconds
  if @hour >= day_seconds {
    self = Day { number: @number + 1, hour: @hour - day_seconds }
  }
}

pub fn Day.period(self) -> Period {
  if @hour < 12 { return :dawn }
  if @hour < homing_time { return :day }
  if @hour < nightfall { :dusk } else { :night }
}

pub fn Day.seconds_since(self, earlier: Day) -> F64 {
  F64(@number - earlier.number) * F64(day_seconds) + F64(@hour) - F64(earlier.hour)
}

pub fn Day.label(self) -> Text { "Day {@number} · {@period().label}" }

// Whether the birds are out, or else are at home or on their way there.
pub fn Day.is_for_foraging(self) -> Bool { @hour < homing_time }

// This runs from 0.0 by day to 1.0 at night. The night ends just after the next day begins.
pub fn Day.darkness(self) -> F32 {
  if @hour < homing_time { return smoothstep(sunrise, -5, @hour) }
  smoothstep(sunset - 2, nightfall + 1, @hour) * smoothstep(sunrise, -5, @hour - day_seconds)
}

// Whether something that's done so many times a second falls due in a step that begins at `time`.
pub fn has_a_beat(time: F64, seconds: F32, per_second: F64) -> Bool {
  (time * per_second).floor() < ((time + seconds) * per_second).floor()
}
