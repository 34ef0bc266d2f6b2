// A stretch of the day that's drawn across some width.
import ../rules/clock

pub data Scale { from: Int, until: Int }

pub const whole_day = Scale { from: clock.day_start, until: clock.day_end }

// How far across a minute is, from 0 to 100. One that's off the scale is drawn at its edge.
pub fn Scale.percent(self, minute: Int) -> F64 {
  F64((minute.clamp(@from, @until) - @from) * 10_000 / (@until - @from)) / 100.0
}

pub fn Scale.width(self, from: Int, until: Int) -> F64 {
  @percent(min(until, @until) - from + @from)
}

expect whole_day.percent(clock.at(11, 0)) == 50.0 and whole_day.percent(clock.at(23, 0)) == 100.0
