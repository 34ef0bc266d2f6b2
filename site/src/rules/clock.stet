// Times of day are whole minutes since midnight.

pub const day_start = 6 * 60 + 30
pub const usual_closing = 14 * 60 + 30
pub const day_end = 15 * 60 + 30
pub const midnight = 24 * 60

// This one is a length of time.
pub const minutes_a_day = 24 * 60

// A time that the replay can show.
pub type Minute = Int where day_start <= it <= day_end

pub fn at(hour: Int, minute: Int) -> Int { hour * 60 + minute }

pub fn time_text(minute: Int) -> Text { "{(minute / 60).zero_pad(2)}:{(minute % 60).zero_pad(2)}" }

pub fn span_text(minutes: Int) -> Text {
  if minutes < 60 { "{minutes} min" } else { "{minutes / 60}h {(minutes % 60).zero_pad(2)}m" }
}

expect time_text(at(9, 5)) == "09:05" and time_text(day_end) == "15:30"
expect span_text(59) == "59 min" and span_text(60) == "1h 00m" and span_text(125) == "2h 05m"
