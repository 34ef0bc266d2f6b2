// What the control room hears during a day, and the conditions that it leaves the crews working in.
import json { Json }
import ./clock { Minute }
import ./town { Crew, Lane, Street }

pub const usual_bin_kg = 14
pub const unloading_minutes = 10

// The latest estimate, which isn't a time: the truck or lane doesn't come back, even at midnight.
pub const out_for_the_day = clock.midnight

// How far a late finish is looked for. It's far longer than one crew would need for the whole town.
pub const overtime_end = 30 * 24 * 60

// Bins this heavy still leave room for any one street in an empty truck.
pub type BinKg = Int where 1 <= it <= 40
pub type QueueMinutes = Int where 0 <= it <= 45
pub type Estimate = Int where clock.day_start <= it <= out_for_the_day
pub type ClosingTime = Int where clock.day_start <= it <= clock.usual_closing

// An `until` is what somebody expected at the time, and not what came to pass. If they were wrong,
// later news of the same truck or lane corrects it. So no event gives away the future.
pub type News =
  | breakdown(crew: Crew, until: Estimate)
  | blockage(lane: Lane, until: Estimate)
  | heavy_bins(district: Crew, kg: BinKg)
  | tip_queue(minutes: QueueMinutes)
  | tip_closing(time: ClosingTime)
  | handover(street: Street, crew: Crew)

pub data Event { at: Minute, news: News, note: Text = "" }

// The supervisor's decision to hand a street to a crew.
pub data Call { at: Minute, street: Street, crew: Crew }
pub Call is Json

pub fn Call.news(self) -> News { :handover(@street, @crew) }

pub fn Call.event(self) -> Event { Event { at: @at, news: @news() } }

// A call replaces any about the same street from its minute on.
pub fn with_call(calls: [Call], call: Call) -> List<Call> {
  kept = calls.filter(other => other.street != call.street or other.at < call.at)
  (kept + [call]).sorted_by(other => other.at)
}

pub fn with_calls(calls: [Call], made: [Call]) -> List<Call> {
  claim every call in calls {
    result.has(call) or any other in made { other.street == call.street and other.at <= call.at }
  }

  claim every call in result { calls.has(call) or made.has(call) }

  var all: List<Call> = calls
  for call in made { all = with_call(all, call) }

  all
}

pub data Blockage { lane: Lane, until: Int }

pub data Conditions {
  closing: Int = clock.usual_closing,
  queue_minutes: QueueMinutes = 0,
  blockages: List<Blockage> = [],
  repaired_at: List<Int> = List.filled(Crew.all.size, 0),
  district_bin_kg: List<BinKg> = List.filled(Crew.all.size, usual_bin_kg),
}

pub fn Conditions.block(edit self, lane: Lane, until: Int) {
  @blockages.retain(blockage => blockage.lane != lane)
  @blockages.push(Blockage { lane, until })
}

// The same conditions, with a tip that stays open.
pub fn Conditions.in_overtime(self) -> Conditions {
  Conditions {
    ..self,
    closing: overtime_end,
    blockages: @blockages.map(it => Blockage { ..it, until: overtime_estimate(it.until) }),
    repaired_at: @repaired_at.map(overtime_estimate),
  }
}

fn overtime_estimate(until: Int) -> Int {
  if until == out_for_the_day { overtime_end } else { until }
}

pub fn Conditions.blocked_at(self, minute: Int) -> List<Lane> {
  @blockages.filter(blockage => blockage.until > minute).map(blockage => blockage.lane)
}

pub fn Conditions.shut_for_the_day(self) -> List<Lane> {
  @blockages.filter(blockage => blockage.until == out_for_the_day).map(blockage => blockage.lane)
}

// The times after this minute at which a lane is expected to reopen.
pub fn Conditions.reopenings(self, minute: Int) -> List<Int> {
  @blockages.map(blockage => blockage.until).filter(until => until > minute)
}

// Without news, an idle crew has reason to think again only when a lane reopens or the tip shuts.
pub fn Conditions.idle_minutes(self, now: Int) -> Int {
  claim result > 0

  // Once the tip has shut, any long wait will do.
  at_most = if now <= @closing { @closing + 1 - now } else { clock.minutes_a_day }
  reopening = @reopenings(now).min() else return at_most
  min(reopening - now, at_most)
}

pub fn Conditions.bin_kg(self, street: Street) -> Int { @district_bin_kg[Int(street.crew)] }

pub fn Conditions.tipping_minutes(self) -> Int { @queue_minutes + unloading_minutes }
