// What to call at one minute, on what was known by then.
import ./briefing { Briefing }
import ./events { Call }
import ./forecast { Forecast }
import ./plan { Plan }
import ./sharing
import ./shifts
import ./town { Street }

// With up to this many amber streets, no plan goes untried.
pub const most_for_certain = 12

pub fn best_plan(briefing: Briefing) -> Plan {
  // It can't look up how the day really went.
  claim never uses shifts.record

  colors = Forecast(briefing.world())
  amber = Street.all.filter(street => colors.status(street) == :amber)
  calls = if amber.size <= most_for_certain {
    sharing.reshare(briefing, [], amber)
  } else {
    share_by_handfuls(briefing, amber)
  }

  Plan.of(briefing, calls) else panic("the search keeps to the rules")
}

// Whether the search tried every other plan, or this is just the best that it found.
pub fn is_certain(best: Plan) -> Bool { best.amber_count <= most_for_certain }

// Each handful overlaps the last, and can only improve the plan. Going round twice lets the first
// streets make way for the last.
fn share_by_handfuls(briefing: Briefing, amber: [Street]) -> List<Call> {
  // More streets need more handfuls, and longer rounds are slower to plan, so they take fewer each.
  handful = if amber.size <= 16 { 10 } else { 6 }
  var calls = List<Call>()
  for first in 0..2 * amber.size by handful / 2 {
    streets = List.filled_by(handful, index => amber[(first + index) % amber.size])
    calls = sharing.reshare(briefing, calls, streets)
  }

  calls
}
