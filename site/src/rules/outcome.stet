// What her calls come to by the end of the day, against what was recorded.
import ./clock
import ./events { Call }
import ./replay { replay }
import ./session { Session }
import ./shifts
import ./town { Street }

// `lost` has streets that were collected on the day, but not in her version. An idle call is one
// that came to nothing, because by then its street was collected or already that crew's.
pub data Outcome {
  missed_before: Int,
  missed_now: Int,
  saved: List<Street>,
  lost: List<Street>,
  extra_untipped_kg: Int,
  idle_calls: List<Call>,
}

pub fn Outcome.new(session: Session) -> Outcome {
  recorded = replay(shifts.record(session.shift), clock.day_end).world
  tried = replay(session.tried_day(), clock.day_end)
  (before, now) = (recorded.uncollected(), tried.world.uncollected())
  Outcome {
    missed_before: before.size,
    missed_now: now.size,
    saved: before.filter(street => not now.has(street)),
    lost: now.filter(street => not before.has(street)),
    extra_untipped_kg: tried.world.ledger.totals().aboard - recorded.ledger.totals().aboard,
    idle_calls: session.calls.filter(call => not tried.heard.has(call.event())),
  }
}
