// How many streets the best plan would save if she waited, with no more news or calls.
import ./best_calls { best_plan, is_certain }
import ./briefing { Briefing }
import ./clock { Minute, day_end }
import ./events { Call }
import ./plan { Plan }
import ./shifts

// `until` is the minute before the number first falls below `saved`.
pub data Step { saved: Int, until: Minute }

// After the last step, none can be saved.
pub data Waiting { steps: List<Step>, is_certain: Bool }

// `best` is the best plan at the briefing's minute.
pub fn cost_of_waiting(briefing: Briefing, best: Plan) -> Waiting {
  claim never uses shifts.record

  var waiting = Waiting { steps: [], is_certain: is_certain(best) }
  var saved = best.saved.size, calls = copy best.calls
  for minute in briefing.minute + 1..=day_end {
    if saved == 0 { break }
    later = briefing.after_waiting(minute)

    // While the last plan found still saves as many, the number can't have fallen.
    delayed = Plan.of(later, calls.map(call => Call { ..call, at: minute }))
    if delayed is some(same) and same.saved.size >= saved { continue }

    next = best_plan(later)
    calls = next.calls
    if not is_certain(next) { waiting.is_certain = false }
    if next.saved.size < saved {
      waiting.steps.push(Step { saved, until: minute - 1 })
      saved = next.saved.size
    }
  }

  waiting
}
