// The best calls for the minute on the clock. The searches run in a worker, the plan's first.
import worker
import ./desk
import ./rules/best_calls { best_plan }
import ./rules/briefing { Briefing }
import ./rules/plan { Plan }
import ./rules/waiting { Waiting, cost_of_waiting }

// Each answer is kept with the briefing that it was worked out from.
data Answer<T> { to: Briefing, value: T }

pub var is_open = false
var last_plan: Answer<Plan>? = none
var last_waiting: Answer<Waiting>? = none

live briefing = desk.current.briefing()

// These are none from the instant that the clock, the shift or her calls change what's known.
pub live best = if @last_plan is some(it) and it.to == @briefing { it.value } else { none }
pub live cost = if @last_waiting is some(it) and it.to == @briefing { it.value } else { none }

pub fn open() {
  desk.pause()
  @is_open = true
  Window.focus("best-calls")
  Window.scroll_into_view("best-calls")
}

pub fn close() { @is_open = false }

// The card makes way for the one that says how her version ends.
pub fn make_the_calls() {
  found = @best else return
  desk.make_calls(found.calls)
  close()
}

// If no worker can be started, a freeze is better than no answer.
task advise {
  run while @is_open and not desk.is_playing
  restart on @briefing

  known = copy @briefing
  if @best is none {
    from_worker = await worker.run(() => best_plan(known))
    @last_plan = Answer { to: known, value: from_worker else best_plan(known) }
  }

  if @cost is none and @best is some(found) {
    from_worker = await worker.run(() => cost_of_waiting(known, found))
    @last_waiting = Answer { to: known, value: from_worker else cost_of_waiting(known, found) }
  }
}
