import random
import ./clock { at, time_text }
import ./days { troubled_days }
import ./helpers { call_at, known_at, small_problem, two_more_for_alder }

fn steps_from(known: Briefing) -> List<Text> {
  waiting = cost_of_waiting(known, best_plan(known))
  expect waiting.is_certain
  waiting.steps.map(step => "{step.saved} until {time_text(step.until)}")
}

test "waiting from 12:10 on Monday loses the eleven streets one by one, at their known minutes" {
  set_time_limit(120s)
  expect steps_from(known_at(:hose, at(12, 10))) == [
    "11 until 12:43", "10 until 12:54", "9 until 13:01", "8 until 13:08", "7 until 13:14",
    "6 until 13:20", "5 until 13:26", "4 until 13:28", "3 until 13:40", "2 until 13:43",
    "1 until 13:45",
  ]
}

test "waiting believes an estimate that later news will correct" {
  expect steps_from(known_at(:hose, at(10, 52)))
    == ["5 until 13:11", "4 until 13:26", "3 until 13:31", "2 until 13:38", "1 until 13:43"]
}

test "a number that's never the best has no step" {
  expect steps_from(known_at(:holiday, at(10, 10)))
    == ["4 until 12:23", "3 until 12:46", "1 until 13:38"]
}

test "a step can end at this very minute, and with nothing to save there are none" {
  expect steps_from(known_at(:gale, at(12, 15))) == ["2 until 12:16", "1 until 12:21"]
  expect steps_from(known_at(:gale, at(12, 21))) == ["1 until 12:21"]
  expect steps_from(known_at(:gale, at(12, 22))).is_empty()
  expect steps_from(known_at(:gale, at(11, 48))).is_empty()
  expect steps_from(known_at(:gale, day_end)).is_empty()
}

test "waiting builds on her earlier calls" {
  set_time_limit(120s)
  known = known_at(:hose, at(12, 50), [call_at(12, 10, :keep_street, :cedar)])
  expect steps_from(known)[..2] == ["10 until 12:53", "9 until 13:00"]
}

test "with thirteen amber streets, the steps are only the best found" {
  set_time_limit(120s)
  known = known_at(:hose, at(13, 15), two_more_for_alder)
  waiting = cost_of_waiting(known, best_plan(known))
  expect not waiting.is_certain and not waiting.steps.is_empty()
}

test "each step ends just before a search at every minute first finds fewer" (seed: Int) {
  set_time_limit(240s)
  var rng = random.new(seed)
  known = small_problem(troubled_days(seed)[0], edit rng) else return
  var counts = List<Int>()
  for minute in known.minute..=day_end {
    counts.push(best_plan(Briefing(known.news, known.calls, minute)).saved.size)
    if counts.last() == 0 { break }
  }

  var steps = List<Step>(), saved = counts[0]
  while counts.find_where(count => count < saved) is some(fall) {
    steps.push(Step { saved, until: known.minute + fall - 1 })
    saved = counts[fall]
  }

  expect saved == 0 and cost_of_waiting(known, best_plan(known)).steps == steps
}
