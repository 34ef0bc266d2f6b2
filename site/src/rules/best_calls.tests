import random
import ./clock { at, day_end, time_text }
import ./days { troubled_days }
import ./events { Call }
import ./helpers { amber_streets, call_at, known_at, small_problem, two_more_for_alder }
import ./replay { Replay, replay }
import ./routes
import ./shifts { Shift }
import ./town { Crew }

fn summary(briefing: Briefing) -> Text {
  best = best_plan(briefing)
  expect_it_comes_true(briefing, best)
  last_finish = best.shares.map(share => share.finish).max().map(time_text) else "no call"
  "{best.saved.size} of {best.at_risk()} by {last_finish}"
}

test "on the recorded days, the best plans save their known numbers by their known times" {
  expect summary(known_at(:hose, at(12, 10))) == "11 of 11 by 14:04"
  expect summary(known_at(:hose, at(10, 52))) == "5 of 5 by 13:24"
  expect summary(known_at(:hose, at(12, 50))) == "10 of 11 by 14:24"
  expect summary(known_at(:hose, at(13, 19))) == "6 of 11 by 14:29"
  expect summary(known_at(:hose, at(13, 46))) == "0 of 11 by no call"
  expect summary(known_at(:holiday, at(10, 10))) == "4 of 4 by 13:53"
  expect summary(known_at(:holiday, at(12, 23))) == "4 of 4 by 13:59"
  expect summary(known_at(:gale, at(11, 48))) == "0 of 0 by no call"
  expect summary(known_at(:gale, at(12, 15))) == "2 of 3 by 12:58"
}

test "the best plan builds on her earlier calls" {
  calls = [call_at(12, 10, :keep_street, :cedar)]
  expect summary(known_at(:hose, at(12, 50), calls)) == "10 of 10 by 14:25"
}

// The model below follows the rules of a plan in README.md. It replays the whole day for every
// possible plan, and shares nothing with the search or with Plan.

fn ending_with(known: Briefing, made: [Call]) -> Replay {
  kept = known.calls.filter(call => {
    call.at < known.minute or made.all(other => other.street != call.street)
  })

  replay(known.news + (kept + made).map(call => call.event()), day_end)
}

fn every_plan(known: Briefing) -> List<List<Call>> {
  world = known.world()
  var plans: List<List<Call>> = [[]]
  for street in amber_streets(known) {
    takers = Crew.all.filter(it => routes.is_neighbor(it, street) and world.holder(street) != it)
    calls = takers.map(crew => Call { at: known.minute, street, crew })
    plans += plans.flat_map(earlier => calls.map(call => earlier + [call]))
  }

  plans
}

fn last_at_gate(ending: Replay, crew: Crew) -> Int { ending.world.truck(crew).last_at_tip else 0 }

fn is_collected_and_tipped(ending: Replay, call: Call) -> Bool {
  spans = ending.spans.filter(span => span.crew == call.crew)
  lifting = spans.last_where(span => span.job is :lifting(street, _, _) and street == call.street)
  ending.world.bins_left(call.street) == 0
    and lifting is some(span)
    and ending.world.ledger.tickets.any(it => it.crew == call.crew and it.at > span.until)
}

// The streets missed, the last finish and the number of calls, or none if it breaks a rule.
fn model_score(known: Briefing, untouched: Replay, calls: [Call]) -> (Int, Int, Int)? {
  ending = ending_with(known, calls)
  (before, after) = (untouched.world, ending.world)
  if not calls.all(call => is_collected_and_tipped(ending, call)) { return none }
  if after.uncollected().any(street => before.bins_left(street) == 0) { return none }
  if Crew.all.any(crew => after.ledger.load(crew) > before.ledger.load(crew)) { return none }
  last_finish = calls.map(call => last_at_gate(ending, call.crew)).max() else 0
  (after.uncollected().size, last_finish, calls.size)
}

fn expect_it_comes_true(known: Briefing, best: Plan) {
  (untouched, ending) = (ending_with(known, []), ending_with(known, best.calls))
  expect model_score(known, untouched, best.calls) is not none
  expect best.left_over == ending.world.uncollected()
  expect best.saved == untouched.world.uncollected().filter(it => ending.world.bins_left(it) == 0)
  expect best.shares.sum(share => share.streets.size) == best.calls.size
  for share in best.shares {
    expect share.streets == best.calls.filter(it => it.crew == share.crew).map(it => it.street)
    expect share.finish == last_at_gate(ending, share.crew)
    expect share.streets_short == ending.world.truck(share.crew).round.size
  }
}

fn expect_no_plan_is_better(known: Briefing) {
  best = best_plan(known)
  expect_it_comes_true(known, best)
  untouched = ending_with(known, [])
  scores = every_plan(known).filter_map(calls => model_score(known, untouched, calls))
  expect model_score(known, untouched, best.calls) == scores.min()
}

test "on a troubled day, the best plan comes true and no other is better" (seed: Int) {
  set_time_limit(240s)
  var rng = random.new(seed)
  day = troubled_days(seed)[0]
  if small_problem(day, edit rng) is some(known) { expect_no_plan_is_better(known) }
}

test "in her version of a recorded day, the best plan comes true and no other is better" (
  shift: Shift,
  seed: Int,
) {
  set_time_limit(240s)
  var rng = random.new(seed)
  if small_problem(shifts.record(shift), edit rng) is some(known) {
    expect_no_plan_is_better(known)
  }
}

test "a crew can give one street and take another" {
  known = known_at(:gale, at(12, 16), [call_at(11, 32, :coal_yard, :cedar)])
  expect best_plan(known).calls
    == [call_at(12, 16, :coal_yard, :birch), call_at(12, 16, :gas_street, :cedar)]
  expect_no_plan_is_better(known)
}

// Damson is lifting on Kiln Lane. Handing it back undoes her call, so Damson never pulls out.
test "a plan allows for the call of hers that it would replace at this minute" {
  known = known_at(:gale, at(12, 37), [call_at(12, 37, :kiln_lane, :birch)])
  expect best_plan(known).calls == [call_at(12, 37, :kiln_lane, :damson)]
  expect summary(known) == "1 of 4 by 12:54"
  expect_no_plan_is_better(known)
}

test "a street is saved without a call, if its crew gets to it once another has gone" {
  known = known_at(:gale, at(9, 58), [
    call_at(9, 1, :lock_view, :birch),
    call_at(9, 26, :dyers_lane, :damson),
    call_at(9, 41, :fallow_end, :birch),
    call_at(9, 58, :dyers_lane, :birch),
    call_at(9, 58, :silver_street, :damson),
    call_at(9, 58, :well_street, :damson),
    call_at(9, 58, :kiln_lane, :birch),
  ])
  best = best_plan(known)
  expect best.calls == [call_at(9, 58, :well_street, :cedar)]
  expect best.saved == [:well_street, :silver_street]
  expect_no_plan_is_better(known)
}

test "an amber street is left over if handing it on would do harm" {
  known = known_at(:gale, at(8, 45), [
    call_at(7, 36, :fish_street, :cedar),
    call_at(8, 9, :fallow_end, :birch),
    call_at(8, 17, :abbey_road, :damson),
    call_at(8, 45, :park_road, :damson),
    call_at(8, 45, :ferry_lane, :alder),
  ])
  expect amber_streets(known).size == 1 and summary(known) == "0 of 1 by no call"
  expect_no_plan_is_better(known)
}

test "with twelve amber streets the plan is certain, and with thirteen it's the best found" {
  set_time_limit(120s)
  twelve = best_plan(known_at(:hose, at(12, 10), two_more_for_alder[..1]))
  expect twelve.amber_count == 12 and is_certain(twelve)

  known = known_at(:hose, at(12, 10), two_more_for_alder)
  thirteen = best_plan(known)
  expect thirteen.amber_count == 13 and not is_certain(thirteen) and thirteen.saved.size == 13
  expect_it_comes_true(known, thirteen)
}

test "the best found comes true, even if she has handed one crew every street that she can" {
  set_time_limit(240s)
  (shift, crew) = each((Shift.hose, Crew.alder), (:bridge, :birch), (:holiday, :damson))
  streets = Street.all.filter(street => routes.is_neighbor(crew, street))
  known = known_at(shift, at(9, 0), streets.map(street => call_at(9, 0, street, crew)))
  best = best_plan(known)
  expect not is_certain(best) and not best.saved.is_empty()
  expect_it_comes_true(known, best)
}
