import ./clock { Minute, at }
import ./helpers { call_at, known_at }

fn try_on_monday(minute: Minute, handovers: [(Street, Crew)]) -> Plan? {
  calls = handovers.map(((street, crew)) => Call { at: minute, street, crew })
  Plan.of(known_at(:hose, minute), calls)
}

// From the depot, Cedar needs 9 minutes to reach Keep Street, 18 for its bins and 29 to the tip.
test "a plan says what it saves, what's left over and when each taker finishes" {
  plan = try_on_monday(at(13, 30), [(:keep_street, :cedar)]) else panic("Cedar has time")
  expect plan.saved == [:keep_street] and plan.left_over.size == 10 and plan.at_risk() == 11
  expect plan.shares
    == [Share { crew: :cedar, streets: [:keep_street], finish: at(14, 26), streets_short: 0 }]
}

test "a plan hands only amber streets to neighbors, once each, in order and at this minute" {
  noon = at(12, 10)
  expect try_on_monday(noon, [(:keep_street, :cedar), (:weir_lane, :birch)]) is not none
  expect try_on_monday(noon, [(:weir_lane, :birch), (:keep_street, :cedar)]) is none
  expect try_on_monday(noon, [(:weir_lane, :birch), (:weir_lane, :cedar)]) is none
  expect try_on_monday(noon, [(:keep_street, :damson)]) is none
  expect try_on_monday(noon, [(:gas_street, :birch)]) is none
  expect Plan.of(known_at(:hose, noon), [call_at(12, 9, :keep_street, :cedar)]) is none
}

test "streets that are each amber don't make a plan if there's no time for both" {
  expect try_on_monday(at(13, 30), [(:archer_row, :cedar)]) is not none
  expect try_on_monday(at(13, 30), [(:keep_street, :cedar), (:archer_row, :cedar)]) is none
}
