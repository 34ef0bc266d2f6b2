import ./clock { at }

// Every street here has 40 bins left, which weigh 560 kg and take 10 minutes. From h4, Gas Street
// ends 13 minutes from the tip, and h4 itself is 10 from it.
fn job_at_h4(round: [Street], load: Int, now: Int, conditions: Conditions = Conditions {}) -> Job {
  bins_left = List.filled(Street.all.size, 40)
  Driver {
    now,
    blocked: conditions.blocked_at(now),
    junction: :h4,
    load,
    round,
    bins_left,
    conditions,
  }.next_job()
}

fn blocked(street: Street, until: Int) -> Conditions {
  Conditions { blockages: [events.Blockage { lane: :street(street), until }] }
}

test "a street is started only if all of it will fit" {
  expect job_at_h4([:gas_street], 9440, at(9, 0)) == :lifting(:gas_street, :h4, 14)
  expect job_at_h4([:gas_street], 9441, at(9, 0)) is :driving(_, :tip)
}

test "a street is started only if the truck can then reach the tip by closing" {
  expect job_at_h4([:gas_street], 100, at(14, 7)) is :lifting(:gas_street, _, _)
  expect job_at_h4([:gas_street], 100, at(14, 8)) is :driving(_, :tip)
}

test "a load that can't reach the tip goes back to the depot, as does an empty truck" {
  expect job_at_h4([], 100, at(14, 20)) is :driving(_, :tip)
  expect job_at_h4([], 100, at(14, 21)) is :driving(_, :depot)
  expect job_at_h4([], 0, at(9, 0)) is :driving(_, :depot)
}

test "a blocked street is put off, and waited for only if it will reopen in time" {
  in_time = blocked(:gas_street, at(14, 7))
  too_late = blocked(:gas_street, at(14, 8))
  expect job_at_h4([:gas_street, :coal_yard], 100, at(9, 0), in_time)
    is :lifting(:coal_yard, :h4, _)
  expect job_at_h4([:gas_street], 100, at(9, 0), in_time) == :waiting
  expect job_at_h4([:gas_street], 100, at(9, 0), too_late) is :driving(_, :tip)
}
