import ./clock { at }

// Every street here has 40 bins left, which weigh 560 kg and take 10 minutes. From h4, Gas Street
// ends 13 minutes from the tip, and h4 itself is 10 from it.
fn job_at_h4(round: [Street], load: Int, now: Int, conditions: Conditions = Conditions {}) -> Job {
  stops = round.map(street => Stop { street, bins: 40 })
  Driver {
    now,
    blocked: conditions.blocked_at(now),
    junction: :h4,
    load,
    round: stops,
    conditions,
  }.next_job()
}

fn blocked(street: Street, until: Int) -> Conditions {
  Conditions { blockages: [events.Blockage { lane: :street(street), until }] }
}

test "a street is started only if all of it will fit" {
  expect job_at_h4([:gas_street], 9440, at(9, 0)) == :lifting(:gas_street, :h4, 14)
  expect job_at_h4([:gas_street], 9441, at(9, 0)) is :driving(_, :tip)
}

test "a street is started only if the truck can then reach the tip by closing" {
  expect job_at_h4([:gas_street], 100, at(14, 7)) is :lifting(:gas_street, _, _)
  expect job_at_h4([:gas_street], 100, at(14, 8)) is :driving(_, :tip)
}

test "a load that can't reach the tip goes back to the depot, as does an empty truck" {
  expect job_at_h4([], 100, at(14, 20)) is :driving(_, :tip)
  expect job_at_h4([], 100, at(14, 21)) is :driving(_, :depot)
  expect job_at_h4([], 0, at(9, 0)) is :driving(_, :depot)
}

test "a blocked street is put off, and waited for only if it will reopen in time" {
  in_time = blocked(:gas_street, at(14, 7))
  too_late = blocked(:gas_street, at(14, 8))
  expect job_at_h4([:gas_street, :coal_yard], 100, at(9, 0), in_time)
    is :lifting(:coal_yard, :h4, _)
  expect job_at_h4([:gas_street], 100, at(9, 0), in_time) == :waiting
  expect job_at_h4([:gas_street], 100, at(9, 0), too_late) is :driving(_, :tip)
}

test "a crew has time for a street up to the very minute, however few bins are left" {
  bins = each(1, 5, 9)
  conditions = Conditions {}
  for junction in Junction.all {
    for stop in Street.all.map(street => Stop { street, bins }) {
      early = Driver { now: 0, blocked: [], junction, load: 0, round: [], conditions }
      last = conditions.closing - (early.minutes_to_clear(stop) else panic("nothing is blocked"))
      expect Driver { ..early, now: last }.has_time_for(stop)
      expect not Driver { ..early, now: last + 1 }.has_time_for(stop)
    }
  }
}

fn job_at_market(round: [Street], aim: Street?, now: Int) -> Job {
  stops = round.map(street => Stop { street, bins: 40 })
  conditions = Conditions {}
  Driver { now, blocked: [], junction: :market, load: 0, round: stops, conditions, aim }.next_job()
}

test "a crew keeps to the street that it set out for, while that's still its own" {
  round = [Street.cheapside, :ferry_lane]
  expect job_at_market(round, none, at(9, 0)) is :driving(_, :street(:cheapside))
  expect job_at_market(round, :ferry_lane, at(9, 0)) is :driving(_, :street(:ferry_lane))
  expect job_at_market([:cheapside], :ferry_lane, at(9, 0)) is :driving(_, :street(:cheapside))
}

// With Town Bridge shut, Ferry Lane takes 40 minutes by way of Iron Bridge. Once it reopens, the
// street's other end is nearer, but starting there takes 41.
test "a crew keeps to the far end of its street, if there's no time to start at the near one" {
  expect job_at_market([:ferry_lane], :ferry_lane, at(13, 50)) is :driving(_, :street(:ferry_lane))
  expect job_at_market([:ferry_lane], :ferry_lane, at(13, 51)) is :driving(_, :depot)
}
