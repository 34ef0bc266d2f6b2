import ./clock { at, day_end }
import ./replay { replay }
import ./shifts { Shift }

fn review_of(shift: Shift) -> Review { review(shifts.record(shift)) }

// These tests replay whole days, and so share none of the search's short cuts.
fn missed_with(shift: Shift, calls: [Call]) -> List<Street> {
  replay(shifts.record(shift) + calls.map(call => call.event()), day_end).world.uncollected()
}

fn saves(shift: Shift, calls: [Call]) -> Bool {
  ending = replay(shifts.record(shift) + calls.map(call => call.event()), day_end).world
  missed = missed_with(shift, [])
  calls.all(call => ending.bins_left(call.street) == 0 and ending.ledger.load(call.crew) == 0)
    and ending.uncollected().all(street => missed.has(street))
}

expect review([]) == Review { misses: [], rescue: none, warnings: [] }

test "a rescue leaves no street uncollected" {
  shift = each(Shift.all)
  rescue = review_of(shift).rescue else panic("every shift can be saved")
  expect rescue.calls.map(call => call.street) == missed_with(shift, [])
  expect rescue.calls.all(call => call.at == rescue.at)
  expect saves(shift, rescue.calls) and missed_with(shift, rescue.calls).is_empty()
}

test "a last call saves its street, and no later handover does" {
  shift = each(Shift.all)
  for miss in review_of(shift).misses {
    last = miss.last_call else panic("every street can be saved")
    expect last.street == miss.street and saves(shift, [last])
    for later in last.at + 1..=day_end {
      expect not Crew.all.any(crew => saves(shift, [Call { at: later, street: miss.street, crew }]))
    }
  }
}

// Monday has too many streets to try in every way.
test "a minute after a rescue, no way of sharing out the streets saves them all" {
  shift = each(Shift.bridge, Shift.holiday, Shift.gale)
  rescue = review_of(shift).rescue else panic("every shift can be saved")
  for choice in 0..Crew.all.size.pow(rescue.calls.size) {
    calls = List.filled_by(rescue.calls.size, index => Call {
      at: rescue.at + 1,
      street: rescue.calls[index].street,
      crew: Crew.all[choice / Crew.all.size.pow(index) % Crew.all.size],
    })

    expect not saves(shift, calls)
  }
}

// The fitter gives up at 12:10. From the depot, Cedar needs 9 minutes to reach Keep Street, 18 for
// the bins that Alder left, and 29 to reach the tip, so it has to be told by 13:34.
test "Keep Street goes amber when the fitter gives up, and red after its last call" {
  monday = review_of(:hose)
  expect monday.misses[0].last_call == Call { at: at(13, 34), street: :keep_street, crew: :cedar }
  expect monday.warnings.filter(warning => warning.street == :keep_street) == [
    Warning { street: :keep_street, status: :amber, from: at(12, 10), until: at(13, 35) },
    Warning { street: :keep_street, status: :red, from: at(13, 35), until: day_end + 1 },
  ]
}

test "a day that nobody could have saved has no rescue and no last calls" {
  lost =
    review([Event { at: clock.day_start, news: :blockage(:street(:gas_street), events.tomorrow) }])
  expect lost.rescue is none and lost.misses == [Miss { street: :gas_street, last_call: none }]
}
