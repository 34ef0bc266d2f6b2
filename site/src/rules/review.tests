import ./clock { at, day_end }
import ./replay { Replay, replay }
import ./shifts { Shift }
import ./world { Span }

fn review_of(shift: Shift) -> Review { review(shifts.record(shift)) }

fn rescue_of(shift: Shift) -> Rescue {
  review_of(shift).rescue else panic("every shift can be saved")
}

// These helpers replay whole days, and so share none of the search's short cuts.
fn missed_with(shift: Shift, calls: [Call]) -> List<Street> {
  replay(shifts.record(shift) + calls.map(call => call.event()), day_end).world.uncollected()
}

fn saves(shift: Shift, calls: [Call]) -> Bool {
  ending = replay(shifts.record(shift) + calls.map(call => call.event()), day_end).world
  missed = missed_with(shift, [])
  calls.all(call => ending.bins_left(call.street) == 0 and ending.ledger.load(call.crew) == 0)
    and ending.uncollected().all(street => missed.has(street))
}

expect review([]) == Review { misses: [], rescue: none, warnings: [] }

test "each recorded day is lost at its known minute, and has its known last calls" {
  (shift, lost_at, last_calls) = each(
    (Shift.hose, "12:43", "13:34 13:36 13:45 13:40 13:35 13:32 13:25 13:29 13:31 13:43 13:38"),
    (:bridge, "12:47", "13:16 13:14 13:13 13:18"),
    (:holiday, "12:23", "13:41 13:41 12:46 13:41"),
    (:gale, "11:48", "12:16 12:16 12:21"),
  )
  found = review_of(shift)
  calls = found.misses.filter_map(miss => miss.last_call)
  expect found.rescue.map(rescue => clock.time_text(rescue.at)) == lost_at
  expect calls.map(call => clock.time_text(call.at)).join(" ") == last_calls
}

test "a rescue leaves no street uncollected" {
  shift = each(Shift.all)
  rescue = rescue_of(shift)
  expect rescue.calls.map(call => call.street) == missed_with(shift, [])
  expect rescue.calls.all(call => call.at == rescue.at)
  expect saves(shift, rescue.calls) and missed_with(shift, rescue.calls).is_empty()
}

test "a last call saves its street, and no later handover does" {
  shift = each(Shift.all)
  for miss in review_of(shift).misses {
    last = miss.last_call else panic("every street can be saved")
    expect last.street == miss.street and saves(shift, [last])
    for later in last.at + 1..=day_end {
      expect not Crew.all.any(crew => saves(shift, [Call { at: later, street: miss.street, crew }]))
    }
  }
}

// A search only borrows its towns, so it's passed to the check and can't be returned.
fn with_search(shift: Shift, check: fn(Search, Rescue)) {
  day = shifts.record(shift)
  worlds = every_minute(day)
  check(Search { day, worlds, missed: missed_with(shift, []) }, rescue_of(shift))
}

// Adds each set of missed streets that a crew could take, as a bit for each street. It builds
// them up in every order, where the search tries just one.
fn add_loads(search: Search, world: World, crew: Crew, taken: Int, edit loads: Set<Int>) {
  if loads.has(taken) { return }
  _ = loads.add(taken)
  for index, street in search.missed {
    if not world.can_hand_over(street, crew) { continue }
    trial = world.with_handover(street, crew)
    if search.gets_through(trial, crew) {
      add_loads(search, trial, crew, taken | (1 << index), edit loads)
    }
  }
}

fn can_all_be_saved(search: Search, minute: Int) -> Bool {
  covers_every_street(search, Crew.all.map(crew => {
    var loads = Set<Int>()
    add_loads(search, search.worlds[minute - clock.day_start], crew, 0, edit loads)
    loads
  }))
}

fn covers_every_street(search: Search, loads_by_crew: [Set<Int>]) -> Bool {
  var covered = Set.of([0])
  for loads in loads_by_crew {
    var together = Set<Int>()
    for others in covered {
      for load in loads { _ = together.add(others | load) }
    }

    covered = together
  }

  covered.has((1 << search.missed.size) - 1)
}

// The card says "until then", and names the crews.
test "at any minute before a rescue, the same crews could have saved every street" {
  set_time_limit(120s)
  with_search(each(Shift.all), (search, rescue) => {
    crews = Crew.all.filter(crew => rescue.calls.any(call => call.crew == crew))
    for world in search.worlds[..rescue.at - clock.day_start] {
      expect can_share_out(search, world, search.missed, crews)
    }
  })
}

fn can_share_out(search: Search, world: World, streets: [Street], crews: [Crew]) -> Bool {
  street = streets.first() else return true
  crews.any(crew => {
    trial = world.with_handover(street, crew)
    world.can_hand_over(street, crew)
      and search.gets_through(trial, crew)
      and can_share_out(search, trial, streets[1..], crews)
  })
}

test "at any minute after a rescue, no way of sharing out the streets saves them all" {
  set_time_limit(120s)
  with_search(each(Shift.all), (search, rescue) => {
    expect can_all_be_saved(search, rescue.at)
    for later in rescue.at + 1..=day_end { expect not can_all_be_saved(search, later) }
  })
}

// Like add_loads, but each further street is handed over only as the crew finishes one. So it's
// the supervisor who picks their order, and not the crew.
fn add_loads_in_turn(search: Search, world: World, crew: Crew, taken: Int, edit loads: Set<Int>) {
  _ = loads.add(taken)
  later = search.day.filter(event => event.at > world.now)
  for index, street in search.missed {
    if not world.can_hand_over(street, crew) { continue }
    trial = world.with_handover(street, crew)
    if not search.gets_through(trial, crew) { continue }
    for span in live_on(trial, later, day_end).spans {
      if span.crew == crew and span.job is :lifting(_, _, _) and span.is_finished {
        then = live_on(trial, later, span.until).world
        add_loads_in_turn(search, then, crew, taken | (1 << index), edit loads)
      }
    }
  }
}

fn live_on(take world: World, later: [Event], minute: Int) -> Replay {
  var spans = List<Span>()
  heard = later.filter(event => event.at <= minute)
  for event in heard {
    spans.append(world.run_until(event.at))
    world.hear(event.news)
  }

  spans.append(world.run_until(minute))
  Replay { world, heard, spans }
}

// Each crew can get its first call in any of these towns.
fn can_all_be_saved_in_turn(search: Search, worlds: [World]) -> Bool {
  covers_every_street(search, Crew.all.map(crew => {
    var loads = Set<Int>()
    for world in worlds { add_loads_in_turn(search, world, crew, 0, edit loads) }
    loads
  }))
}

test "after a rescue, handing the streets over one at a time doesn't save them all, in any order" {
  set_time_limit(240s)
  with_search(each(Shift.all), (search, rescue) => {
    worlds = search.worlds[rescue.at - clock.day_start..]
    expect not can_all_be_saved_in_turn(search, worlds[1..])
    expect can_all_be_saved_in_turn(search, worlds[..1])
  })
}

test "Monday isn't called lost while calls made one at a time would still save every street" {
  calls = [
    Call { at: at(12, 43), street: :falcon_way, crew: :birch },
    Call { at: at(12, 43), street: :friars_walk, crew: :cedar },
    Call { at: at(12, 43), street: :weir_lane, crew: :damson },
    Call { at: at(13, 6), street: :archer_row, crew: :cedar },
    Call { at: at(13, 17), street: :beacon_rise, crew: :birch },
    Call { at: at(13, 21), street: :herons_reach, crew: :damson },
    Call { at: at(13, 28), street: :keep_street, crew: :cedar },
    Call { at: at(13, 32), street: :tower_hill, crew: :birch },
    Call { at: at(13, 46), street: :abbey_road, crew: :cedar },
    Call { at: at(13, 47), street: :well_street, crew: :birch },
    Call { at: at(13, 51), street: :chapel_row, crew: :damson },
  ]
  expect saves(:hose, calls) and missed_with(:hose, calls).is_empty()
  expect review_of(:hose).rescue?.at == at(12, 43)
}

// The lost minute counts only calls made at once, and the page's words allow for this.
test "passing a street on a second time can beat the search" {
  calls = [
    Call { at: at(12, 24), street: :tanner_row, crew: :damson },
    Call { at: at(12, 24), street: :dyers_lane, crew: :damson },
    Call { at: at(12, 24), street: :gas_street, crew: :alder },
    Call { at: at(12, 30), street: :silver_street, crew: :birch },
    Call { at: at(12, 59), street: :dyers_lane, crew: :cedar },
    Call { at: at(13, 1), street: :well_street, crew: :damson },
  ]
  expect review_of(:holiday).rescue?.at == at(12, 23)
  expect saves(:holiday, calls) and missed_with(:holiday, calls).is_empty()
}

// The fitter gives up at 12:10. From the depot, Cedar needs 9 minutes to reach Keep Street, 18 for
// the bins that Alder left, and 29 to reach the tip, so it has to be told by 13:34.
test "Keep Street goes amber when the fitter gives up, and red after its last call" {
  monday = review_of(:hose)
  expect monday.misses[0].last_call == Call { at: at(13, 34), street: :keep_street, crew: :cedar }
  expect monday.warnings.filter(warning => warning.street == :keep_street) == [
    Warning { street: :keep_street, status: :amber, from: at(12, 10), until: at(13, 35) },
    Warning { street: :keep_street, status: :red, from: at(13, 35), until: day_end + 1 },
  ]
}

test "a day that nobody could have saved has no rescue and no last calls" {
  lost = review([
    Event { at: clock.day_start, news: :blockage(:street(:gas_street), events.out_for_the_day) },
  ])
  expect lost.rescue is none and lost.misses == [Miss { street: :gas_street, last_call: none }]
}
