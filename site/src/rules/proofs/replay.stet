// Why skipping to a minute gives the same town as living through each one.
part of replay

// A diary has the town at each minute up to the last, and each follows from the one before.
spec fn is_diary(worlds: [World], morning: World, day: [Event], last: Int) -> Bool {
  worlds.size > last - day_start and every minute in day_start..last + 1 {
    is_next(
      town_before(minute, worlds, morning),
      worlds[minute - day_start],
      due_at(minute, day),
      minute,
    )
  }
}

spec fn town_before(minute: Int, worlds: [World], morning: World) -> World {
  worlds.get(minute - day_start - 1) else morning
}

spec fn due_at(minute: Int, day: [Event]) -> [Event] {
  claim result.size <= day.size

  day.filter(event => event.at == minute)
}

// Time passes until this minute, and then its events are heard.
spec fn is_next(before: World, after: World, due: [Event], minute: Int) -> Bool {
  opaque

  after.now == minute and any untold: World {
    untold.now == minute and before.leads_to(untold) and is_told(untold, due, after)
  }
}

spec fn is_told(untold: World, due: [Event], after: World) -> Bool {
  identical(told(untold, due), after) and (due.size > 0 or identical(after, untold))
}

// With no more news, this town would become the one that any diary has just before this minute.
spec fn is_in_step(world: World, minute: Int, morning: World, day: [Event], last: Int) -> Bool {
  opaque

  every worlds: List<World> {
    if is_diary(worlds, morning, day, last) { world.leads_to(town_before(minute, worlds, morning)) }
  }
}

proof fn a_minute_passes(before: World, untold: World, after: World, day: [Event], minute: Int) {
  require day.size <= Size.max_items()
  require untold.now == minute and after.now == minute and before.leads_to(untold)
  require is_told(untold, due_at(minute, day), after)
  claim is_next(before, after, due_at(minute, day), minute)
}

proof fn later_events_are_ignored(worlds: [World], morning: World, day: [Event], last: Minute) {
  require day.size <= Size.max_items()

  spec known = day.filter(event => event.at <= last)
  claim if is_diary(worlds, morning, day, day_end) { is_diary(worlds, morning, known, last) }

  prove every minute in day_start..last + 1 {
    identical(due_at(minute, known), due_at(minute, day))
  } by {
    the_same_are_due(day, minute, last)
  }
}

proof fn the_same_are_due(day: [Event], minute: Int, last: Minute) {
  require minute <= last
  claim due_at(minute, day.filter(event => event.at <= last)) == due_at(minute, day)
}

proof fn skips_a_quiet_minute(
  world: World,
  minute: Minute,
  morning: World,
  day: [Event],
  last: Minute,
) {
  require day.size <= Size.max_items()
  require minute <= last and is_in_step(world, minute, morning, day, last)
  require due_at(minute, day).size == 0
  claim is_in_step(world, minute + 1, morning, day, last)

  prove every worlds: List<World> {
    if is_diary(worlds, morning, day, last) {
      world.leads_to(town_before(minute + 1, worlds, morning))
    }
  } by {
    before = town_before(minute, worlds, morning)
    after = worlds[minute - day_start]
    leads_on(world, before, after)
  }
}

proof fn stops_in_step(
  world: World,
  untold: World,
  ahead: World,
  minute: Minute,
  morning: World,
  day: [Event],
  last: Minute,
) {
  require day.size <= Size.max_items()
  require minute <= last and is_in_step(world, minute, morning, day, last)
  require world.leads_to(untold) and untold.now == minute
  require identical(told(untold, due_at(minute, day)), ahead)
  claim is_in_step(ahead, minute + 1, morning, day, last)
  claim if identical(ahead, untold) { is_in_step(world, minute + 1, morning, day, last) }

  leads_to_itself(ahead)
  prove every worlds: List<World> {
    if is_diary(worlds, morning, day, last) {
      identical(ahead, town_before(minute + 1, worlds, morning))
    }
  } by {
    before = town_before(minute, worlds, morning)
    prove every lived: World {
      if lived.now == minute and before.leads_to(lived) { identical(lived, untold) }
    } by {
      leads_on(world, before, lived)
      leads_to_just_one(world, lived, untold)
    }
  }
}

proof fn ends_in_step(world: World, end: World, morning: World, day: [Event], last: Minute) {
  require day.size <= Size.max_items()
  require is_in_step(world, last + 1, morning, day, last)
    and world.leads_to(end)
    and end.now == last
  claim every worlds: List<World> {
    if is_diary(worlds, morning, day, last) { identical(end, worlds[last - day_start]) }
  } by {
    lived = worlds[last - day_start]
    leads_to_just_one(world, end, lived)
  }
}
