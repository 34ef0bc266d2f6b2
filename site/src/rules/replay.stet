// Every moment is rebuilt from the morning, using only the events up to then. Nothing is carried
// over from the moment that was shown before, so it can't matter how anyone got here.
import ./clock { Minute, day_end, day_start }
import ./events { Event }
import ./world { Span, World, leads_on, leads_to_itself, leads_to_just_one, told }

part proofs/replay

// The town at one minute, with all that has been heard and done so far.
pub data Replay { world: World, heard: List<Event>, spans: List<Span> }

pub fn replay(day: [Event], minute: Minute) -> Replay {
  play(World(), day.filter(event => event.at <= minute), minute)
}

// The town at each minute from the day's start to its end, which is quicker than replaying each.
pub fn every_minute(day: [Event]) -> List<World> { live_through(World(), day) }

// The boards skip to a minute, and the hindsight search lives through each one. They see one town.
pub proof fn skipping_is_living_through(day: [Event], minute: Minute) {
  claim if every_minute(day) returns worlds and replay(day, minute) returns skipped {
    identical(skipped.world, worlds[minute - day_start])
  }

  later_events_are_ignored(every_minute(day), World(), day, minute)
}

// This stops only at the minutes that have news.
fn play(morning: World, known: [Event], last: Minute) -> Replay {
  proved require morning.now == day_start
  claim every worlds: List<World> {
    if is_diary(worlds, morning, known, last) { identical(result.world, worlds[last - day_start]) }
  }

  var world = copy morning, heard = List<Event>(), spans = List<Span>()
  for minute in day_start..last + 1 {
    // Left to itself, this town would become the one that has lived through every minute so far.
    invariant world.now <= min(minute, last) and is_in_step(world, minute, morning, known, last)

    if not known.any(event => event.at == minute) {
      proof skips_a_quiet_minute(world, minute, morning, known, last)
      continue
    }

    var ahead = copy world
    meanwhile = ahead.run_until(minute)
    spec untold = ahead
    news = ahead.hear_all(known.filter(event => event.at == minute))
    proof stops_in_step(world, untold, ahead, minute, morning, known, last)

    // A handover that came to nothing leaves no trace, not even a break in the spans.
    if news.is_empty() { continue }
    world = ahead
    heard.append(news)
    spans.append(meanwhile)
  }

  spec at_last_news = world
  spans.append(world.run_until(last))
  proof ends_in_step(at_last_news, world, morning, known, last)
  Replay { world, heard, spans }
}

fn live_through(morning: World, day: [Event]) -> List<World> {
  proved require morning.now == day_start
  claim is_diary(result, morning, day, day_end)

  var world = copy morning, worlds = List<World>()
  for minute in day_start..day_end + 1 {
    invariant worlds.size == minute - day_start and is_diary(worlds, morning, day, minute - 1)
    invariant world.now <= minute and identical(world, town_before(minute, worlds, morning))

    spec before = world
    _ = world.run_until(minute)
    spec untold = world
    _ = world.hear_all(day.filter(event => event.at == minute))
    proof a_minute_passes(before, untold, world, day, minute)
    worlds.push(copy world)
  }

  worlds
}
