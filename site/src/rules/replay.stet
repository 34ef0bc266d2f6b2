// Every moment is rebuilt from the morning, using only the events up to then. Nothing is carried
// over from the moment that was shown before, so it can't matter how anyone got here.
import ./clock { Minute }
import ./events { Event }
import ./world { Span, World }

// The town at one minute, with all that has been heard and done so far.
pub data Replay { world: World, heard: List<Event>, spans: List<Span> }

pub fn replay(day: [Event], minute: Minute) -> Replay {
  play(day.filter(event => event.at <= minute), minute)
}

fn play(known: [Event], minute: Minute) -> Replay {
  var world = World(), heard = List<Event>(), spans = List<Span>()
  for event in known.sorted_by(it => it.at) {
    // A handover that came to nothing leaves no trace, not even a break in the spans.
    var ahead = copy world
    meanwhile = ahead.run_until(event.at)
    if not ahead.is_news(event.news) { continue }

    world = ahead
    world.hear(event.news)
    spans.append(meanwhile)
    heard.push(copy event)
  }

  spans.append(world.run_until(minute))
  Replay { world, heard, spans }
}

// The town at each minute from the day's start to its end, which is quicker than replaying each.
pub fn every_minute(day: [Event]) -> List<World> {
  var world = World(), worlds = List<World>()
  for minute in clock.day_start..=clock.day_end {
    _ = world.run_until(minute)
    for event in day {
      if event.at == minute { world.hear(event.news) }
    }

    worlds.push(copy world)
  }

  worlds
}
