// All that the wall shows of one version of a day, at one minute.
import ./clock { Minute }
import ./events { Event }
import ./finishes { Projection }
import ./forecast { Forecast }
import ./replay { replay }
import ./town { Crew }
import ./world { Span, World }

pub data Scene {
  world: World,
  heard: List<Event>,
  spans: List<Span>,
  forecast: Forecast,
  projections: List<Projection>,
}

pub fn Scene.new(day: [Event], minute: Minute) -> Scene {
  replay.Replay { world, heard, spans } = replay(day, minute)
  projections = Crew.all.map(crew => finishes.projection(world, crew))
  Scene { forecast: Forecast(world), projections, world, heard, spans }
}

// Two days that are alike up to some minute look the same at that minute, forecasts and all,
// however differently they go on.
pub proof fn forecasts_use_only_the_past(day: [Event], other_day: [Event], minute: Minute) {
  require identical(
    day.filter(event => event.at <= minute),
    other_day.filter(event => event.at <= minute),
  )
  claim if Scene(day, minute) returns one and Scene(other_day, minute) returns other {
    identical(one, other)
  }
}
