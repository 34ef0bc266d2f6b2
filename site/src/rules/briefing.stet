// All that advice may go on: the news and her calls up to one minute. No later one can be put in.
import ./clock { Minute }
import ./events { Call, Event }
import ./replay { replay }
import ./world { World }

pub type Briefing {
  pub readonly minute: Minute,
  pub readonly news: List<Event>,
  pub readonly calls: List<Call>,
}
  claim every event in @news { event.at <= @minute }
  claim every call in @calls { call.at <= @minute }

pub fn Briefing.new(day: [Event], calls: [Call], minute: Minute) -> Briefing {
  claim result.minute == minute
  claim every event: Event {
    result.news.has(event) == (day.has(event) and event.at <= minute)
  }

  claim every call: Call {
    result.calls.has(call) == (calls.has(call) and call.at <= minute)
  }

  Briefing {
    minute,
    news: day.filter(event => event.at <= minute),
    calls: calls.filter(call => call.at <= minute),
  }
}

pub fn Briefing.world(self) -> World {
  replay(@news + @calls.map(call => call.event()), @minute).world
}

// The town once this minute's news is in, but none of this minute's calls.
pub fn Briefing.world_before_calls(self) -> World {
  Briefing(@news, @calls.filter(call => call.at < @minute), @minute).world()
}

// What she'd know at a later minute, if there were no more news or calls.
pub fn Briefing.after_waiting(self, minute: Minute) -> Briefing { Briefing(@news, @calls, minute) }

// What she'd know once she had made these calls by hand.
pub fn Briefing.with_calls(self, made: [Call]) -> Briefing {
  Briefing(@news, events.with_calls(@calls, made), @minute)
}
