// A generated List<Event> is short, and its times crowd at the ends of the day, so it seldom cuts a
// crew off or brings one up against closing time. These days do both.
import random { Rng }
import ./clock { day_end, day_start }
import ./events { Event, News }
import ./town { Crew, Link, Street }

// Each test that takes a seed tries this many days with it.
const days_a_seed = 4

pub fn troubled_days(seed: Int) -> List<List<Event>> {
  var rng = random.new(seed)
  List.filled_by(days_a_seed, _ => List.filled_by(rng.below(24), _ => some_event(edit rng)))
}

fn some_event(edit rng: Rng) -> Event {
  at = day_start + rng.below(day_end - day_start + 1)
  Event { at, news: some_news(edit rng, at) }
}

fn some_news(edit rng: Rng, now: Int) -> News {
  crew = Crew.all[rng.below(Crew.all.size)]
  street = Street.all[rng.below(Street.all.size)]
  until = if rng.chance(0.2) { events.out_for_the_day } else { now + rng.below(200) }
  match rng.below(16) {
    0..=2 => :breakdown(crew, until)
    3..=6 => :blockage(:street(street), until)
    7..=8 => :blockage(:link(Link.all[rng.below(Link.all.size)]), until)
    9 => :heavy_bins(crew, 1 + rng.below(40))
    10 => :tip_queue(rng.below(46))
    11 => :tip_closing(min(now + rng.below(200), clock.usual_closing))
    else => :handover(street, crew)
  }
}
