// The days, briefings and calls that the rules' tests share.
import random { Rng }
import ./briefing { Briefing }
import ./clock { Minute, at, day_start }
import ./events { Call, Event }
import ./forecast { Forecast }
import ./routes
import ./shifts { Shift }
import ./town { Crew, Street }

pub const alder_is_out: List<Event> = [
  Event { at: at(6, 30), news: :breakdown(:alder, events.out_for_the_day) },
]

pub fn known_at(shift: Shift, minute: Minute, calls: [Call] = []) -> Briefing {
  Briefing(shifts.record(shift), calls, minute)
}

pub fn call_at(hour: Int, minute: Int, street: Street, crew: Crew) -> Call {
  Call { at: at(hour, minute), street, crew }
}

// With these, Monday has thirteen amber streets at 12:10.
pub const two_more_for_alder: List<Call> = [
  call_at(7, 45, :lark_rise, :alder),
  call_at(7, 45, :elm_grove, :alder),
]

pub fn amber_streets(known: Briefing) -> List<Street> {
  colors = Forecast(known.world())
  Street.all.filter(street => colors.status(street) == :amber)
}

// She hands streets about at random, half of them at the very minute that she asks.
fn with_random_calls(known: Briefing, count: Int, edit rng: Rng) -> Briefing {
  var meddled = copy known
  for _ in 0..count {
    minute = if rng.chance(0.5) {
      known.minute
    } else {
      max(known.minute - rng.below(90), day_start)
    }

    street = rng.choice(known.world().uncollected()) else break
    crew = rng.choice(Crew.all.filter(it => routes.is_neighbor(it, street))) else break
    meddled = meddled.with_calls([Call { at: minute, street, crew }])
  }

  meddled
}

// The first of some random minutes that has amber streets, but few enough for the model.
pub fn small_problem(day: [Event], edit rng: Rng) -> Briefing? {
  for _ in 0..12 {
    minute = at(8, 0) + rng.below(350)
    known = with_random_calls(Briefing(day, [], minute), rng.below(8), edit rng)
    if 1 <= amber_streets(known).size <= 4 { return known }
  }

  none
}
