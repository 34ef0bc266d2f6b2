// The morning after. Unlike a forecast, a review knows how the day really went, and it searches for
// the last minutes at which a handover would have worked.
import ./clock { Minute }
import ./events { Call, Event }
import ./forecast { Forecast, Status }
import ./replay { every_minute }
import ./town { Crew, Street }
import ./world { World }

// `last_call` is the latest handover that would have saved this street by itself.
pub data Miss { street: Street, last_call: Call? }

// Handovers that would have saved every missed street, if they had all been made at this minute.
pub data Rescue { at: Minute, calls: List<Call> }

// A stretch of time for which the wall showed a street as amber or red. It ends just before
// `until`.
pub data Warning { street: Street, status: Status, from: Minute, until: Int }

pub data Review { misses: List<Miss>, rescue: Rescue?, warnings: List<Warning> }

pub fn Review.count_at(self, minute: Int, status: Status) -> Int {
  @warnings.count(warning => warning.status == status and warning.from <= minute < warning.until)
}

pub fn review(day: [Event]) -> Review {
  worlds = every_minute(day)
  missed = worlds[worlds.size - 1].uncollected()
  search = Search { day: day.sorted_by(event => event.at), worlds, missed }
  misses = missed.map(street => Miss {
    street,
    last_call: search.last_rescue([street], clock.usual_closing)?.calls.first(),
  })

  // They can't all be saved once one of them can't be.
  latest = misses.map(miss => miss.last_call?.at else 0).min() else 0
  Review { misses, rescue: search.last_rescue(missed, latest), warnings: warnings_in(worlds) }
}

// They come in the order in which they began.
fn warnings_in(worlds: [World]) -> List<Warning> {
  var warnings = List<Warning>()
  for minute in clock.day_start..=clock.day_end {
    forecast = Forecast(worlds[minute - clock.day_start])
    for street in Street.all {
      status = forecast.status(street)
      if status is :collected | :on_course { continue }
      ongoing =
        warnings.find_where(it => (it.street, it.status, it.until) == (street, status, minute))
      if ongoing is some(index) {
        warnings[index].until += 1
      } else {
        warnings.push(Warning { street, status, from: minute, until: minute + 1 })
      }
    }
  }

  warnings
}

type Search { day: List<Event>, worlds: [World], missed: [Street] }

fn Search.last_rescue(self, streets: [Street], latest: Int) -> Rescue? {
  for minute in reverse clock.day_start..=latest {
    if @share_out(@worlds[minute - clock.day_start], streets) is some(calls) {
      return Rescue { at: minute, calls }
    }
  }

  none
}

// Gives each street in turn to a crew that can take it, and backs up when one has no taker.
fn Search.share_out(self, world: World, streets: [Street]) -> List<Call>? {
  street = streets.first() else return []
  for crew in Crew.all {
    if not world.can_hand_over(street, crew) { continue }
    trial = world.with_handover(street, crew)
    if @gets_through(trial, crew) and @share_out(trial, streets[1..]) is some(rest) {
      return [Call { at: world.now, street, crew }] + rest
    }
  }

  none
}

// Whether a crew would tip all that it lifts, and leave no streets but those of its own that it
// left on the day.
fn Search.gets_through(self, world: World, crew: Crew) -> Bool {
  later = @day[@day.partition_point(event => event.at <= world.now)..]
  ending = world.ending_in_hindsight(later, crew)
  ending.load == 0 and ending.left.all(street => street.crew == crew and @missed.has(street))
}
