// The morning after. Unlike a forecast, a review knows how the day really went, and it searches for
// the last minutes at which a handover would have worked.
import ./clock { Minute }
import ./events { Event }
import ./forecast { Forecast, Status }
import ./replay { replay }
import ./town { Crew, Street }
import ./world { World }

pub data Call { at: Minute, street: Street, crew: Crew }

pub fn Call.event(self) -> Event { Event { at: @at, news: :handover(@street, @crew) } }

// `last_call` is the latest handover that would have saved this street by itself.
pub data Miss { street: Street, last_call: Call? }

// Handovers that would have saved every missed street, if they had all been made at this minute.
pub data Rescue { at: Minute, calls: List<Call> }

// A stretch of time for which the wall showed a street as amber or red. It ends just before
// `until`.
pub data Warning { street: Street, status: Status, from: Minute, until: Int }

pub data Review { misses: List<Miss>, rescue: Rescue?, warnings: List<Warning> }

pub fn Review.count_at(self, minute: Int, status: Status) -> Int {
  @warnings.count(warning => warning.status == status and warning.from <= minute < warning.until)
}

pub fn review(day: [Event]) -> Review {
  missed = replay(day, clock.day_end).world.uncollected()
  misses = missed.map(street => Miss {
    street,
    last_call: last_rescue(day, missed, [street])?.calls.first(),
  })

  Review { misses, rescue: last_rescue(day, missed, missed), warnings: warnings_in(day) }
}

// They come in the order in which they began.
fn warnings_in(day: [Event]) -> List<Warning> {
  var warnings = List<Warning>()
  for minute in clock.day_start..=clock.day_end {
    forecast = Forecast(replay(day, minute).world)
    for street in Street.all {
      status = forecast.status(street)
      if status is :collected | :on_course { continue }
      ongoing =
        warnings.find_where(it => (it.street, it.status, it.until) == (street, status, minute))
      if ongoing is some(index) {
        warnings[index].until += 1
      } else {
        warnings.push(Warning { street, status, from: minute, until: minute + 1 })
      }
    }
  }

  warnings
}

fn last_rescue(day: [Event], missed: [Street], wanted: [Street]) -> Rescue? {
  if wanted.is_empty() { return none }
  for minute in reverse clock.day_start..=clock.usual_closing {
    later = day.filter(event => event.at > minute).sorted_by(event => event.at)
    if Hindsight { minute, later, missed }.share_out(replay(day, minute).world, wanted)
        is some(calls) {
      return Rescue { at: minute, calls }
    }
  }

  none
}

// One minute of a day, with what happened after it.
type Hindsight { minute: Minute, later: [Event], missed: [Street] }

// Gives each street in turn to a crew that can take it, and backs up when one has no taker.
fn Hindsight.share_out(self, world: World, streets: [Street]) -> List<Call>? {
  street = streets.first() else return []
  for crew in Crew.all {
    if not world.can_hand_over(street, crew) { continue }
    trial = world.with_handover(street, crew)
    if not @gets_through(trial, crew) { continue }
    if @share_out(trial, streets[1..]) is some(rest) {
      return [Call { at: @minute, street, crew }] + rest
    }
  }

  none
}

// Whether a crew would tip all that it lifts, and leave no streets but those of its own that it
// left on the day.
fn Hindsight.gets_through(self, world: World, crew: Crew) -> Bool {
  outlook = world.outlook_given(@later, crew)
  outlook.load == 0 and outlook.left.all(street => street.crew == crew and @missed.has(street))
}
