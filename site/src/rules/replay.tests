import ./clock { at, day_end }
import ./ledger { Totals }
import ./town { Crew, Street }

// Alder drives 6 minutes to Bailey Road, which has 71 bins. It lifts 4 a minute, of 14 kg each.
test "a truck's load climbs as it works along a street" {
  expect replay([], at(6, 36)).world.ledger.load(:alder) == 0
  expect replay([], at(6, 46)).world.ledger.load(:alder) == 560
  expect replay([], at(6, 53)).world.bins_left(:bailey_road) == 3
  expect replay([], at(6, 54)).world.holder(:bailey_road) is none
}

test "on a quiet day, every bin is tipped and every truck goes home" {
  world = replay([], day_end).world
  kg = Street.all.sum(street => street.bins) * 14
  expect world.uncollected().is_empty()
  expect world.ledger.totals() == Totals { collected: kg, aboard: 0, tipped: kg }
  expect Crew.all.all(crew => world.job(crew) == :parked)
}

test "a breakdown stops a truck until the latest estimate" {
  day = [
    Event { at: at(6, 46), news: :breakdown(:alder, at(7, 0)) },
    Event { at: at(7, 0), news: :breakdown(:alder, at(8, 0)) },
  ]
  expect replay(day, at(7, 59)).world.job(:alder) == :broken_down
  expect replay(day, at(8, 0)).world.ledger.load(:alder) == 560
  expect replay(day, at(8, 1)).world.ledger.load(:alder) == 616
}

test "heavy bins count from the next street on" {
  ledger = replay([Event { at: at(6, 46), news: :heavy_bins(:alder, 20) }], at(8, 0)).world.ledger
  expect ledger.collected_from(:bailey_road) == 71 * 14
  expect ledger.collected_from(:moat_lane) == 75 * 20
  expect ledger.collected_from(:sheep_street) == 66 * 14
}

test "skipping to a minute gives the same town as living through each one" (
  day: List<Event>,
  minute: Minute,
) {
  expect every_minute(day)[minute - clock.day_start] == replay(day, minute).world
}

test "each street is collected or on just one round" (day: List<Event>, minute: Minute) {
  world = replay(day, minute).world
  rounds = Crew.all.flat_map(crew => world.truck(crew).round)
  expect rounds.sorted_by(street => Int(street)) == world.uncollected()
}

test "a truck's spans follow on, with no jump in time or load" (day: List<Event>, crew: Crew) {
  var now = clock.day_start, load = 0
  for span in replay(day, day_end).spans.filter(span => span.crew == crew) {
    expect (span.from, span.load_before) == (now, load) and span.until > now
    (now, load) = (span.until, span.load_after)
  }

  expect now == day_end
}

test "the tip lets no truck in after closing" (closing: events.ClosingTime, heard_at: Minute) {
  spans = replay([Event { at: heard_at, news: :tip_closing(closing) }], day_end).spans
  expect spans.all(span => span.job != :tipping or span.from <= max(closing, heard_at))
}

fn tipped_by(world: World, crew: Crew) -> Int {
  world.ledger.tickets.filter(ticket => ticket.crew == crew).sum(ticket => ticket.kg)
}

test "a street that's handed over half done is finished by the other crew, and not done twice" {
  quiet = replay([], day_end).world
  world = replay([Event { at: at(6, 46), news: :handover(:bailey_road, :cedar) }], day_end).world
  expect world.ledger.collected_from(:bailey_road) == 71 * 14
  expect tipped_by(world, :alder) == tipped_by(quiet, :alder) - 31 * 14
  expect tipped_by(world, :cedar) == tipped_by(quiet, :cedar) + 31 * 14
}

test "nothing comes of handing over a collected street, or one that's too far from the crew" {
  late = Event { at: at(6, 54), news: :handover(:bailey_road, :cedar) }
  far = Event { at: at(6, 30), news: :handover(:moat_lane, :damson) }
  expect replay([late, far], day_end).world == replay([], day_end).world
}
