import ./clock { at, day_end }
import ./days { troubled_days }
import ./ledger { Totals }
import ./town { Crew, Street }

// Alder drives 6 minutes to Bailey Road, which has 71 bins. It lifts 4 a minute, of 14 kg each.
test "a truck's load climbs as it works along a street" {
  expect replay([], at(6, 36)).world.ledger.load(:alder) == 0
  expect replay([], at(6, 46)).world.ledger.load(:alder) == 560
  expect replay([], at(6, 53)).world.bins_left(:bailey_road) == 3
  expect replay([], at(6, 54)).world.holder(:bailey_road) is none
}

test "on a quiet day, every bin is tipped and every truck goes home" {
  world = replay([], day_end).world
  kg = Street.all.sum(street => street.bins) * 14
  expect world.uncollected().is_empty()
  expect world.ledger.totals() == Totals { collected: kg, aboard: 0, tipped: kg }
  expect Crew.all.all(crew => world.job(crew) == :parked)
}

test "a breakdown stops a truck until the latest estimate" {
  day = [
    Event { at: at(6, 46), news: :breakdown(:alder, at(7, 0)) },
    Event { at: at(7, 0), news: :breakdown(:alder, at(8, 0)) },
  ]
  expect replay(day, at(7, 59)).world.job(:alder) == :broken_down
  expect replay(day, at(8, 0)).world.ledger.load(:alder) == 560
  expect replay(day, at(8, 1)).world.ledger.load(:alder) == 616
}

test "heavy bins count from the next street on" {
  ledger = replay([Event { at: at(6, 46), news: :heavy_bins(:alder, 20) }], at(8, 0)).world.ledger
  expect ledger.collected_from(:bailey_road) == 71 * 14
  expect ledger.collected_from(:moat_lane) == 75 * 20
  expect ledger.collected_from(:sheep_street) == 66 * 14
}

test "skipping to a minute gives the same town as living through each one" (
  day: List<Event>,
  minute: Minute,
) {
  expect every_minute(day)[minute - clock.day_start] == replay(day, minute).world
}

fn expect_skipping_to_match(day: [Event]) {
  worlds = every_minute(day)
  for minute in clock.day_start..=day_end by 30 {
    expect worlds[minute - clock.day_start] == replay(day, minute).world
  }
}

test "on a troubled day, skipping gives the same town as living through each minute" (seed: Int) {
  for day in troubled_days(seed) { expect_skipping_to_match(day) }
}

const tip_cut_off: List<Event> = [
  Event { at: at(9, 0), news: :blockage(:link(:tip_road), events.out_for_the_day) },
]

test "a crew that's cut off from the tip waits until it closes, and then goes home" {
  expect replay(tip_cut_off, at(14, 31)).world.job(:alder) == :waiting
  expect replay(tip_cut_off, at(14, 32)).world.job(:alder) is :driving(_, :depot)
  expect replay(tip_cut_off, at(15, 0)).world.job(:alder) == :parked
  expect_skipping_to_match(tip_cut_off)
}

test "a handover that comes to nothing doesn't stir a waiting crew" {
  idle = Event { at: at(14, 35), news: :handover(:bailey_road, :cedar) }
  expect replay(tip_cut_off + [idle], at(15, 0)) == replay(tip_cut_off, at(15, 0))
}

test "a day is the same without the handovers that came to nothing" (seed: Int) {
  for day in troubled_days(seed) {
    whole = replay(day, day_end)
    expect replay(whole.heard, day_end) == whole
  }
}

test "each street is collected or on just one round" (day: List<Event>, minute: Minute) {
  world = replay(day, minute).world
  rounds = Crew.all.flat_map(crew => world.truck(crew).round)
  expect rounds.sorted_by(street => Int(street)) == world.uncollected()
}

test "a truck's spans follow on, with no jump in time or load" (day: List<Event>, crew: Crew) {
  var now = clock.day_start, load = 0
  for span in replay(day, day_end).spans.filter(span => span.crew == crew) {
    expect (span.from, span.load_before) == (now, load) and span.until > now
    (now, load) = (span.until, span.load_after)
  }

  expect now == day_end
}

test "the tip lets no truck in after closing" (closing: events.ClosingTime, heard_at: Minute) {
  spans = replay([Event { at: heard_at, news: :tip_closing(closing) }], day_end).spans
  expect spans.all(span => span.job != :tipping or span.from <= max(closing, heard_at))
}

fn tipped_by(world: World, crew: Crew) -> Int {
  world.ledger.tickets.filter(ticket => ticket.crew == crew).sum(ticket => ticket.kg)
}

test "a street that's handed over half done is finished by the other crew, and not done twice" {
  quiet = replay([], day_end).world
  world = replay([Event { at: at(6, 46), news: :handover(:bailey_road, :cedar) }], day_end).world
  expect world.ledger.collected_from(:bailey_road) == 71 * 14
  expect tipped_by(world, :alder) == tipped_by(quiet, :alder) - 31 * 14
  expect tipped_by(world, :cedar) == tipped_by(quiet, :cedar) + 31 * 14
}

test "nothing comes of handing over a collected street, or one that's too far from the crew" {
  late = Event { at: at(6, 54), news: :handover(:bailey_road, :cedar) }
  far = Event { at: at(6, 30), news: :handover(:moat_lane, :damson) }
  expect replay([late, far], day_end).world == replay([], day_end).world
}
