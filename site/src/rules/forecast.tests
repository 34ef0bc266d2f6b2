import ./answers { answer }
import ./clock { Minute, at, day_end }
import ./days { troubled_days }
import ./events { Event }
import ./finishes { projection }
import ./helpers { alder_is_out }
import ./replay { replay }
import ./shifts

fn status_at(day: [Event], minute: Minute, street: Street) -> Status {
  Forecast(replay(day, minute).world).status(street)
}

// By 13:40 Cedar is parked. It needs 6 minutes to reach Bailey Road, 18 to lift its 71 bins, and
// 26 to get from the far end to the tip, which closes at 14:30.
test "a street is amber up to the last minute at which a neighbor could take it" {
  expect status_at(alder_is_out, at(13, 40), :bailey_road) == :amber
  expect status_at(alder_is_out, at(13, 41), :bailey_road) == :red

  in_time = replay(alder_is_out, at(13, 40)).world
  too_late = replay(alder_is_out, at(13, 41)).world
  expect answer(in_time, :bailey_road, :cedar) == :can_take(at(14, 30))
  expect answer(too_late, :bailey_road, :cedar) == :no_time(at(14, 31))
  expect answer(in_time, :moat_lane, :damson) == :too_far
}

// Cedar has time for both streets if it does Herons Reach first, and not the other way round.
test "a street isn't red a minute before a neighbor says that it can take it" {
  day = shifts.record(:hose) + [Event { at: at(12, 56), news: :handover(:herons_reach, :cedar) }]
  expect status_at(day, at(13, 7), :keep_street) == :amber
  expect answer(replay(day, at(13, 7)).world, :keep_street, :cedar) is :can_take(_)
  expect answer(replay(day, at(13, 6)).world, :keep_street, :cedar) is :can_take(_)
  expect status_at(day, at(13, 6), :keep_street) == :amber
}

test "the wall believes an estimate until it's corrected" {
  day = [
    Event { at: at(7, 0), news: :breakdown(:alder, at(7, 30)) },
    Event { at: at(7, 30), news: :breakdown(:alder, at(11, 0)) },
  ]
  expect status_at(day, at(7, 29), :well_street) == :on_course
  expect status_at(day, at(7, 30), :well_street) == :amber

  // On a quiet day Alder's last load reaches the tip at 12:39.
  expect projection(replay(day, at(6, 59)).world, :alder).finish == :at(at(12, 39))
  expect projection(replay(day, at(7, 29)).world, :alder).finish == :at(at(13, 9))
  expect projection(replay(day, at(7, 30)).world, :alder).finish == :at(at(16, 39))
}

test "with no more news, just the amber and red streets are missed" (
  day: List<Event>,
  minute: Minute,
) {
  moment = replay(day, minute)
  forecast = Forecast(moment.world)
  at_risk = Street.all.filter(street => forecast.status(street) is :amber | :red)
  expect replay(moment.heard, day_end).world.uncollected() == at_risk
}

// This makes the handover and replays the whole day, where the wall only runs one crew forward.
fn is_saved_harmlessly(heard: [Event], call: Event, street: Street) -> Bool {
  :handover(_, crew) = call.news else return false
  missed = replay(heard, day_end).world.uncollected()
  ending = replay(heard + [call], day_end).world
  ending.ledger.load(crew) == 0
    and ending.uncollected().all(other => other != street and missed.has(other))
}

test "some handover saves an amber street at no cost, and none saves a red one" (
  day: List<Event>,
  minute: Minute,
  pick: u8,
) {
  moment = replay(alder_is_out + day, minute)
  at_risk = replay(moment.heard, day_end).world.uncollected()
  if at_risk.is_empty() { return }

  street = at_risk[Int(pick) % at_risk.size]
  calls = Crew.all.map(crew => Event { at: minute, news: :handover(street, crew) })
  can_be_saved = calls.any(call => is_saved_harmlessly(moment.heard, call, street))
  expect Forecast(moment.world).status(street) == if can_be_saved { :amber } else { :red }
}

test "on a troubled day, some handover saves each amber street at no cost, and none a red one" (
  seed: Int,
  minute: Minute,
) {
  set_time_limit(120s)
  for day in troubled_days(seed) {
    moment = replay(day, minute)
    forecast = Forecast(moment.world)
    for street in replay(moment.heard, day_end).world.uncollected() {
      calls = Crew.all.map(crew => Event { at: minute, news: :handover(street, crew) })
      can_be_saved = calls.any(call => is_saved_harmlessly(moment.heard, call, street))
      expect forecast.status(street) == if can_be_saved { :amber } else { :red }
    }
  }
}
