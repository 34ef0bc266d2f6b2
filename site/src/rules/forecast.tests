import ./clock { Minute, at, day_end }
import ./days { troubled_days }
import ./events { Event }
import ./replay { replay }
import ./shifts

const alder_is_out: List<Event> = [
  Event { at: at(6, 30), news: :breakdown(:alder, events.tomorrow) },
]

fn status_at(day: [Event], minute: Minute, street: Street) -> Status {
  Forecast(replay(day, minute).world).status(street)
}

// By 13:40 Cedar is parked. It needs 6 minutes to reach Bailey Road, 18 to lift its 71 bins, and
// 26 to get from the far end to the tip, which closes at 14:30.
test "a street is amber up to the last minute at which a neighbor could take it" {
  expect status_at(alder_is_out, at(13, 40), :bailey_road) == :amber
  expect status_at(alder_is_out, at(13, 41), :bailey_road) == :red

  in_time = replay(alder_is_out, at(13, 40)).world
  too_late = replay(alder_is_out, at(13, 41)).world
  expect answer(in_time, :bailey_road, :cedar) == :can_take(at(14, 30))
  expect answer(too_late, :bailey_road, :cedar) == :no_time(at(14, 31))
  expect answer(in_time, :moat_lane, :damson) == :too_far
}

test "a truck that's out for the day can neither finish nor take a street" {
  world = replay(alder_is_out, at(7, 0)).world
  expect answer(world, :tanner_row, :alder) is :cannot_finish
  expect projection(world, :alder) is Projection { finish: :not_today, streets_short: 14, .. }
}

test "the wall believes an estimate until it's corrected" {
  day = [
    Event { at: at(7, 0), news: :breakdown(:alder, at(7, 30)) },
    Event { at: at(7, 30), news: :breakdown(:alder, at(11, 0)) },
  ]
  expect status_at(day, at(7, 29), :well_street) == :on_course
  expect status_at(day, at(7, 30), :well_street) == :amber

  // On a quiet day Alder's last load reaches the tip at 12:39.
  expect projection(replay(day, at(6, 59)).world, :alder).finish == :at(at(12, 39))
  expect projection(replay(day, at(7, 29)).world, :alder).finish == :at(at(13, 9))
  expect projection(replay(day, at(7, 30)).world, :alder).finish == :at(at(16, 39))
}

test "with no more news, just the amber and red streets are missed" (
  day: List<Event>,
  minute: Minute,
) {
  moment = replay(day, minute)
  forecast = Forecast(moment.world)
  at_risk = Street.all.filter(street => forecast.status(street) is :amber | :red)
  expect replay(moment.heard, day_end).world.uncollected() == at_risk
}

// This makes the handover and replays the whole day, where the wall only runs one crew forward.
fn is_saved_harmlessly(heard: [Event], call: Event, street: Street) -> Bool {
  :handover(_, crew) = call.news else return false
  missed = replay(heard, day_end).world.uncollected()
  ending = replay(heard + [call], day_end).world
  ending.ledger.load(crew) == 0
    and ending.uncollected().all(other => other != street and missed.has(other))
}

test "some handover saves an amber street at no cost, and none saves a red one" (
  day: List<Event>,
  minute: Minute,
  pick: u8,
) {
  moment = replay(alder_is_out + day, minute)
  at_risk = replay(moment.heard, day_end).world.uncollected()
  if at_risk.is_empty() { return }

  street = at_risk[Int(pick) % at_risk.size]
  calls = Crew.all.map(crew => Event { at: minute, news: :handover(street, crew) })
  can_be_saved = calls.any(call => is_saved_harmlessly(moment.heard, call, street))
  expect Forecast(moment.world).status(street) == if can_be_saved { :amber } else { :red }
}

test "the same is true on troubled days" (seed: Int, minute: Minute) {
  set_time_limit(120s)
  for day in troubled_days(seed) {
    moment = replay(day, minute)
    forecast = Forecast(moment.world)
    for street in replay(moment.heard, day_end).world.uncollected() {
      calls = Crew.all.map(crew => Event { at: minute, news: :handover(street, crew) })
      can_be_saved = calls.any(call => is_saved_harmlessly(moment.heard, call, street))
      expect forecast.status(street) == if can_be_saved { :amber } else { :red }
    }
  }
}

test "with no more news, a round that's projected to finish in time does so at that minute" (
  seed: Int,
  minute: Minute,
) {
  for day in troubled_days(seed) {
    moment = replay(day, minute)
    ending = replay(moment.heard, day_end).world
    for crew in Crew.all {
      finish = projection(moment.world, crew).finish

      // A truck that breaks down on the weighbridge has reached the gate, if it's mended today.
      is_through_the_gate = ending.truck(crew).stint.job == :tipping
        and ending.conditions.repaired_at[Int(crew)] < events.tomorrow
      if ending.truck(crew).round.is_empty()
          and (ending.ledger.load(crew) == 0 or is_through_the_gate) {
        expect finish
          == (ending.truck(crew).last_at_tip.map(time => Finish.at(time)) else :nothing_to_tip)
      } else {
        expect finish == :not_today or (finish is :at(time) and time > ending.conditions.closing)
      }
    }
  }
}

test "a crew that says yes names a time by closing, and one that says no names a later one" {
  shift = each(shifts.Shift.all)
  for minute in clock.day_start..=day_end by 10 {
    world = replay(shifts.record(shift), minute).world
    for street in world.uncollected() {
      for crew in Crew.all.filter(other => world.holder(street) != other) {
        match answer(world, street, crew) {
          :can_take(finish) => expect finish <= world.conditions.closing
          :no_room(finish) | :no_time(finish) => expect finish > world.conditions.closing
          :cannot_finish | :too_far => {}
        }
      }
    }
  }
}

// Alder would reach the tip at 12:39 over the reopened bridge, but it reckons on the long way
// round.
test "a crew that's a street short isn't shown finishing with time to spare" {
  day = [
    Event { at: at(11, 0), news: :blockage(:link(:town_bridge), at(12, 0)) },
    Event { at: at(11, 0), news: :tip_closing(at(12, 40)) },
  ]
  expect replay(day, day_end).world.truck(:alder).round == [:well_street]
  expect projection(replay(day, at(11, 0)).world, :alder)
    is Projection { finish: :not_today, streets_short: 1, .. }
}
