import ./clock { Minute, at, day_end }
import ./days { troubled_days }
import ./events { Event }
import ./replay { every_minute, replay }
import ./shifts
import ./town { Junction }

const alder_is_out: List<Event> = [
  Event { at: at(6, 30), news: :breakdown(:alder, events.out_for_the_day) },
]

fn status_at(day: [Event], minute: Minute, street: Street) -> Status {
  Forecast(replay(day, minute).world).status(street)
}

// By 13:40 Cedar is parked. It needs 6 minutes to reach Bailey Road, 18 to lift its 71 bins, and
// 26 to get from the far end to the tip, which closes at 14:30.
test "a street is amber up to the last minute at which a neighbor could take it" {
  expect status_at(alder_is_out, at(13, 40), :bailey_road) == :amber
  expect status_at(alder_is_out, at(13, 41), :bailey_road) == :red

  in_time = replay(alder_is_out, at(13, 40)).world
  too_late = replay(alder_is_out, at(13, 41)).world
  expect answer(in_time, :bailey_road, :cedar) == :can_take(at(14, 30))
  expect answer(too_late, :bailey_road, :cedar) == :no_time(at(14, 31))
  expect answer(in_time, :moat_lane, :damson) == :too_far
}

// Cedar has time for both streets if it does Herons Reach first, and not the other way round.
test "a street isn't red a minute before a neighbor says that it can take it" {
  day = shifts.record(:hose) + [Event { at: at(12, 56), news: :handover(:herons_reach, :cedar) }]
  expect status_at(day, at(13, 7), :keep_street) == :amber
  expect answer(replay(day, at(13, 7)).world, :keep_street, :cedar) is :can_take(_)
  expect answer(replay(day, at(13, 6)).world, :keep_street, :cedar) is :can_take(_)
  expect status_at(day, at(13, 6), :keep_street) == :amber
}

test "a truck that's out for the day can neither finish nor take a street" {
  world = replay(alder_is_out, at(7, 0)).world
  expect answer(world, :tanner_row, :alder) is :cannot_finish
  expect projection(world, :alder) is Projection { finish: :not_today, streets_short: 14, .. }
}

test "the wall believes an estimate until it's corrected" {
  day = [
    Event { at: at(7, 0), news: :breakdown(:alder, at(7, 30)) },
    Event { at: at(7, 30), news: :breakdown(:alder, at(11, 0)) },
  ]
  expect status_at(day, at(7, 29), :well_street) == :on_course
  expect status_at(day, at(7, 30), :well_street) == :amber

  // On a quiet day Alder's last load reaches the tip at 12:39.
  expect projection(replay(day, at(6, 59)).world, :alder).finish == :at(at(12, 39))
  expect projection(replay(day, at(7, 29)).world, :alder).finish == :at(at(13, 9))
  expect projection(replay(day, at(7, 30)).world, :alder).finish == :at(at(16, 39))
}

test "with no more news, just the amber and red streets are missed" (
  day: List<Event>,
  minute: Minute,
) {
  moment = replay(day, minute)
  forecast = Forecast(moment.world)
  at_risk = Street.all.filter(street => forecast.status(street) is :amber | :red)
  expect replay(moment.heard, day_end).world.uncollected() == at_risk
}

// This makes the handover and replays the whole day, where the wall only runs one crew forward.
fn is_saved_harmlessly(heard: [Event], call: Event, street: Street) -> Bool {
  :handover(_, crew) = call.news else return false
  missed = replay(heard, day_end).world.uncollected()
  ending = replay(heard + [call], day_end).world
  ending.ledger.load(crew) == 0
    and ending.uncollected().all(other => other != street and missed.has(other))
}

test "some handover saves an amber street at no cost, and none saves a red one" (
  day: List<Event>,
  minute: Minute,
  pick: u8,
) {
  moment = replay(alder_is_out + day, minute)
  at_risk = replay(moment.heard, day_end).world.uncollected()
  if at_risk.is_empty() { return }

  street = at_risk[Int(pick) % at_risk.size]
  calls = Crew.all.map(crew => Event { at: minute, news: :handover(street, crew) })
  can_be_saved = calls.any(call => is_saved_harmlessly(moment.heard, call, street))
  expect Forecast(moment.world).status(street) == if can_be_saved { :amber } else { :red }
}

test "on a troubled day, some handover saves each amber street at no cost, and none a red one" (
  seed: Int,
  minute: Minute,
) {
  set_time_limit(120s)
  for day in troubled_days(seed) {
    moment = replay(day, minute)
    forecast = Forecast(moment.world)
    for street in replay(moment.heard, day_end).world.uncollected() {
      calls = Crew.all.map(crew => Event { at: minute, news: :handover(street, crew) })
      can_be_saved = calls.any(call => is_saved_harmlessly(moment.heard, call, street))
      expect forecast.status(street) == if can_be_saved { :amber } else { :red }
    }
  }
}

test "with no more news, a round that's projected to finish in time does so at that minute" (
  seed: Int,
  minute: Minute,
) {
  for day in troubled_days(seed) {
    moment = replay(day, minute)
    ending = replay(moment.heard, day_end).world
    for crew in Crew.all {
      finish = projection(moment.world, crew).finish

      // A truck that breaks down on the weighbridge has reached the gate, if it's mended today.
      is_through_the_gate = ending.truck(crew).stint.job == :tipping
        and ending.conditions.repaired_at[Int(crew)] < events.out_for_the_day
      if ending.truck(crew).round.is_empty()
          and (ending.ledger.load(crew) == 0 or is_through_the_gate) {
        expect finish
          == (ending.truck(crew).last_at_tip.map(time => Finish.at(time)) else :nothing_to_tip)
      } else {
        expect finish == :not_today or (finish is :at(time) and time > ending.conditions.closing)
      }
    }
  }
}

test "a crew that says yes names a time by closing, and one that says no names a later one" {
  shift = each(shifts.Shift.all)
  for minute in clock.day_start..=day_end by 10 {
    world = replay(shifts.record(shift), minute).world
    for street in world.uncollected() {
      for crew in Crew.all.filter(other => world.holder(street) != other) {
        match answer(world, street, crew) {
          :can_take(finish) => expect finish <= world.conditions.closing
          :no_room(finish) | :no_time(finish) => expect finish > world.conditions.closing
          :can_take_but_short(_) | :cannot_finish | :too_far => {}
        }
      }
    }
  }
}

// Alder would reach the tip at 12:39 over the reopened bridge, but it reckons on the long way
// round.
test "a crew that's a street short isn't shown finishing with time to spare" {
  day = [
    Event { at: at(11, 0), news: :blockage(:link(:town_bridge), at(12, 0)) },
    Event { at: at(11, 0), news: :tip_closing(at(12, 40)) },
  ]
  expect replay(day, day_end).world.truck(:alder).round == [:well_street]
  expect projection(replay(day, at(11, 0)).world, :alder)
    is Projection { finish: :not_today, streets_short: 1, .. }
}

// This goes by the map alone, and not by how a crew chooses its jobs.
fn could_work(junction: Junction, round: [Street], load: Int, blocked: [town.Lane]) -> Bool {
  if routes.route(junction, :tip, blocked) is none { return false }
  if round.is_empty() { return load > 0 }
  round.any(street => {
    not blocked.has(:street(street)) and routes.route(junction, street.from, blocked) is not none
  })
}

// Follows the dotted line of a crew that won't finish in time, and asks why at each standstill.
fn expect_no_time_wasted(world: World, crew: Crew) {
  Projection { finish, spans, .. } = projection(world, crew)
  (conditions, truck) = (world.conditions, world.truck(crew))
  if finish.is_by(conditions.closing) { return }

  // If a lane's reopening would bring it in on time after all, its line is the day as it will go.
  is_lane_due = conditions.reopenings(world.now).any(time => time <= conditions.closing)
  if finish == :not_today and is_lane_due { return }

  var now = world.now, junction = truck.junction, round = copy truck.round
  var load = world.ledger.load(crew), at_gate = truck.last_at_tip
  var is_under_way = truck.stint.job == :tipping and truck.stint.minutes_left() > 0
  for span in spans {
    expect span.from == now

    // Troubles only clear in a forecast, so a crew that's stuck in a span's last minute was stuck
    // in all of it. One that hasn't cleared before midnight never does.
    last = min(span.until, clock.midnight) - 1
    match span.job {
      :driving(road, _) => junction = road.to
      :lifting(street, from, _) => {
        junction = street.other_end(from)
        round.retain(other => other != street)
      }
      :tipping => if is_under_way { is_under_way = false } else { at_gate = span.from }
      :broken_down => expect last < conditions.repaired_at[Int(crew)]
      :waiting | :parked =>
        expect not could_work(junction, round, load, conditions.blocked_at(last))
    }

    (now, load) = (span.until, span.load_after)
  }

  expect now == events.overtime_end
  if round.is_empty() and load == 0 {
    expect finish is :at(time) and time == at_gate
  } else {
    expect finish == :not_today
  }
}

test "a late finish counts no idle time but for a repair or a lane, on any recorded shift" {
  for world in every_minute(shifts.record(each(shifts.Shift.all))) {
    for crew in Crew.all { expect_no_time_wasted(world, crew) }
  }
}

test "a late finish counts no idle time but for a repair or a lane, on a troubled day" (seed: Int) {
  set_time_limit(120s)
  for day in troubled_days(seed) {
    for minute in clock.day_start + seed.floor_mod(20)..=day_end by 20 {
      world = replay(day, minute).world
      for crew in Crew.all { expect_no_time_wasted(world, crew) }
    }
  }
}

// Birch is at the depot. It needs 65 minutes for Falcon Way, and the only way in to the tip is Tip
// Road.
test "a late finish still waits for a repair, or for a lane that the crew needs" {
  (news, finish) = each(
    (events.News.breakdown(:birch, at(14, 0)), at(15, 5)),
    (events.News.blockage(:street(:falcon_way), at(15, 0)), at(16, 5)),
    (events.News.blockage(:link(:tip_road), at(14, 10)), at(15, 15)),
    (events.News.blockage(:street(:kiln_lane), at(14, 10)), at(14, 35)),
  )
  call = Event { at: at(13, 26), news: :handover(:falcon_way, :birch) }
  day = shifts.record(:hose) + [call, Event { at: at(13, 26), news }]
  expect projection(replay(day, at(13, 30)).world, :birch).finish == :at(finish)
}

// On a quiet day, Alder's last load reaches the tip 6h 09m after it sets out.
test "midnight makes no difference to a late finish" {
  finish = each(at(23, 50), at(23, 51), at(24, 0), at(24, 1), at(30, 8))
  day = [Event { at: at(6, 30), news: :breakdown(:alder, finish - at(6, 9)) }]
  expect projection(replay(day, at(7, 0)).world, :alder).finish == :at(finish)
}

test "a lane that's shut for the day doesn't reopen at midnight" {
  lane = each(town.Lane.street(:well_street), town.Lane.link(:tip_road))
  day = [Event { at: at(6, 30), news: :blockage(lane, events.out_for_the_day) }]
  expect projection(replay(day, at(7, 0)).world, :alder).finish == :not_today
}

test "a crew that would finish after midnight answers that it couldn't today" {
  day = [Event { at: at(6, 30), news: :breakdown(:alder, at(18, 0)) }]
  expect answer(replay(day, at(7, 0)).world, :tanner_row, :alder) == :cannot_finish
}

// Alder lifts its last bin at 12:14, reckons on the way round High Road East, and turns for home.
test "a crew that takes its last load home isn't shown finishing with time to spare" {
  day = [
    Event { at: at(12, 10), news: :blockage(:link(:high_road_east), at(12, 20)) },
    Event { at: at(12, 10), news: :tip_closing(at(12, 40)) },
  ]
  expect replay(day, day_end).world.ledger.load(:alder) > 0
  expect projection(replay(day, at(12, 10)).world, :alder).finish == :not_today
}
