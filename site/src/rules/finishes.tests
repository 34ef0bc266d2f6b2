import ./clock { Minute, at, day_end }
import ./days { troubled_days }
import ./events { Event }
import ./helpers { alder_is_out }
import ./replay { every_minute, replay }
import ./routes
import ./shifts
import ./town { Junction, Street }

test "with no more news, a round that's projected to finish in time does so at that minute" (
  seed: Int,
  minute: Minute,
) {
  for day in troubled_days(seed) {
    moment = replay(day, minute)
    ending = replay(moment.heard, day_end).world
    for crew in Crew.all {
      finish = projection(moment.world, crew).finish

      // A truck that breaks down on the weighbridge has reached the gate, if it's mended today.
      is_through_the_gate = ending.truck(crew).stint.job == :tipping
        and ending.conditions.repaired_at[Int(crew)] < events.out_for_the_day
      if ending.truck(crew).round.is_empty()
          and (ending.ledger.load(crew) == 0 or is_through_the_gate) {
        expect finish
          == (ending.truck(crew).last_at_tip.map(time => Finish.at(time)) else :nothing_to_tip)
      } else {
        expect finish == :not_today or (finish is :at(time) and time > ending.conditions.closing)
      }
    }
  }
}

test "a truck that's out for the day can't finish" {
  world = replay(alder_is_out, at(7, 0)).world
  expect projection(world, :alder) is Projection { finish: :not_today, streets_short: 14, .. }
}

// Alder would reach the tip at 12:39 over the reopened bridge, but it reckons on the long way
// round.
test "a crew that's a street short isn't shown finishing with time to spare" {
  day = [
    Event { at: at(11, 0), news: :blockage(:link(:town_bridge), at(12, 0)) },
    Event { at: at(11, 0), news: :tip_closing(at(12, 40)) },
  ]
  expect replay(day, day_end).world.truck(:alder).round == [:well_street]
  expect projection(replay(day, at(11, 0)).world, :alder)
    is Projection { finish: :not_today, streets_short: 1, .. }
}

// Alder lifts its last bin at 12:14, reckons on the way round High Road East, and turns for home.
test "a crew that takes its last load home isn't shown finishing with time to spare" {
  day = [
    Event { at: at(12, 10), news: :blockage(:link(:high_road_east), at(12, 20)) },
    Event { at: at(12, 10), news: :tip_closing(at(12, 40)) },
  ]
  expect replay(day, day_end).world.ledger.load(:alder) > 0
  expect projection(replay(day, at(12, 10)).world, :alder).finish == :not_today
}

// This goes by the map alone, and not by how a crew chooses its jobs.
fn could_work(junction: Junction, round: [Street], load: Int, blocked: [town.Lane]) -> Bool {
  if routes.route(junction, :tip, blocked) is none { return false }
  if round.is_empty() { return load > 0 }
  round.any(street => {
    not blocked.has(:street(street)) and routes.route(junction, street.from, blocked) is not none
  })
}

// Follows the dotted line of a crew that won't finish in time, and asks why at each standstill.
fn expect_no_time_wasted(world: World, crew: Crew) {
  Projection { finish, spans, .. } = projection(world, crew)
  (conditions, truck) = (world.conditions, world.truck(crew))
  if finish.is_by(conditions.closing) { return }

  // If a lane's reopening would bring it in on time after all, its line is the day as it will go.
  is_lane_due = conditions.reopenings(world.now).any(time => time <= conditions.closing)
  if finish == :not_today and is_lane_due { return }

  var now = world.now, junction = truck.junction, round = copy truck.round
  var load = world.ledger.load(crew), at_gate = truck.last_at_tip
  var is_under_way = truck.stint.job == :tipping and truck.stint.minutes_left() > 0
  for span in spans {
    expect span.from == now

    // Troubles only clear in a forecast, so a crew that's stuck in a span's last minute was stuck
    // in all of it. One that hasn't cleared before midnight never does.
    last = min(span.until, clock.midnight) - 1
    match span.job {
      :driving(road, _) => junction = road.to
      :lifting(street, from, _) => {
        junction = street.other_end(from)
        round.retain(other => other != street)
      }
      :tipping => if is_under_way { is_under_way = false } else { at_gate = span.from }
      :broken_down => expect last < conditions.repaired_at[Int(crew)]
      :waiting | :parked =>
        expect not could_work(junction, round, load, conditions.blocked_at(last))
    }

    (now, load) = (span.until, span.load_after)
  }

  expect now == events.overtime_end
  if round.is_empty() and load == 0 {
    expect finish is :at(time) and time == at_gate
  } else {
    expect finish == :not_today
  }
}

test "a late finish counts no idle time but for a repair or a lane, on any recorded shift" {
  for world in every_minute(shifts.record(each(shifts.Shift.all))) {
    for crew in Crew.all { expect_no_time_wasted(world, crew) }
  }
}

test "a late finish counts no idle time but for a repair or a lane, on a troubled day" (seed: Int) {
  set_time_limit(120s)
  for day in troubled_days(seed) {
    for minute in clock.day_start + seed.floor_mod(20)..=day_end by 20 {
      world = replay(day, minute).world
      for crew in Crew.all { expect_no_time_wasted(world, crew) }
    }
  }
}

// Birch is at the depot. It needs 65 minutes for Falcon Way, and the only way in to the tip is Tip
// Road.
test "a late finish still waits for a repair, or for a lane that the crew needs" {
  (news, finish) = each(
    (events.News.breakdown(:birch, at(14, 0)), at(15, 5)),
    (events.News.blockage(:street(:falcon_way), at(15, 0)), at(16, 5)),
    (events.News.blockage(:link(:tip_road), at(14, 10)), at(15, 15)),
    (events.News.blockage(:street(:kiln_lane), at(14, 10)), at(14, 35)),
  )
  call = Event { at: at(13, 26), news: :handover(:falcon_way, :birch) }
  day = shifts.record(:hose) + [call, Event { at: at(13, 26), news }]
  expect projection(replay(day, at(13, 30)).world, :birch).finish == :at(finish)
}

// On a quiet day, Alder's last load reaches the tip 6h 09m after it sets out.
test "midnight makes no difference to a late finish" {
  finish = each(at(23, 50), at(23, 51), at(24, 0), at(24, 1), at(30, 8))
  day = [Event { at: at(6, 30), news: :breakdown(:alder, finish - at(6, 9)) }]
  expect projection(replay(day, at(7, 0)).world, :alder).finish == :at(finish)
}

test "a lane that's shut for the day doesn't reopen at midnight" {
  lane = each(town.Lane.street(:well_street), town.Lane.link(:tip_road))
  day = [Event { at: at(6, 30), news: :blockage(lane, events.out_for_the_day) }]
  expect projection(replay(day, at(7, 0)).world, :alder).finish == :not_today
}
