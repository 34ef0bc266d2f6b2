import random
import ./clock { Minute, at, day_end }
import ./days { troubled_days }
import ./replay { every_minute, replay }
import ./shifts

// rounds.tests drives out orders that no crew chose, and only this file can set a truck's round.
pub fn with_round(world: World, crew: Crew, round: [Street]) -> World {
  var changed = copy world
  changed.trucks[Int(crew)].round = round
  changed
}

test "an idle crew would do nothing else, if it thought again at every minute" (seed: Int) {
  for day in troubled_days(seed) {
    for world in every_minute(day) {
      var left_alone = copy world, roused = copy world
      for edit truck in roused.trucks { truck.rouse() }
      expect roused.run_until(world.now + 1) == left_alone.run_until(world.now + 1)
    }
  }
}

// A job that's under way was chosen before the latest news, so it doesn't count.
fn expect_errands_to_be_run(world: World, crew: Crew) {
  outlook = world.outlook(crew)
  jobs = outlook.spans.map(span => span.job).filter(job => job != :broken_down)
  for index, job in jobs {
    if index == 0 and world.truck(crew).stint.minutes_left() > 0 { continue }
    if job is :driving(_, :street(street)) | :lifting(street, _, _) {
      expect not outlook.left.has(street) and outlook.load == 0
    }
  }
}

// Trying each closing time in turn leaves some crew with not a minute to spare.
test "with no more news, a crew that sets out for a street collects it and tips it" (seed: Int) {
  set_time_limit(120s)
  for day in troubled_days(seed) {
    world = replay(day, at(9, 0) + seed.floor_mod(210)).world
    for closing in world.now..world.now + 120 {
      var hurried = copy world
      hurried.hear(:tip_closing(closing))
      for crew in Crew.all { expect_errands_to_be_run(hurried, crew) }
    }
  }
}

// Lifting one bin takes a minute, so it's a quicker way along Chandler Road than driving.
test "Cedar doesn't turn back from a street that has one bin left" {
  call = Event { at: at(8, 40), news: :handover(:chandler_road, :cedar) }
  day = shifts.record(:holiday) + [call]
  expect replay(day, at(8, 40)).world.bins_left(:chandler_road) == 1
  expect replay(day, at(14, 15)).world.job(:cedar) is :driving(_, :street(:chandler_road))

  ending = replay(day, day_end).world
  expect ending.bins_left(:chandler_road) == 0 and ending.ledger.load(:cedar) == 0
}

test "no crew turns back when it's handed the last few bins of a street on a recorded shift" {
  set_time_limit(120s)
  record = shifts.record(each(shifts.Shift.all))
  for world in every_minute(record) {
    last_news = max(world.now, record[record.size - 1].at)
    for street in world.uncollected().filter(it => world.bins_left(it) <= 8) {
      for crew in Crew.all.filter(it => world.can_hand_over(street, it)) {
        day = record + [Event { at: world.now, news: :handover(street, crew) }]
        expect_errands_to_be_run(replay(day, last_news).world, crew)
      }
    }
  }
}

test "a truck starts each job where it stands, and never enters a blocked lane" (seed: Int) {
  for day in troubled_days(seed) {
    for world in every_minute(day) {
      var ahead = copy world
      for span in ahead.run_until(world.now + 1) {
        truck = world.truck(span.crew)
        if truck.stint.minutes_left() > 0 { continue }
        blocked = world.conditions.blocked_at(world.now)
        match span.job {
          :driving(road, _) =>
            expect road.from == truck.junction and not blocked.any(lane => road.lane == lane)
          :lifting(street, from, _) => expect from == truck.junction
            and [street.from, street.to].has(from)
            and not blocked.has(:street(street))
          :tipping => expect truck.junction == :tip and world.now <= world.conditions.closing
          :parked => expect truck.junction == :depot
          :waiting | :broken_down => {}
        }
      }
    }
  }
}

test "ordering a round once gives the same outlook as hearing each call" (
  seed: Int,
  minute: Minute,
) {
  set_time_limit(120s)
  var rng = random.new(seed)
  for day in troubled_days(seed) {
    world = replay(day, minute).world
    var calls = List<Call>(), heard = copy world
    for street in rng.sample(Street.all, rng.below(30)) {
      crew = Crew.all[rng.below(Crew.all.size)]
      calls.push(Call { at: minute, street, crew })
      heard.hear(:handover(street, crew))
    }

    for crew in Crew.all {
      expect world.outlook_with_calls(calls, crew) == heard.outlook(crew)
    }
  }
}

test "with hindsight, running one crew ends as replaying the whole day does" (
  seed: Int,
  minute: Minute,
) {
  for troubled in troubled_days(seed) {
    so_far = troubled.filter(event => event.at <= minute)
    later = troubled
      .filter(event => event.at > minute and event.news is not :handover(_, _))
      .sorted_by(event => event.at)
    (world, ending) = (replay(so_far, minute).world, replay(so_far + later, day_end).world)
    for crew in Crew.all {
      alone = world.ending_in_hindsight(later, crew)
      expect alone.left == ending.truck(crew).round and alone.load == ending.ledger.load(crew)
    }
  }
}
