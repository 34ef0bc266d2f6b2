import ./clock { at, day_end }
import ./days { troubled_days }
import ./replay { every_minute, replay }
import ./shifts

test "an idle crew would do nothing else, if it thought again at every minute" (seed: Int) {
  for day in troubled_days(seed) {
    for world in every_minute(day) {
      var left_alone = copy world, roused = copy world
      for edit truck in roused.trucks { truck.rouse() }
      expect roused.run_until(world.now + 1) == left_alone.run_until(world.now + 1)
    }
  }
}

// A job that's under way was chosen before the latest news, so it doesn't count.
fn expect_errands_to_be_run(world: World, crew: Crew) {
  outlook = world.outlook(crew)
  jobs = outlook.spans.map(span => span.job).filter(job => job != :broken_down)
  for index, job in jobs {
    if index == 0 and world.truck(crew).stint.minutes_left() > 0 { continue }
    if job is :driving(_, :street(street)) | :lifting(street, _, _) {
      expect not outlook.left.has(street) and outlook.load == 0
    }
  }
}

// Trying each closing time in turn leaves some crew with not a minute to spare.
test "with no more news, a crew that sets out for a street collects it and tips it" (seed: Int) {
  set_time_limit(120s)
  for day in troubled_days(seed) {
    world = replay(day, at(9, 0) + seed.floor_mod(210)).world
    for closing in world.now..world.now + 120 {
      var hurried = copy world
      hurried.hear(:tip_closing(closing))
      for crew in Crew.all { expect_errands_to_be_run(hurried, crew) }
    }
  }
}

// Lifting one bin takes a minute, so it's a quicker way along Chandler Road than driving.
test "Cedar doesn't turn back from a street that has one bin left" {
  call = Event { at: at(8, 40), news: :handover(:chandler_road, :cedar) }
  day = shifts.record(:holiday) + [call]
  expect replay(day, at(8, 40)).world.bins_left(:chandler_road) == 1
  expect replay(day, at(14, 15)).world.job(:cedar) is :driving(_, :street(:chandler_road))

  ending = replay(day, day_end).world
  expect ending.bins_left(:chandler_road) == 0 and ending.ledger.load(:cedar) == 0
}
