import ./days { troubled_days }
import ./replay { every_minute }

test "an idle crew would do nothing else, if it thought again at every minute" (seed: Int) {
  for day in troubled_days(seed) {
    for world in every_minute(day) {
      var left_alone = copy world, roused = copy world
      for edit truck in roused.trucks { truck.rouse() }
      expect roused.run_until(world.now + 1) == left_alone.run_until(world.now + 1)
    }
  }
}
