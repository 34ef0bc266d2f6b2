import ../rules/clock { Minute }
import ../rules/days { troubled_days }
import ../rules/replay { replay }
import ../rules/town { Street }

fn expect_no_crew_to_name_anothers_street(world: World) {
  for crew in Crew.all {
    for street in Street.all.filter(it => doing(world, crew).contains(it.label)) {
      expect (world.holder(street) else crew) == crew
    }
  }
}

test "a strip never names a street that another crew has" (seed: Int, minute: Minute) {
  for day in troubled_days(seed) {
    world = replay(day, minute).world
    expect_no_crew_to_name_anothers_street(world)
    for street in Crew.all.filter_map(crew => world.truck(crew).round.first()) {
      for crew in Crew.all {
        expect_no_crew_to_name_anothers_street(world.with_handover(street, crew))
      }
    }
  }
}
