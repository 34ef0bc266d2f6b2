import ../rules/clock { Minute, at }
import ../rules/days { troubled_days }
import ../rules/events { Event }
import ../rules/replay { Replay, replay }

fn drawing(moment: Replay, street: Street) -> (List<Pose>, (Point, Point)) {
  (
    moves(moment.world).map(move => move.pose_at(0.0)),
    stretch_left(moment.world, moment.spans, street),
  )
}

test "a handover moves no truck and no bin on the map" (seed: Int, minute: Minute) {
  for day in troubled_days(seed) {
    before = replay(day, minute)
    for street in Crew.all.filter_map(crew => before.world.truck(crew).round.first()) {
      for crew in Crew.all {
        after = replay(day + [Event { at: minute, news: :handover(street, crew) }], minute)
        expect drawing(after, street) == drawing(before, street)
      }
    }
  }
}

// Birch works Mill Lane backward, from y = 270 to y = 160, and by 06:50 has done 20 of its 89 bins.
test "the bins that a crew leaves stay at the end that it hadn't reached" {
  moment = replay([Event { at: at(6, 50), news: :handover(:mill_lane, :damson) }], at(6, 55))
  (start, end) = stretch_left(moment.world, moment.spans, :mill_lane)
  expect (start.y.round(), end.y) == (245.0, 160.0)
}
