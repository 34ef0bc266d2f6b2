import random
import ../rules/clock { Minute, at }
import ../rules/days { troubled_days }
import ../rules/events { Event }
import ../rules/replay { Replay, replay }

fn drawing(moment: Replay, street: Street) -> (List<Pose>, (Point, Point)) {
  (moves(moment.world).map(move => move.pose_at(0.0)), stretch_left(moment.spans, street))
}

test "a handover moves no truck and no bin on the map" (seed: Int, minute: Minute) {
  for day in troubled_days(seed) {
    before = replay(day, minute)
    for street in Crew.all.filter_map(crew => before.world.truck(crew).round.first()) {
      for crew in Crew.all {
        after = replay(day + [Event { at: minute, news: :handover(street, crew) }], minute)
        expect drawing(after, street) == drawing(before, street)
      }
    }
  }
}

// Birch works Mill Lane backward, from y = 270 to y = 160, and by 06:50 has done 20 of its 89 bins.
test "the bins that a crew leaves stay at the end that it hadn't reached" {
  moment = replay([Event { at: at(6, 50), news: :handover(:mill_lane, :damson) }], at(6, 55))
  (start, end) = stretch_left(moment.spans, :mill_lane)
  expect (start.y, end.y.round()) == (160.0, 245.0)
}

// How far along a street a point is, in bins.
fn bins_along(street: Street, point: Point) -> Int {
  (across, down) = (F64(street.to.x - street.from.x), F64(street.to.y - street.from.y))
  reach = (point.x - F64(street.from.x)) * across + (point.y - F64(street.from.y)) * down
  bins = reach / (across * across + down * down) * F64(street.bins)
  bins.round().to_int() else panic("a street has a length")
}

test "however a street is passed about, the map fills no bin again, and shows all that are left" (
  seed: Int,
) {
  set_time_limit(120s)
  var rng = random.new(seed), day = List<Event>()
  street = Street.all[rng.below(Street.all.size)]
  var first = 0, last = street.bins
  for minute in clock.day_start..=clock.usual_closing {
    moment = replay(day, minute)
    holder = moment.world.holder(street) else return
    (one, other) = stretch_left(moment.spans, street)
    ends = [bins_along(street, one), bins_along(street, other)].sorted()
    expect first <= ends[0] and ends[1] <= last
    expect ends[1] - ends[0] == moment.world.bins_left(street)

    (first, last) = (ends[0], ends[1])
    is_being_lifted = moment.world.job(holder) is :lifting(worked, _, _) and worked == street
    if is_being_lifted and rng.chance(0.3) {
      day.push(Event { at: minute, news: :handover(street, Crew.all[rng.below(Crew.all.size)]) })
    }
  }
}
