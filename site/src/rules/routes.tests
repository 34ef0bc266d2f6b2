const bridges: List<Lane> = [:link(:town_bridge), :link(:weir_bridge), :link(:iron_bridge)]

// The High Road takes 3 + 4 + 5 + 4 + 7 minutes.
expect usual_minutes(:depot, :tip) == 23
expect route(:tip, :tip, []) == Route { minutes: 0, first: none }

// The way round by Iron Bridge takes 3 + 3 + 7 + 3 + 3 + 3 minutes.
expect route(:market, :east_cross, [:link(:town_bridge)])?.minutes == 22
expect route(:depot, :tip, bridges) is none

fn approach_from(from: Junction, street: Street, blocked: [Lane] = []) -> Approach? {
  approach(street, blocked, end => route(from, end, blocked)?.minutes)
}

test "a street is started at its nearer end, and at its first in a tie" {
  expect approach_from(:depot, :bailey_road) == Approach { start: :b3, minutes: 6 }
  expect approach_from(:a2, :bailey_road) == Approach { start: :a3, minutes: 3 }
  expect approach_from(:b1, :bailey_road) == Approach { start: :b3, minutes: 6 }
}

test "a street that's blocked or cut off can't be started at either end" {
  expect approach_from(:depot, :bailey_road, [:street(:bailey_road)]) is none
  expect approach_from(:depot, :mill_lane, bridges) is none
}

expect Crew.all.filter(crew => is_neighbor(crew, :moat_lane)) == [:alder, :cedar]
expect Crew.all.all(crew => is_neighbor(crew, :herons_reach))
expect Street.all.all(street => is_neighbor(street.crew, street))

// A slow model, which shortens every journey by every road until none can be shortened.
fn slow_minutes(from: Junction, to: Junction, blocked: [Lane]) -> Int? {
  var minutes = Junction.all.map(junction => if junction == from { 0 } else { 9999 })
  for _ in Junction.all {
    for road in town.roads {
      if blocked.any(lane => road.lane == lane) { continue }
      (a, b) = (Int(road.from), Int(road.to))
      minutes[a] = min(minutes[a], minutes[b] + road.minutes)
      minutes[b] = min(minutes[b], minutes[a] + road.minutes)
    }
  }

  if minutes[Int(to)] < 9999 { minutes[Int(to)] } else { none }
}

test "following a route is as quick as can be, and avoids the blocked lanes" (
  from: Junction,
  to: Junction,
  blocked: List<Lane>,
) {
  quickest = slow_minutes(from, to, blocked)
  expect route(from, to, blocked)?.minutes == quickest
  if quickest is none { return }

  var junction = from, driven = 0
  while route(junction, to, blocked)?.first is some(road) {
    expect road.from == junction and not blocked.any(lane => road.lane == lane)
    junction = road.to
    driven += road.minutes
  }

  expect junction == to and driven == quickest
}

test "a street's neighbors are the crews whose planned rounds come within 15 minutes" {
  set_time_limit(120s)
  near =
    Junction.all.map(from => Junction.all.filter(to => slow_minutes(from, to, []) is some(0..=15)))
  for street in Street.all {
    ends = near[Int(street.from)] + near[Int(street.to)]
    for crew in Crew.all {
      round = Street.all.filter(own => own.crew == crew)
      expect is_neighbor(crew, street) == round.any(own => ends.has(own.from) or ends.has(own.to))
    }
  }
}
