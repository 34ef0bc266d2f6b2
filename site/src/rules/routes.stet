// The travel model: a truck takes the quickest way that uses no blocked lane.
import ./town { Crew, Junction, Lane, Road, Street }

// A crew is a street's neighbor if its planned round comes within this many minutes' drive.
pub const neighbor_minutes = 15

// How long a journey takes, and the road that it starts on, which is none if it's already over.
pub data Route { minutes: Int, first: Road? }

const exits: List<List<Road>> = Junction.all.map(junction => roads_from(junction))

// The routes when nothing is blocked, by goal and then by start.
const usual_routes: List<List<Route?>> = Junction.all.map(goal => routes_to(goal, []))

fn roads_from(junction: Junction) -> List<Road> {
  both_ways = town.roads + town.roads.map(road => road.reversed())
  both_ways.filter(road => road.from == junction)
}

fn is_open(road: Road, blocked: [Lane]) -> Bool {
  not (road.lane is some(lane) and blocked.has(lane))
}

// The quickest route from each junction, found by spreading outward from the goal.
fn routes_to(goal: Junction, blocked: [Lane]) -> List<Route?> {
  var best: List<Route?> = Junction.all.map(_ => none)
  var frontier = Deque<(Junction, Int)>()
  best[Int(goal)] = Route { minutes: 0, first: none }
  frontier.push_back((goal, 0))
  while frontier.pop_front() is some((junction, so_far)) {
    for road in exits[Int(junction)] {
      minutes = so_far + road.minutes
      if best[Int(road.to)] is some(known) and known.minutes <= minutes { continue }
      if not is_open(road, blocked) { continue }
      best[Int(road.to)] = Route { minutes, first: road.reversed() }
      frontier.push_back((road.to, minutes))
    }
  }

  best
}

fn is_usual_route_open(from: Junction, to: Junction, blocked: [Lane]) -> Bool {
  if blocked.is_empty() { return true }
  var junction = from
  while usual_routes[Int(to)][Int(junction)]?.first is some(road) {
    if not is_open(road, blocked) { return false }
    junction = road.to
  }

  true
}

// Returns none if the blocked lanes leave no way through.
pub fn route(from: Junction, to: Junction, blocked: [Lane]) -> Route? {
  if is_usual_route_open(from, to, blocked) { return usual_routes[Int(to)][Int(from)] }
  routes_to(to, blocked)[Int(from)]
}

pub fn usual_minutes(from: Junction, to: Junction) -> Int {
  usual_routes[Int(to)][Int(from)]?.minutes else panic("every junction can be reached")
}

// The end at which a crew starts a street, and the drive to it.
pub data Approach { start: Junction, minutes: Int }

// It's the nearer end, or `from` in a tie, and none if the street can't be reached. Crews both
// drive and order their rounds by this, so an order is reckoned as it will be driven.
pub fn approach(street: Street, blocked: [Lane], minutes_to: fn(Junction) -> Int?) -> Approach? {
  if blocked.has(:street(street)) { return none }
  one = try minutes_to(street.from)
  other = try minutes_to(street.to)
  Approach { start: if other < one { street.to } else { street.from }, minutes: min(one, other) }
}

// The routes to the tip and to the ends of some streets, with some lanes shut. Ordering a round
// asks for each of them many times. With nothing shut they're the usual ones, and aren't copied.
pub type Atlas { pub readonly shut: List<Lane>, by_goal: List<List<Route?>> }

pub fn Atlas.new(streets: [Street], shut: [Lane]) -> Atlas {
  if shut.is_empty() { return Atlas { shut, by_goal: [] } }
  goals = streets.flat_map(street => [street.from, street.to]) + [Junction.tip]
  by_goal = Junction.all.map(goal => if goals.has(goal) { routes_to(goal, shut) } else { [] })
  Atlas { shut, by_goal }
}

// Returns none if it has no way there.
pub fn Atlas.minutes(self, from: Junction, to: Junction) -> Int? {
  by_goal: [List<Route?>] = if @shut.is_empty() { usual_routes[..] } else { @by_goal[..] }
  (try by_goal.get(Int(to))?.get(Int(from)))?.minutes
}

const neighbors_by_street: List<List<Crew>> = Street.all.map(street => {
  Crew.all.filter(crew => Street.all.any(own => own.crew == crew and are_near(own, street)))
})

fn are_near(one: Street, other: Street) -> Bool {
  [one.from, one.to].any(end => {
    min(usual_minutes(end, other.from), usual_minutes(end, other.to)) <= neighbor_minutes
  })
}

// A street's own crew counts too, so that it can be handed back.
pub fn is_neighbor(crew: Crew, street: Street) -> Bool {
  neighbors_by_street[Int(street)].has(crew)
}
