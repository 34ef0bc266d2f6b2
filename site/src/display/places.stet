// Where things go on the map.
import ../rules/town { Crew, Junction, Street }
import ../rules/world { Span, World }

pub data Point { x: F64, y: F64 }

// A truck's place, and the way that it faces in degrees.
pub data Pose { point: Point, angle: F64 }

pub fn along(from: Junction, to: Junction, part: F64) -> Point {
  Point { x: F64(from.x) + F64(to.x - from.x) * part, y: F64(from.y) + F64(to.y - from.y) * part }
}

fn heading(from: Junction, to: Junction) -> F64 {
  F64(to.y - from.y).atan2(F64(to.x - from.x)).to_degrees().round()
}

// The slant of a name that's written along a road, and isn't upside down.
pub fn label_angle(from: Junction, to: Junction) -> F64 {
  angle = heading(from, to)
  if angle >= 90.0 { angle - 180.0 } else if angle < -90.0 { angle + 180.0 } else { angle }
}

// These streets' names would run into a neighbor's on the usual side.
pub const named_below: List<Street> = [:herons_reach, :bargemen_way, :pilgrims_way]

// Where a truck is, and where it will be in a minute if there's no news.
pub data Move { from: Pose, to: Pose }

pub fn moves(world: World) -> List<Move> {
  var ahead = copy world
  _ = ahead.run_until(world.now + 1)
  Crew.all.map(crew => Move { from: truck_pose(world, crew), to: truck_pose(ahead, crew) })
}

pub fn Move.pose_at(self, part: F64) -> Pose {
  if part == 0.0 { return @from }
  (start, end) = (@from.point, @to.point)
  point = Point { x: start.x + (end.x - start.x) * part, y: start.y + (end.y - start.y) * part }
  Pose { point, angle: @to.angle }
}

fn truck_pose(world: World, crew: Crew) -> Pose {
  match world.truck(crew).place() {
    :at(junction) => standing_pose(junction, crew)
    :between(from, to, part) => Pose { point: along(from, to, part), angle: heading(from, to) }
  }
}

// Each truck is drawn at the same point, facing the same way, before and after a handover.
pub proof fn a_handover_moves_no_truck(world: World, street: Street, taker: Crew, crew: Crew) {
  claim identical(truck_pose(world.with_handover(street, taker), crew), truck_pose(world, crew))
}

// The depot and the tip have a bay for each truck.
fn standing_pose(junction: Junction, crew: Crew) -> Pose {
  var x = junction.x, y = junction.y
  if junction is :depot | :tip {
    x += Int(crew) % 2 * 40 - 20
    y += Int(crew) / 2 * 24 - 6
  }

  Pose { point: Point { x: F64(x), y: F64(y) }, angle: 0.0 }
}

// The two ends of the stretch of a street whose bins are still full. It can have been worked from
// both ends, if it was handed over half done.
pub fn stretch_left(spans: [Span], street: Street) -> (Point, Point) {
  (
    along(street.from, street.to, part_emptied(spans, street, street.from)),
    along(street.to, street.from, part_emptied(spans, street, street.to)),
  )
}

fn part_emptied(spans: [Span], street: Street, end: Junction) -> F64 {
  var bins = 0
  for span in spans {
    if span.job is :lifting(worked, from, _) and (worked, from) == (street, end) {
      bins += span.bins_lifted()
    }
  }

  F64(bins) / F64(street.bins)
}

expect label_angle(:b3, :a3) == 0.0 and label_angle(:b1, :b2) == -90.0
expect label_angle(:e2, :d3) == -45.0

// At 06:33 Alder has just come to the end of Depot Road, and turns north on a road of 3 minutes.
test "a truck at a junction glides on into its next road" {
  var world = World()
  _ = world.run_until(6 * 60 + 33)
  expect moves(world)[0].pose_at(0.0) == Pose { point: Point { x: 180.0, y: 340.0 }, angle: 0.0 }
  halfway = moves(world)[0].pose_at(0.5)
  expect (halfway.point.y.round(), halfway.angle) == (328.0, -90.0)
}

// At 06:45 Alder is halfway along Bailey Road, which runs from x = 180 to x = 70.
test "a truck whose street is handed over drives out from where it stood" {
  var world = World()
  _ = world.run_until(6 * 60 + 45)
  world.hear(:handover(:bailey_road, :cedar))
  for x in [125.0, 97.5, 70.0] {
    expect truck_pose(world, :alder).point == Point { x, y: 270.0 }
    _ = world.run_until(world.now + 1)
  }
}
