import ./driver { Driver, Job, Stop }
import ./events { Conditions }
import ./routes { nearer_end, usual_minutes }
import ./town { Crew, Junction, Lane, Road, Street }

// A job, how many minutes it takes, and how many of those have been worked. Standing idle has its
// minutes too, so that when a crew next thinks doesn't depend on when anyone looks at it.
// `head_start` is how much of its road was already behind the truck when the job began.
pub data Stint { job: Job, minutes: Int, done: Int = 0, head_start: F64 = 0.0 }

// `part` is how much of the way the truck has come, from 0 to 1.
pub type Place = at(Junction) | between(from: Junction, to: Junction, part: F64)

// `junction` is where the truck will be when its stint ends, and `round` has the streets that it
// has yet to finish. `aim` is the one that it has set out for.
pub data Truck {
  crew: Crew,
  junction: Junction,
  stint: Stint,
  round: List<Street>,
  aim: Street? = none,
  last_at_tip: Int? = none,
}

pub fn Truck.new(crew: Crew) -> Truck {
  Truck {
    crew,
    junction: :depot,
    stint: Stint { job: :parked, minutes: 0 },
    round: Street.all.filter(street => street.crew == crew),
  }
}

pub fn Stint.minutes_left(self) -> Int { @minutes - @done }

fn Stint.way(self) -> F64 {
  if @done == 0 { return @head_start }
  @head_start + (1.0 - @head_start) * F64(@done) / F64(@minutes)
}

pub fn Truck.place(self) -> Place {
  match @stint.job {
    :driving(road, _) => :between(road.from, @junction, @stint.way())
    :lifting(_, from, _) => :between(from, @junction, @stint.way())
    :tipping | :waiting | :parked | :broken_down => :at(@junction)
  }
}

pub fn Truck.begin_next_job(edit self, round: [Stop], load: Int, conditions: Conditions, now: Int) {
  blocked = conditions.blocked_at(now)
  job = Driver { now, blocked, junction: @junction, load, round, conditions, aim: @aim }.next_job()
  minutes = match job {
    :driving(road, _) => road.minutes
    :lifting(street, _, _) => driver.lifting_minutes(driver.bins_on(round, street))
    :tipping => conditions.tipping_minutes()
    :waiting | :parked | :broken_down => conditions.idle_minutes(now)
  }

  @stint = Stint { job, minutes }
  @aim = if job is :driving(_, :street(street)) { street } else { none }
  match job {
    :driving(road, _) => @junction = road.to
    :lifting(street, from, _) => @junction = street.other_end(from)
    :tipping => @last_at_tip = now
    :waiting | :parked | :broken_down => {}
  }
}

// An idle crew stops waiting, and so chooses its next job afresh.
pub fn Truck.rouse(edit self) {
  if @stint.job is :waiting | :parked { @stint = Stint { job: @stint.job, minutes: 0 } }
}

// A truck that's partway along the street leaves the rest of its bins, and drives out of it.
pub fn Truck.give_up(edit self, street: Street) {
  claim not @round.has(street)
  claim every other in old @round { other == street or @round.has(other) }
  claim @round == (old @round).filter(other => other != street)
  claim identical(@place(), old @place())

  @round.retain(other => other != street)
  :lifting(current, from, _) = @stint.job else return
  if current != street or @stint.minutes_left() == 0 { return }

  road = Road { ..Lane.street(street).road(), from, to: @junction }
  minutes = road.minutes - @stint.done * road.minutes / @stint.minutes
  @stint = Stint { job: :driving(road, :leaving), minutes, head_start: @stint.way() }
}

// The crew plans the rest of its round afresh, with its own streets in their usual order. So if
// it's given several streets at once, it doesn't matter which it hears of first.
pub fn Truck.take_on(edit self, street: Street) {
  claim is_permutation(@round, old @round + [street])
  claim identical(@stint, old @stint) and @junction == old @junction

  streets = (@round + [street]).sorted_by(other => (other.crew != @crew, Int(other)))
  @round.clear()
  @aim = none
  for index, next in streets {
    invariant is_permutation(@round, streets[..index])

    if next.crew == @crew { @round.push(next) } else { @fit_in(next) }
  }
}

// The street goes wherever in the round it adds the least driving. Of two such places it takes the
// later, so that the crew's own streets come first.
fn Truck.fit_in(edit self, street: Street) {
  claim is_permutation(@round, old @round + [street])

  var from = @junction, best_place = 0, least = Int.max_value()
  for place, next in @round {
    if @is_lifting(next) { continue }
    minutes = @detour(from, street, @round[place..])
    if minutes <= least { (best_place, least) = (place, minutes) }
    from = leg(from, next).end
  }

  if @detour(from, street, []) <= least { best_place = @round.size }
  @round.insert(best_place, street)
}

// The driving that a street adds, on the way through the later ones to the tip. It can change the
// end at which each of them is started, so both ways are followed until they meet.
fn Truck.detour(self, from: Junction, street: Street, later: [Street]) -> Int {
  first = leg(from, street)
  var longer = first.end, usual = from, minutes = first.minutes
  for next in later {
    if longer == usual { break }
    if @is_lifting(next) { continue }
    (longer_leg, usual_leg) = (leg(longer, next), leg(usual, next))
    minutes += longer_leg.minutes - usual_leg.minutes
    (longer, usual) = (longer_leg.end, usual_leg.end)
  }

  minutes + usual_minutes(longer, :tip) - usual_minutes(usual, :tip)
}

fn Truck.is_lifting(self, street: Street) -> Bool {
  @stint.job is :lifting(current, _, _) and current == street
}

// The drive to a street, and the end at which the crew comes out of it.
data Leg { minutes: Int, end: Junction }

fn leg(from: Junction, street: Street) -> Leg {
  start = nearer_end(street, from)
  Leg { minutes: usual_minutes(from, start), end: street.other_end(start) }
}

test "a street is fitted in where the round passes it" {
  var truck = Truck { ..Truck(:birch), round: [:mill_lane, :osier_walk, :lark_rise] }
  truck.take_on(:gas_street)
  truck.take_on(:bailey_road)
  expect truck.round == [:bailey_road, :mill_lane, :osier_walk, :lark_rise, :gas_street]
}

test "the order in which streets are given doesn't matter" (
  crew: Crew,
  one: Street,
  other: Street,
) {
  var first = Truck { ..Truck(crew), round: [] }, second = copy first
  first.take_on(one)
  first.take_on(other)
  second.take_on(other)
  second.take_on(one)
  expect first == second
}
