import ./driver { Driver, Job, Stop }
import ./events { Conditions }
import ./rounds
import ./routes { Atlas }
import ./town { Crew, Junction, Lane, Road, Street }

// A job, how many minutes it takes, and how many of those have been worked. Standing idle has its
// minutes too, so that when a crew next thinks doesn't depend on when anyone looks at it.
// `head_start` is how much of its road was already behind the truck when the job began.
pub data Stint { job: Job, minutes: Int, done: Int = 0, head_start: F64 = 0.0 }

// `part` is how much of the way the truck has come, from 0 to 1.
pub type Place = at(Junction) | between(from: Junction, to: Junction, part: F64)

// `junction` is where the truck will be when its stint ends, and `round` has the streets that it
// has yet to finish. `aim` is the one that it has set out for.
pub data Truck {
  crew: Crew,
  junction: Junction,
  stint: Stint,
  round: List<Street>,
  aim: Street? = none,
  last_at_tip: Int? = none,
}

pub fn Truck.new(crew: Crew) -> Truck {
  Truck {
    crew,
    junction: :depot,
    stint: Stint { job: :parked, minutes: 0 },
    round: Street.all.filter(street => street.crew == crew),
  }
}

pub fn Stint.minutes_left(self) -> Int { @minutes - @done }

fn Stint.way(self) -> F64 {
  if @done == 0 { return @head_start }
  @head_start + (1.0 - @head_start) * F64(@done) / F64(@minutes)
}

pub fn Truck.place(self) -> Place {
  match @stint.job {
    :driving(road, _) => :between(road.from, @junction, @stint.way())
    :lifting(_, from, _) => :between(from, @junction, @stint.way())
    :tipping | :waiting | :parked | :broken_down => :at(@junction)
  }
}

pub fn Truck.begin_next_job(edit self, round: [Stop], load: Int, conditions: Conditions, now: Int) {
  blocked = conditions.blocked_at(now)
  job = Driver { now, blocked, junction: @junction, load, round, conditions, aim: @aim }.next_job()
  minutes = match job {
    :driving(road, _) => road.minutes
    :lifting(street, _, _) => driver.lifting_minutes(driver.bins_on(round, street))
    :tipping => conditions.tipping_minutes()
    :waiting | :parked | :broken_down => conditions.idle_minutes(now)
  }

  @stint = Stint { job, minutes }
  @aim = if job is :driving(_, :street(street)) { street } else { none }
  match job {
    :driving(road, _) => @junction = road.to
    :lifting(street, from, _) => @junction = street.other_end(from)
    :tipping => @last_at_tip = now
    :waiting | :parked | :broken_down => {}
  }
}

// An idle crew stops waiting, and so chooses its next job afresh.
pub fn Truck.rouse(edit self) {
  if @stint.job is :waiting | :parked { @stint = Stint { job: @stint.job, minutes: 0 } }
}

// A truck that's partway along the street leaves the rest of its bins, and drives out of it.
pub fn Truck.give_up(edit self, street: Street) {
  claim @round == (old @round).filter(other => other != street)
  claim identical(@place(), old @place())

  @round.retain(other => other != street)
  :lifting(current, from, _) = @stint.job else return
  if current != street or @stint.minutes_left() == 0 { return }

  road = Road { ..Lane.street(street).road(), from, to: @junction }
  minutes = road.minutes - @stint.done * road.minutes / @stint.minutes
  @stint = Stint { job: :driving(road, :leaving), minutes, head_start: @stint.way() }
}

pub fn Truck.take_on(edit self, street: Street) {
  claim is_permutation(@round, old @round + [street])
  claim identical(@stint, old @stint) and @junction == old @junction

  @round.push(street)
  @aim = none
}

// The crew finishes any street that it's lifting, and plans the rest afresh. It starts from the
// town's list, so if it's given several streets at once, it doesn't matter which it hears of first.
pub fn Truck.order_round(edit self, shut: [Lane]) {
  claim every street: Street { @round.count_of(street) == Int((old @round).has(street)) }
  claim identical(self, Truck { ..old self, round: @round })

  streets = Street.all.filter(street => @round.has(street))
  lifting = streets.filter(street => @is_lifting(street))
  ahead = streets.filter(street => not @is_lifting(street))
  own = ahead.filter(street => street.crew == @crew)
  handed = ahead.filter(street => street.crew != @crew)
  prove every street: Street { Street.all.count_of(street) == 1 }
  prove every street: Street { streets.count_of(street) == Int(@round.has(street)) }
  prove is_permutation(streets, lifting + ahead) and is_permutation(ahead, own + handed)
  @round = lifting + rounds.order(Atlas(ahead, shut), @junction, own, handed)
}

fn Truck.is_lifting(self, street: Street) -> Bool {
  @stint.job is :lifting(current, _, _) and current == street
}
