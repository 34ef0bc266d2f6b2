// How a crew chooses its next job, which it does at every junction. It works its round in order,
// comes back later to a street that's blocked, and only starts a street if all of it will fit
// aboard and reach the tip before closing. Once it has set out for a street, it keeps to that one.
import ./events { Conditions }
import ./ledger
import ./routes
import ./town { Junction, Lane, Road, Street }

pub const bins_a_minute = 4

// `leaving` is the way out of a street that has just been handed to another crew.
pub type Errand = street(Street) | tip | depot | leaving

pub type Job =
  | driving(road: Road, errand: Errand)
  | lifting(street: Street, from: Junction, bin_kg: Int)
  | tipping
  | waiting
  | parked
  | broken_down

// All that a crew knows as it chooses. `aim` is the street that it has set out for.
pub data Driver {
  now: Int,
  blocked: List<Lane>,
  junction: Junction,
  load: Int,
  round: [Street],
  bins_left: [Int],
  conditions: read Conditions,
  aim: Street? = none,
}

pub fn lifting_minutes(bins: Int) -> Int { bins.ceil_div(bins_a_minute) }

pub fn Driver.next_job(self) -> Job {
  // A crew starts only a street of its own round, and only if all of it will fit aboard.
  claim if result is :lifting(street, _, bin_kg) {
    @round.has(street)
      and bin_kg > 0
      and @load + @bins_left[Int(street)] * bin_kg <= ledger.capacity_kg
  }

  if @junction == :tip and @load > 0 and @now <= @conditions.closing { return :tipping }
  if @aim is some(street) and @keep_to(street) is some(job) { return job }
  if @round.first_where(street => @has_time_for(street)) is some(street) {
    return @work_toward(street)
  }

  if @is_worth_waiting() { return :waiting }
  if @load > 0 and not @is_too_late_to_tip() { return @drive(:tip, :tip) }
  if @junction == :depot { :parked } else { @drive(:depot, :depot) }
}

// Returns none if news has put the street out of reach.
fn Driver.keep_to(self, street: Street) -> Job? {
  if not @round.has(street) or not @has_room_for(street) { return none }

  // A lane that reopens can bring the other end nearer, though starting there would take too long.
  (near, _) = try @approach(@junction, street)
  start = try [near, street.other_end(near)].first_where(end => @has_time_from(end, street))
  @start_at(start, street)
}

fn Driver.work_toward(self, street: Street) -> Job {
  if not @has_room_for(street) { return @drive(:tip, :tip) }
  (start, _) = @approach(@junction, street) else return :waiting
  @start_at(start, street)
}

fn Driver.start_at(self, start: Junction, street: Street) -> Job {
  if start != @junction { return @drive(start, :street(street)) }
  :lifting(street, start, @conditions.bin_kg(street))
}

fn Driver.drive(self, goal: Junction, errand: Errand) -> Job {
  road = routes.route(@junction, goal, @blocked)?.first else return :waiting
  :driving(road, errand)
}

fn Driver.has_room_for(self, street: Street) -> Bool {
  @load + @bins_left[Int(street)] * @conditions.bin_kg(street) <= ledger.capacity_kg
}

fn Driver.has_time_for(self, street: Street) -> Bool {
  // Late in the day, this spares a search for a way round the blocked lanes. It allows for a
  // street with so few bins that lifting them is quicker than driving along it.
  at_least = routes.usual_minutes(@junction, :tip) - town.street_minutes
  if @now + at_least > @conditions.closing { return false }
  @minutes_to_clear(street) is some(minutes) and @now + minutes <= @conditions.closing
}

fn Driver.has_time_from(self, start: Junction, street: Street) -> Bool {
  way_there = @minutes_between(@junction, start) else return false
  rest = @minutes_from_start(start, street) else return false
  @now + way_there + rest <= @conditions.closing
}

fn Driver.is_worth_waiting(self) -> Bool {
  @conditions.reopenings(@now).any(later => {
    then = Driver { ..self, now: later, blocked: @conditions.blocked_at(later) }
    @round.any(street => then.has_time_for(street))
  })
}

fn Driver.is_too_late_to_tip(self) -> Bool {
  @now + (@minutes_between(@junction, :tip) else 0) > @conditions.closing
}

// How long it would take to get a street's refuse to the tip's gate, unloading first if need be.
fn Driver.minutes_to_clear(self, street: Street) -> Int? {
  var from = @junction, minutes = 0
  if not @has_room_for(street) {
    minutes = (try @minutes_between(from, :tip)) + @conditions.tipping_minutes()
    from = :tip
  }

  (start, way_there) = try @approach(from, street)
  minutes + way_there + (try @minutes_from_start(start, street))
}

fn Driver.minutes_from_start(self, start: Junction, street: Street) -> Int? {
  way_to_tip = try @minutes_between(street.other_end(start), :tip)
  lifting_minutes(@bins_left[Int(street)]) + way_to_tip
}

// The end of a street that can be reached first, and how many minutes away that is.
fn Driver.approach(self, from: Junction, street: Street) -> (Junction, Int)? {
  if @blocked.has(:street(street)) { return none }
  one = try @minutes_between(from, street.from)
  other = try @minutes_between(from, street.to)
  if other < one { (street.to, other) } else { (street.from, one) }
}

fn Driver.minutes_between(self, from: Junction, to: Junction) -> Int? {
  routes.route(from, to, @blocked)?.minutes
}
