// How a crew chooses its next job, which it does at every junction. It works its round in order,
// comes back later to a street that's blocked, and only starts a street if all of it will fit
// aboard and reach the tip before closing. Once it has set out for a street, it keeps to that one.
import ./events { Conditions }
import ./ledger
import ./routes { Approach }
import ./town { Junction, Lane, Road, Street }

pub const bins_a_minute = 4

// `leaving` is the way out of a street that has just been handed to another crew.
pub type Errand = street(Street) | tip | depot | leaving

pub type Job =
  | driving(road: Road, errand: Errand)
  | lifting(street: Street, from: Junction, bin_kg: Int)
  | tipping
  | waiting
  | parked
  | broken_down

// A street on a crew's round, with the bins that are left there.
pub data Stop { street: Street, bins: Int }

// All that a crew knows as it chooses, which is nothing of the other crews' streets. `aim` is the
// street that it has set out for.
pub data Driver {
  now: Int,
  blocked: List<Lane>,
  junction: Junction,
  load: Int,
  round: [Stop],
  conditions: read Conditions,
  aim: Street? = none,
}

pub fn lifting_minutes(bins: Int) -> Int { bins.ceil_div(bins_a_minute) }

pub fn bins_on(round: [Stop], street: Street) -> Int {
  round.first_where(stop => stop.street == street)?.bins else 0
}

pub fn Driver.next_job(self) -> Job {
  // A crew starts only a street of its own round, and only if all of it will fit aboard.
  claim if result is :lifting(street, _, bin_kg) {
    bin_kg > 0 and any stop in @round {
      stop.street == street and @load + stop.bins * bin_kg <= ledger.capacity_kg
    }
  }

  if @junction == :tip and @load > 0 and @now <= @conditions.closing { return :tipping }
  if @round.first_where(stop => stop.street == @aim) is some(stop) and @keep_to(stop) is some(job) {
    return job
  }

  if @round.first_where(stop => @has_time_for(stop)) is some(stop) { return @work_toward(stop) }
  if @is_worth_waiting() { return :waiting }
  if @load > 0 and not @is_too_late_to_tip() { return @drive(:tip, :tip) }
  if @junction == :depot { :parked } else { @drive(:depot, :depot) }
}

// Returns none if news has put the street out of reach.
fn Driver.keep_to(self, stop: Stop) -> Job? {
  if not @has_room_for(stop) { return none }

  // A lane that reopens can bring the other end nearer, though starting there would take too long.
  near = try @approach(@junction, stop.street)?.start
  start = try [near, stop.street.other_end(near)].first_where(end => @has_time_from(end, stop))
  @start_at(start, stop.street)
}

fn Driver.work_toward(self, stop: Stop) -> Job {
  if not @has_room_for(stop) { return @drive(:tip, :tip) }
  start = @approach(@junction, stop.street)?.start else return :waiting
  @start_at(start, stop.street)
}

fn Driver.start_at(self, start: Junction, street: Street) -> Job {
  if start != @junction { return @drive(start, :street(street)) }
  :lifting(street, start, @conditions.bin_kg(street))
}

fn Driver.drive(self, goal: Junction, errand: Errand) -> Job {
  road = routes.route(@junction, goal, @blocked)?.first else return :waiting
  :driving(road, errand)
}

fn Driver.has_room_for(self, stop: Stop) -> Bool {
  @load + stop.bins * @conditions.bin_kg(stop.street) <= ledger.capacity_kg
}

fn Driver.has_time_for(self, stop: Stop) -> Bool {
  // Late in the day, this spares a search for a way round the blocked lanes. It allows for a
  // street with so few bins that lifting them is quicker than driving along it.
  at_least = routes.usual_minutes(@junction, :tip) - town.street_minutes
  if @now + at_least > @conditions.closing { return false }
  @minutes_to_clear(stop) is some(minutes) and @now + minutes <= @conditions.closing
}

fn Driver.has_time_from(self, start: Junction, stop: Stop) -> Bool {
  way_there = @minutes_between(@junction, start) else return false
  rest = @minutes_from_start(start, stop) else return false
  @now + way_there + rest <= @conditions.closing
}

fn Driver.is_worth_waiting(self) -> Bool {
  @conditions.reopenings(@now).any(later => {
    then = Driver { ..self, now: later, blocked: @conditions.blocked_at(later) }
    @round.any(stop => then.has_time_for(stop))
  })
}

fn Driver.is_too_late_to_tip(self) -> Bool {
  @now + (@minutes_between(@junction, :tip) else 0) > @conditions.closing
}

// How long it would take to get a street's refuse to the tip's gate, unloading first if need be.
fn Driver.minutes_to_clear(self, stop: Stop) -> Int? {
  var from = @junction, minutes = 0
  if not @has_room_for(stop) {
    minutes = (try @minutes_between(from, :tip)) + @conditions.tipping_minutes()
    from = :tip
  }

  way_there = try @approach(from, stop.street)
  minutes + way_there.minutes + (try @minutes_from_start(way_there.start, stop))
}

fn Driver.minutes_from_start(self, start: Junction, stop: Stop) -> Int? {
  way_to_tip = try @minutes_between(stop.street.other_end(start), :tip)
  lifting_minutes(stop.bins) + way_to_tip
}

fn Driver.approach(self, from: Junction, street: Street) -> Approach? {
  routes.approach(street, @blocked, end => @minutes_between(from, end))
}

fn Driver.minutes_between(self, from: Junction, to: Junction) -> Int? {
  routes.route(from, to, @blocked)?.minutes
}
