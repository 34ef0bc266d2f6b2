// What the wall expects at one minute. Everything here is worked out from a World, by running a
// copy of it forward on the estimates that had been given by then.
import ./routes
import ./town { Crew, Street }
import ./world { Outlook, Span, World }

pub type Status = collected | on_course | amber | red

pub type Forecast { statuses: List<Status> }

pub fn Forecast.new(world: World) -> Forecast {
  claim every street: Street {
    result.statuses[Int(street)] == status_by_the_brief(world, street)
  }

  left = Crew.all.map(crew => world.outlook(crew).left)
  Forecast { statuses: Street.all.map(street => status(world, street, left)) }
}

pub fn Forecast.status(self, street: Street) -> Status { @statuses[Int(street)] }

pub fn Forecast.count(self, wanted: Status) -> Int { @statuses.count(other => other == wanted) }

// `left` has the streets that each crew is set to miss.
fn status(world: World, street: Street, left: [List<Street>]) -> Status {
  if world.bins_left(street) == 0 { return :collected }
  if not Crew.all.any(crew => left[Int(crew)].has(street)) { return :on_course }
  if Crew.all.any(crew => can_take(world, street, crew, left[Int(crew)])) { :amber } else { :red }
}

// A street that's set to be missed is amber while some neighbor can take it, and red once none can.
spec fn status_by_the_brief(world: World, street: Street) -> Status {
  is_at_risk = any crew: Crew { world.outlook(crew).left.has(street) }
  has_taker = any crew: Crew { can_take(world, street, crew, world.outlook(crew).left) }
  if world.bins_left(street) == 0 { return :collected }
  if not is_at_risk { :on_course } else if has_taker { :amber } else { :red }
}

// A crew has the room and time for a street if it would collect it, tip it, and miss no street
// that it wasn't going to miss anyway.
fn can_take(world: World, street: Street, crew: Crew, left_anyway: [Street]) -> Bool {
  claim if result {
    routes.is_neighbor(crew, street) and world.holder(street) != crew
  }

  if not world.can_hand_over(street, crew) { return false }
  outlook = world.with_handover(street, crew).outlook(crew)
  outlook.load == 0 and outlook.left.all(other => left_anyway.has(other))
}

// A round is finished when its last load reaches the tip's gate.
pub type Finish = at(Int) | not_today | nothing_to_tip

// What it would take for a crew to finish its whole round, even if that runs past closing, and how
// many streets it's set to miss because it can't.
pub data Projection { finish: Finish, spans: List<Span>, streets_short: Int }

pub fn projection(world: World, crew: Crew) -> Projection {
  likely = world.outlook(crew)
  streets_short = likely.left.size
  whole = if is_complete(likely) { likely } else { world.outlook_without_closing(crew) }
  Projection { finish: finish_of(whole), spans: whole.spans, streets_short }
}

fn is_complete(outlook: Outlook) -> Bool { outlook.left.is_empty() and outlook.load == 0 }

fn finish_of(outlook: Outlook) -> Finish {
  if not is_complete(outlook) { return :not_today }
  if outlook.last_at_tip is some(minute) { :at(minute) } else { :nothing_to_tip }
}

// Whether a crew could take a street, or else why not. A time is when it would then finish.
pub type Answer = can_take(Int) | no_room(Int) | no_time(Int) | cannot_finish | too_far

pub fn answer(world: World, street: Street, crew: Crew) -> Answer {
  if not routes.is_neighbor(crew, street) { return :too_far }
  trial = world.with_handover(street, crew)
  if can_take(world, street, crew, world.outlook(crew).left) {
    return :can_take(trial.outlook(crew).last_at_tip else panic("the street's load was tipped"))
  }

  with_street = projection(trial, crew)
  :at(finish) = with_street.finish else return :cannot_finish
  needs_another_trip = trips(with_street) > trips(projection(world, crew))
  if needs_another_trip and is_still_out(world, crew) { :no_room(finish) } else { :no_time(finish) }
}

fn trips(ahead: Projection) -> Int { ahead.spans.count(span => span.job == :tipping) }

// A crew that has finished would need another trip too, but not for want of room.
fn is_still_out(world: World, crew: Crew) -> Bool {
  truck = world.truck(crew)
  not truck.round.is_empty() or (world.ledger.load(crew) > 0 and truck.junction != :tip)
}
