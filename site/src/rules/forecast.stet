// What the wall expects at one minute. Everything here is worked out from a World, by running a
// copy of it forward on the estimates that had been given by then.
import ./clock
import ./routes
import ./town { Crew, Street }
import ./world { Outlook, Span, World }

pub table Status | label: Str {
  collected      | "collected"
  on_course      | "on course"
  amber          | "amber"
  red            | "red"
}

pub type Forecast { statuses: List<Status> }

pub fn Forecast.new(world: World) -> Forecast {
  claim every street: Street { result.status(street) == status_by_the_brief(world, street) }

  left = Crew.all.map(crew => world.outlook(crew).left)
  Forecast { statuses: Street.all.map(street => status(world, street, left)) }
}

pub fn Forecast.status(self, street: Street) -> Status { @statuses[Int(street)] }

pub fn Forecast.count(self, wanted: Status) -> Int { @statuses.count(other => other == wanted) }

// `left` has the streets that each crew is set to miss.
fn status(world: World, street: Street, left: [List<Street>]) -> Status {
  proved require left.size == Crew.all.size
  proved require every crew: Crew { left[Int(crew)] == misses(world, crew) }

  claim result == status_by_the_brief(world, street)

  if world.bins_left(street) == 0 { return :collected }
  if not Crew.all.any(crew => left[Int(crew)].has(street)) { return :on_course }
  if Crew.all.any(crew => can_take(world, street, crew, left[Int(crew)])) { :amber } else { :red }
}

// A street that's set to be missed is amber while some neighbor can take it, and red once none can.
spec fn status_by_the_brief(world: World, street: Street) -> Status {
  opaque

  if world.bins_left(street) == 0 { return :collected }
  if not any crew: Crew { misses(world, crew).has(street) } { return :on_course }
  if any crew: Crew { could_save(world, street, crew) } { :amber } else { :red }
}

// A neighbor has the room and time for another crew's street if it would collect it, tip it, and
// miss no street that it wasn't going to miss anyway.
spec fn could_save(world: World, street: Street, crew: Crew) -> Bool {
  is_anothers = world.bins_left(street) > 0 and not world.truck(crew).round.has(street)
  if not (is_anothers and routes.is_neighbor(crew, street)) { return false }

  tried = world.with_handover(street, crew)
  not misses(tried, crew).has(street)
    and tried.solo_at(crew, clock.day_end).load == 0
    and every other in misses(tried, crew) { misses(world, crew).has(other) }
}

// The streets that a crew would leave, if it lived through the rest of the day with no more news.
spec fn misses(world: World, crew: Crew) -> [Street] {
  world.solo_at(crew, clock.day_end).truck.round
}

// With no more news, the streets that are missed are just those that were amber or red.
pub proof fn a_forecast_comes_true(world: World, ending: World, street: Street) {
  require world.leads_to(ending) and ending.now == clock.day_end
  claim if Forecast(world) returns forecast {
    (forecast.status(street) is :amber | :red) == (ending.bins_left(street) > 0)
  }

  unfold world.leads_to(ending)
  prove every crew: Crew { ending.solo(crew).truck.round == misses(world, crew) }
  prove every crew: Crew { ending.truck(crew).round == misses(world, crew) }
}

fn can_take(world: World, street: Street, crew: Crew, left_anyway: [Street]) -> Bool {
  proved require left_anyway == misses(world, crew)
  claim result == could_save(world, street, crew)

  if not world.can_hand_over(street, crew) { return false }
  outlook = world.with_handover(street, crew).outlook(crew)
  outlook.load == 0 and outlook.left.all(other => left_anyway.has(other))
}

// A round is finished when its last load reaches the tip's gate.
pub type Finish = at(Int) | not_today | nothing_to_tip

// What it would take for a crew to finish its whole round, even if that runs past closing, and how
// many streets it's set to miss because it can't.
pub data Projection { finish: Finish, spans: List<Span>, streets_short: Int }

pub fn projection(world: World, crew: Crew) -> Projection {
  claim result.streets_short == misses(world, crew).size

  // A crew that's set to miss a street is never shown finishing in time.
  claim if result.streets_short > 0 {
    result.finish == :not_today or (result.finish is :at(time) and time > world.conditions.closing)
  }

  // A crew that will get everything tipped is shown finishing when it will. No crew is shown a
  // finish in time that isn't really its last arrival at the tip.
  spec ending = world.solo_at(crew, clock.day_end)
  claim if ending.is_done() and ending.truck.last_at_tip is some(time) {
    result.finish == :at(time)
  }

  claim if result.finish is :at(time) and time <= world.conditions.closing {
    ending.truck.last_at_tip == time
  }

  // A late finish is the minute at which the last load would reach the gate, if the crew were told
  // now that the tip would stay open. It's shown whenever there is one.
  spec overtime = world.solo(crew).after_overtime(world.conditions, world.now)
  claim every time: Int {
    if time > world.conditions.closing and not ending.is_done() {
      (result.finish == :at(time)) == (overtime.is_done() and overtime.truck.last_at_tip == time)
    }
  }

  likely = world.outlook(crew)
  streets_short = likely.left.size
  whole = if is_complete(likely) { likely } else { world.outlook_without_closing(crew) }
  finish = finish_of(whole)

  // A crew gives up a street or a load that it could only tip in time if a lane reopened meanwhile.
  falls_short = streets_short > 0 or whole.last_at_tip != likely.last_at_tip
  if falls_short and finish.is_by(world.conditions.closing) {
    return Projection { finish: :not_today, spans: world.outlook(crew).spans, streets_short }
  }

  Projection { finish, spans: whole.spans, streets_short }
}

fn Finish.is_by(self, closing: Int) -> Bool {
  match self {
    :at(time) => time <= closing
    :nothing_to_tip => true
    :not_today => false
  }
}

fn is_complete(outlook: Outlook) -> Bool { outlook.left.is_empty() and outlook.load == 0 }

fn finish_of(outlook: Outlook) -> Finish {
  if not is_complete(outlook) { return :not_today }
  if outlook.last_at_tip is some(minute) { :at(minute) } else { :nothing_to_tip }
}

// Whether a crew could take a street, or else why not. A time is when it would then finish. A crew
// that's set to miss streets either way can say yes too, but has no finish to promise.
pub type Answer =
  | can_take(Int)
  | can_take_but_short(streets: Int)
  | no_room(Int)
  | no_time(Int)
  | cannot_finish
  | too_far

pub fn Answer.is_yes(self) -> Bool { self is :can_take(_) | :can_take_but_short(_) }

pub fn answer(world: World, street: Street, crew: Crew) -> Answer {
  claim (result is :can_take(_) | :can_take_but_short(_)) == could_save(world, street, crew)

  // A crew that promises a finish in time would have its whole round tipped, and at that minute.
  spec ending = world.with_handover(street, crew).solo_at(crew, clock.day_end)
  claim if result is :can_take(finish) { ending.is_done() and ending.truck.last_at_tip == finish }
  claim if result is :can_take_but_short(streets) { streets == ending.truck.round.size > 0 }

  // This is the one answer that she can't overrule.
  claim (result == :too_far) == not routes.is_neighbor(crew, street)

  if not routes.is_neighbor(crew, street) { return :too_far }
  trial = world.with_handover(street, crew)
  if can_take(world, street, crew, world.outlook(crew).left) {
    outlook = trial.outlook(crew)
    if not outlook.left.is_empty() { return :can_take_but_short(outlook.left.size) }
    return :can_take(outlook.last_at_tip else panic("the street's load was tipped"))
  }

  with_street = projection(trial, crew)
  :at(finish) = with_street.finish else return :cannot_finish
  if finish >= clock.midnight { return :cannot_finish }
  needs_another_trip = trips(with_street) > trips(projection(world, crew))
  if needs_another_trip and is_still_out(world, crew) { :no_room(finish) } else { :no_time(finish) }
}

fn trips(ahead: Projection) -> Int { ahead.spans.count(span => span.job == :tipping) }

// A crew that has finished would need another trip too, but not for want of room.
fn is_still_out(world: World, crew: Crew) -> Bool {
  truck = world.truck(crew)
  not truck.round.is_empty() or (world.ledger.load(crew) > 0 and truck.junction != :tip)
}
