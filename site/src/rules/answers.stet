// Whether a crew has the room and time for another's street, and what it says when it's asked.
import ./clock
import ./finishes { Projection, projection }
import ./routes
import ./town { Crew, Street }
import ./world { World, misses }

// A neighbor has the room and time for another crew's street if it would collect it, tip it, and
// miss no street that it wasn't going to miss anyway.
pub spec fn could_save(world: World, street: Street, crew: Crew) -> Bool {
  is_anothers = world.bins_left(street) > 0 and not world.truck(crew).round.has(street)
  if not (is_anothers and routes.is_neighbor(crew, street)) { return false }

  tried = world.with_handover(street, crew)
  not misses(tried, crew).has(street)
    and tried.solo_at(crew, clock.day_end).load == 0
    and every other in misses(tried, crew) { misses(world, crew).has(other) }
}

pub fn can_take(world: World, street: Street, crew: Crew, left_anyway: [Street]) -> Bool {
  proved require left_anyway == misses(world, crew)
  claim result == could_save(world, street, crew)

  if not world.can_hand_over(street, crew) { return false }
  outlook = world.with_handover(street, crew).outlook(crew)
  outlook.load == 0 and outlook.left.all(other => left_anyway.has(other))
}

// Whether a crew could take a street, or else why not. A time is when it would then finish. A crew
// that's set to miss streets either way can say yes too, but has no finish to promise.
pub type Answer =
  | can_take(Int)
  | can_take_but_short(streets: Int)
  | no_room(Int)
  | no_time(Int)
  | cannot_finish
  | too_far

pub fn Answer.is_yes(self) -> Bool { self is :can_take(_) | :can_take_but_short(_) }

pub fn answer(world: World, street: Street, crew: Crew) -> Answer {
  claim (result is :can_take(_) | :can_take_but_short(_)) == could_save(world, street, crew)

  // A crew that promises a finish in time would have its whole round tipped, and at that minute.
  spec ending = world.with_handover(street, crew).solo_at(crew, clock.day_end)
  claim if result is :can_take(finish) { ending.is_done() and ending.truck.last_at_tip == finish }
  claim if result is :can_take_but_short(streets) { streets == ending.truck.round.size > 0 }

  // This is the one answer that she can't overrule.
  claim (result == :too_far) == not routes.is_neighbor(crew, street)

  if not routes.is_neighbor(crew, street) { return :too_far }
  trial = world.with_handover(street, crew)
  if can_take(world, street, crew, world.outlook(crew).left) {
    outlook = trial.outlook(crew)
    if not outlook.left.is_empty() { return :can_take_but_short(outlook.left.size) }
    return :can_take(outlook.last_at_tip else panic("the street's load was tipped"))
  }

  with_street = projection(trial, crew)
  :at(finish) = with_street.finish else return :cannot_finish
  if finish >= clock.midnight { return :cannot_finish }
  needs_another_trip = trips(with_street) > trips(projection(world, crew))
  if needs_another_trip and is_still_out(world, crew) { :no_room(finish) } else { :no_time(finish) }
}

fn trips(ahead: Projection) -> Int { ahead.spans.count(span => span.job == :tipping) }

// A crew that has finished would need another trip too, but not for want of room.
fn is_still_out(world: World, crew: Crew) -> Bool {
  truck = world.truck(crew)
  not truck.round.is_empty() or (world.ledger.load(crew) > 0 and truck.junction != :tip)
}
