// Whether a crew has the room and time for another's street, and what it says when it's asked.
import ./clock
import ./finishes { Projection, projection }
import ./routes
import ./town { Crew, Street }
import ./world { Outlook, World, misses }

// A neighbor has the room and time for another crew's street if it would collect it, tip it, and
// miss no street that it wasn't going to miss anyway.
pub spec fn could_save(world: World, street: Street, crew: Crew) -> Bool {
  is_anothers = world.bins_left(street) > 0 and not world.truck(crew).round.has(street)
  if not (is_anothers and routes.is_neighbor(crew, street)) { return false }

  tried = world.with_handover(street, crew)
  not misses(tried, crew).has(street)
    and tried.solo_at(crew, clock.day_end).load == 0
    and every other in misses(tried, crew) { misses(world, crew).has(other) }
}

pub fn can_take(world: World, street: Street, crew: Crew, left_anyway: [Street]) -> Bool {
  proved require left_anyway == misses(world, crew)
  claim result == could_save(world, street, crew)

  world.can_hand_over(street, crew)
    and is_harmless(world.with_handover(street, crew).outlook(crew), left_anyway)
}

fn is_harmless(with_street: Outlook, left_anyway: [Street]) -> Bool {
  with_street.load == 0 and with_street.left.all(street => left_anyway.has(street))
}

// Whether a crew could take a street, or else why not. A time is when it would then finish.
pub type Answer =
  | can_take(Int)  // It would get its whole round tipped.
  | can_take_but_short(streets: Int)  // It would miss only streets that it's set to miss anyway.
  | no_room(Int)  // It would be late, and the street would cost it another trip to unload.
  | no_time(Int)  // It would be late for any other reason.
  | cannot_finish  // It would have no finish before midnight.
  | too_far  // It isn't a neighbor.

pub fn Answer.is_yes(self) -> Bool { self is :can_take(_) | :can_take_but_short(_) }

pub fn answer(world: World, street: Street, crew: Crew) -> Answer {
  claim (result is :can_take(_) | :can_take_but_short(_)) == could_save(world, street, crew)

  // A crew that promises a finish in time would have its whole round tipped, and at that minute.
  spec ending = world.with_handover(street, crew).solo_at(crew, clock.day_end)
  claim if result is :can_take(finish) { ending.is_done() and ending.truck.last_at_tip == finish }
  claim if result is :can_take_but_short(streets) { streets == ending.truck.round.size > 0 }

  // This is the one answer that she can't overrule.
  claim (result == :too_far) == not routes.is_neighbor(crew, street)

  if not routes.is_neighbor(crew, street) { return :too_far }

  trial = world.with_handover(street, crew)
  with_street = trial.outlook(crew)
  if world.can_hand_over(street, crew) and is_harmless(with_street, world.outlook(crew).left) {
    yes(with_street)
  } else {
    why_not(world, crew, projection(trial, crew))
  }
}

fn yes(with_street: Outlook) -> Answer {
  if not with_street.left.is_empty() { return :can_take_but_short(with_street.left.size) }
  :can_take(with_street.last_at_tip else panic("the street's load was tipped"))
}

fn why_not(world: World, crew: Crew, with_street: Projection) -> Answer {
  match with_street.finish {
    :not_today | :nothing_to_tip => :cannot_finish
    :at(time) if time >= clock.midnight => :cannot_finish
    :at(time) if lacks_room(world, crew, with_street) => :no_room(time)
    :at(time) => :no_time(time)
  }
}

fn lacks_room(world: World, crew: Crew, with_street: Projection) -> Bool {
  is_still_out(world, crew) and trips(with_street) > trips(projection(world, crew))
}

fn trips(ahead: Projection) -> Int { ahead.spans.count(span => span.job == :tipping) }

// A crew that has finished would need another trip too, but not for want of room.
fn is_still_out(world: World, crew: Crew) -> Bool {
  truck = world.truck(crew)
  not truck.round.is_empty() or (world.ledger.load(crew) > 0 and truck.junction != :tip)
}
