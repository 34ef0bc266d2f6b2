// When each crew is projected to finish its round, on what has been heard so far.
import ./clock
import ./town { Crew }
import ./world { Outlook, Span, World, misses }

// A round is finished when its last load reaches the tip's gate.
pub type Finish = at(Int) | not_today | nothing_to_tip

// What it would take for a crew to finish its whole round, even if that runs past closing, and how
// many streets it's set to miss because it can't.
pub data Projection { finish: Finish, spans: List<Span>, streets_short: Int }

pub fn projection(world: World, crew: Crew) -> Projection {
  claim result.streets_short == misses(world, crew).size

  // A crew that's set to miss a street is never shown finishing in time.
  claim if result.streets_short > 0 {
    result.finish == :not_today or (result.finish is :at(time) and time > world.conditions.closing)
  }

  // A crew that will get everything tipped is shown finishing when it will. No crew is shown a
  // finish in time that isn't really its last arrival at the tip.
  spec ending = world.solo_at(crew, clock.day_end)
  claim if ending.is_done() and ending.truck.last_at_tip is some(time) {
    result.finish == :at(time)
  }

  claim if result.finish is :at(time) and time <= world.conditions.closing {
    ending.truck.last_at_tip == time
  }

  // A late finish is the minute at which the last load would reach the gate, if the crew were told
  // now that the tip would stay open. It's shown whenever there is one.
  spec overtime = world.solo(crew).after_overtime(world.conditions, world.now)
  claim every time: Int {
    if time > world.conditions.closing and not ending.is_done() {
      (result.finish == :at(time)) == (overtime.is_done() and overtime.truck.last_at_tip == time)
    }
  }

  likely = world.outlook(crew)
  streets_short = likely.left.size
  if is_complete(likely) { return Projection.of(likely, streets_short) }

  // The crew would finish late, or never.
  with_time = world.outlook_without_closing(crew)
  if not finish_of(with_time).is_by(world.conditions.closing) {
    return Projection.of(with_time, streets_short)
  }

  // Its last load is through the gate in time, but a breakdown keeps it from being tipped yet.
  if streets_short == 0 and with_time.last_at_tip == likely.last_at_tip {
    return Projection.of(with_time, streets_short)
  }

  // It will give up a street or a load that a reopened lane would have got to the tip in time.
  Projection { finish: :not_today, spans: likely.spans, streets_short }
}

fn Projection.of(take outlook: Outlook, streets_short: Int) -> Projection {
  Projection { finish: finish_of(outlook), spans: outlook.spans, streets_short }
}

fn Finish.is_by(self, closing: Int) -> Bool {
  match self {
    :at(time) => time <= closing
    :nothing_to_tip => true
    :not_today => false
  }
}

fn is_complete(outlook: Outlook) -> Bool { outlook.left.is_empty() and outlook.load == 0 }

fn finish_of(outlook: Outlook) -> Finish {
  if not is_complete(outlook) { return :not_today }
  if outlook.last_at_tip is some(minute) { :at(minute) } else { :nothing_to_tip }
}
