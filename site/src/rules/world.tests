import random { Rng }
import ./clock { Minute, at, day_end }
import ./days { troubled_days }
import ./replay { every_minute, replay }
import ./shifts
import ./town { Lane, Link }

test "an idle crew would do nothing else, if it thought again at every minute" (seed: Int) {
  for day in troubled_days(seed) {
    for world in every_minute(day) {
      var left_alone = copy world, roused = copy world
      for edit truck in roused.trucks { truck.rouse() }
      expect roused.run_until(world.now + 1) == left_alone.run_until(world.now + 1)
    }
  }
}

// A job that's under way was chosen before the latest news, so it doesn't count.
fn expect_errands_to_be_run(world: World, crew: Crew) {
  outlook = world.outlook(crew)
  jobs = outlook.spans.map(span => span.job).filter(job => job != :broken_down)
  for index, job in jobs {
    if index == 0 and world.truck(crew).stint.minutes_left() > 0 { continue }
    if job is :driving(_, :street(street)) | :lifting(street, _, _) {
      expect not outlook.left.has(street) and outlook.load == 0
    }
  }
}

// Trying each closing time in turn leaves some crew with not a minute to spare.
test "with no more news, a crew that sets out for a street collects it and tips it" (seed: Int) {
  set_time_limit(120s)
  for day in troubled_days(seed) {
    world = replay(day, at(9, 0) + seed.floor_mod(210)).world
    for closing in world.now..world.now + 120 {
      var hurried = copy world
      hurried.hear(:tip_closing(closing))
      for crew in Crew.all { expect_errands_to_be_run(hurried, crew) }
    }
  }
}

// Lifting one bin takes a minute, so it's a quicker way along Chandler Road than driving.
test "Cedar doesn't turn back from a street that has one bin left" {
  call = Event { at: at(8, 40), news: :handover(:chandler_road, :cedar) }
  day = shifts.record(:holiday) + [call]
  expect replay(day, at(8, 40)).world.bins_left(:chandler_road) == 1
  expect replay(day, at(14, 15)).world.job(:cedar) is :driving(_, :street(:chandler_road))

  ending = replay(day, day_end).world
  expect ending.bins_left(:chandler_road) == 0 and ending.ledger.load(:cedar) == 0
}

test "nor does any crew, when it's handed the last few bins of a street on a recorded shift" {
  set_time_limit(120s)
  record = shifts.record(each(shifts.Shift.all))
  for world in every_minute(record) {
    last_news = max(world.now, record[record.size - 1].at)
    for street in world.uncollected().filter(it => world.bins_left(it) <= 8) {
      for crew in Crew.all.filter(it => world.can_hand_over(street, it)) {
        day = record + [Event { at: world.now, news: :handover(street, crew) }]
        expect_errands_to_be_run(replay(day, last_news).world, crew)
      }
    }
  }
}

test "a truck starts each job where it stands, and never enters a blocked lane" (seed: Int) {
  for day in troubled_days(seed) {
    for world in every_minute(day) {
      var ahead = copy world
      for span in ahead.run_until(world.now + 1) {
        truck = world.truck(span.crew)
        if truck.stint.minutes_left() > 0 { continue }
        blocked = world.conditions.blocked_at(world.now)
        match span.job {
          :driving(road, _) =>
            expect road.from == truck.junction and not blocked.any(lane => road.lane == lane)
          :lifting(street, from, _) => expect from == truck.junction
            and [street.from, street.to].has(from)
            and not blocked.has(:street(street))
          :tipping => expect truck.junction == :tip and world.now <= world.conditions.closing
          :parked => expect truck.junction == :depot
          :waiting | :broken_down => {}
        }
      }
    }
  }
}

// With bins this light, a crew goes to the tip just once.
const light_bins: List<Event> =
  Crew.all.map(crew => Event { at: clock.day_start, news: :heavy_bins(crew, 1) })

fn outlook_with(world: World, crew: Crew, round: [Street]) -> Outlook {
  var trial = copy world
  trial.trucks[Int(crew)].round = round
  trial.outlook_without_closing(crew)
}

fn finish_with(world: World, crew: Crew, round: [Street]) -> Int {
  outlook_with(world, crew, round).last_at_tip else panic("a street's load is tipped")
}

// From now until the crew's last load is at the gate. Shut lanes can leave it nothing to tip.
fn driving_with(world: World, crew: Crew, round: [Street]) -> Int {
  spans = outlook_with(world, crew, round).spans
  last = spans.find_last_where(span => span.job == :tipping) else return 0
  spans[..last].sum(span => if span.job is :driving(_, _) { span.until - span.from } else { 0 })
}

// This drives each order out, where the crew only reckons.
test "a crew would finish no sooner with a handed street anywhere else in its round" (
  minute: Minute,
  crew: Crew,
) {
  world = replay(light_bins, minute).world
  for street in Street.all.filter(it => world.can_hand_over(it, crew)) {
    handed = world.with_handover(street, crew)
    chosen = finish_with(handed, crew, handed.truck(crew).round)
    own = world.truck(crew).round
    for place in 0..=own.size {
      expect chosen <= finish_with(handed, crew, own[..place] + [street] + own[place..])
    }
  }
}

// Every order that keeps the own streets in theirs. Those with an own street sooner come first.
fn allowed_orders(own: [Street], handed: [Street]) -> List<List<Street>> {
  if handed.is_empty() { return [own] }
  var orders = List<List<Street>>()
  if own.first() is some(next) {
    orders += allowed_orders(own[1..], handed).map(rest => [next] + rest)
  }

  for next in handed {
    orders += allowed_orders(own, handed.filter(other => other != next)).map(rest => [next] + rest)
  }

  orders
}

// This drives out each order that the rule allows. Of the quickest, the crew must have the first.
fn expect_no_order_is_quicker(world: World, crew: Crew) {
  truck = world.truck(crew)
  lifting = truck.round.filter(it => truck.stint.job is :lifting(street, _, _) and street == it)
  ahead = truck.round.filter(street => not lifting.has(street))
  own = Street.all.filter(street => ahead.has(street) and street.crew == crew)
  handed = Street.all.filter(street => ahead.has(street) and street.crew != crew)
  orders = allowed_orders(own, handed)
  minutes = orders.map(order => driving_with(world, crew, lifting + order))
  least = minutes.min() else panic("there's always an order")
  expect driving_with(world, crew, truck.round) == least and orders.has(ahead)

  // A crew that's cut off from the tip starts no street, so there the order can't be seen.
  if routes.route(truck.junction, :tip, world.conditions.blocked_at(world.now)) is none { return }
  expect minutes.find(least) == orders.find(ahead)
}

// As many as leave under a thousand orders to drive out.
table most_to_hand(own_streets: Int) -> Int {
  0..=1 => 5
  2..=3 => 4
  4..=7 => 3
  else  => 2
}

fn some_lanes(edit rng: Rng) -> List<Lane> {
  links = rng.sample(Link.all, rng.below(3)).map(link => Lane.link(link))
  links + rng.sample(Street.all, rng.below(8)).map(street => Lane.street(street))
}

// The other crews are out, so all their streets are there to be handed over. Some calls come at
// the same minute, and others once the crew has moved on or started a handed street.
fn expect_each_call_to_give_the_quickest_order(shut: [Lane], edit rng: Rng) {
  crew = Crew.all[rng.below(Crew.all.size)]
  var world = replay(light_bins, clock.day_start).world
  for other in Crew.all.filter(it => it != crew) { world.hear(:breakdown(other, events.tomorrow)) }

  _ = world.run_until(rng.between(clock.day_start, at(12, 30)))
  for lane in shut { world.hear(:blockage(lane, events.tomorrow)) }

  on_offer = Street.all.filter(it => world.can_hand_over(it, crew))
  for street in rng.sample(on_offer, most_to_hand(world.truck(crew).round.size)) {
    if rng.chance(0.3) { _ = world.run_until(world.now + rng.below(20)) }
    world.hear(:handover(street, crew))
    expect_no_order_is_quicker(world, crew)
  }
}

test "with up to five handed streets, no other order would take a crew less driving" (seed: Int) {
  set_time_limit(240s)
  var rng = random.new(seed)
  expect_each_call_to_give_the_quickest_order([], edit rng)
}

test "nor would one with lanes shut for the day, even if that puts streets out of reach" (
  seed: Int,
) {
  set_time_limit(240s)
  var rng = random.new(seed)
  expect_each_call_to_give_the_quickest_order(some_lanes(edit rng), edit rng)
}

test "a lane that will reopen makes no difference to the order" (
  seed: Int,
  minute: Minute,
  crew: Crew,
) {
  var rng = random.new(seed), open = replay([], minute).world, blocked = copy open
  for lane in some_lanes(edit rng) {
    blocked.hear(:blockage(lane, rng.between(minute, events.tomorrow - 1)))
  }

  for street in rng.sample(Street.all, 8) {
    open.hear(:handover(street, crew))
    blocked.hear(:handover(street, crew))
    expect blocked.truck(crew).round == open.truck(crew).round
  }
}

test "with more than five, each in the town's order goes wherever it then adds the least driving" (
  seed: Int,
  crew: Crew,
) {
  set_time_limit(120s)
  var rng = random.new(seed), world = replay(light_bins, clock.day_start).world
  var round = copy world.truck(crew).round
  on_offer = Street.all.filter(it => world.can_hand_over(it, crew))
  handed = rng.sample(on_offer, rng.between(6, 8))
  for street in handed { world.hear(:handover(street, crew)) }

  for street in on_offer.filter(it => handed.has(it)) {
    round = allowed_orders(round, [street]).min_by(order => finish_with(world, crew, order))
      else panic("there's always an order")
  }

  expect world.truck(crew).round == round
}

test "streets handed to one crew at the same minute give the same town in any order" (
  seed: Int,
  minute: Minute,
  crew: Crew,
) {
  set_time_limit(120s)
  var rng = random.new(seed)
  for day in troubled_days(seed) {
    var one = replay(day, minute).world, other = copy one
    var streets = rng.sample(Street.all, rng.below(16))
    for street in streets { one.hear(:handover(street, crew)) }

    rng.shuffle(edit streets)
    for street in streets { other.hear(:handover(street, crew)) }

    expect one == other
  }
}

test "ordering a round once gives the same outlook as hearing each call" (
  seed: Int,
  minute: Minute,
) {
  set_time_limit(120s)
  var rng = random.new(seed)
  for day in troubled_days(seed) {
    world = replay(day, minute).world
    var calls = List<Call>(), heard = copy world
    for street in rng.sample(Street.all, rng.below(30)) {
      crew = Crew.all[rng.below(Crew.all.size)]
      calls.push(Call { at: minute, street, crew })
      heard.hear(:handover(street, crew))
    }

    for crew in Crew.all {
      expect world.outlook_after(calls, crew) == heard.outlook(crew)
    }
  }
}

test "with hindsight, running one crew ends as replaying the whole day does" (
  seed: Int,
  minute: Minute,
) {
  for troubled in troubled_days(seed) {
    so_far = troubled.filter(event => event.at <= minute)
    later = troubled
      .filter(event => event.at > minute and event.news is not :handover(_, _))
      .sorted_by(event => event.at)
    (world, ending) = (replay(so_far, minute).world, replay(so_far + later, day_end).world)
    for crew in Crew.all {
      outlook = world.outlook_given(later, crew)
      expect outlook.left == ending.truck(crew).round and outlook.load == ending.ledger.load(crew)
    }
  }
}
