import random { Rng }
import ./clock { Minute, at }
import ./days { troubled_days }
import ./events { Event }
import ./replay { replay }
import ./town { Crew, Lane, Link }
import ./truck { Truck }
import ./world { Outlook, World, with_round }

test "a street is fitted in where the round passes it" {
  var truck = Truck { ..Truck(:birch), round: [:mill_lane, :osier_walk, :lark_rise] }
  truck.take_on(:gas_street)
  truck.take_on(:bailey_road)
  truck.order_round([])
  expect truck.round == [:bailey_road, :mill_lane, :osier_walk, :lark_rise, :gas_street]
}

test "the order in which streets are given doesn't matter" (
  crew: Crew,
  one: Street,
  other: Street,
) {
  var first = Truck { ..Truck(crew), round: [] }, second = copy first
  first.take_on(one)
  first.take_on(other)
  second.take_on(other)
  second.take_on(one)
  first.order_round([])
  second.order_round([])
  expect first == second
}

// With bins this light, a crew goes to the tip just once.
const light_bins: List<Event> =
  Crew.all.map(crew => Event { at: clock.day_start, news: :heavy_bins(crew, 1) })

fn outlook_with(world: World, crew: Crew, round: [Street]) -> Outlook {
  with_round(world, crew, round).outlook_without_closing(crew)
}

fn finish_with(world: World, crew: Crew, round: [Street]) -> Int {
  outlook_with(world, crew, round).last_at_tip else panic("a street's load is tipped")
}

// From now until the crew's last load is at the gate. Shut lanes can leave it nothing to tip.
fn driving_with(world: World, crew: Crew, round: [Street]) -> Int {
  spans = outlook_with(world, crew, round).spans
  last = spans.find_last_where(span => span.job == :tipping) else return 0
  spans[..last].sum(span => if span.job is :driving(_, _) { span.until - span.from } else { 0 })
}

// This drives each order out, where the crew only reckons.
test "a crew would finish no sooner with a handed street anywhere else in its round" (
  minute: Minute,
  crew: Crew,
) {
  world = replay(light_bins, minute).world
  for street in Street.all.filter(it => world.can_hand_over(it, crew)) {
    handed = world.with_handover(street, crew)
    chosen = finish_with(handed, crew, handed.truck(crew).round)
    own = world.truck(crew).round
    for place in 0..=own.size {
      expect chosen <= finish_with(handed, crew, own[..place] + [street] + own[place..])
    }
  }
}

// Every order that keeps the own streets in theirs. Those with an own street sooner come first.
fn allowed_orders(own: [Street], handed: [Street]) -> List<List<Street>> {
  if handed.is_empty() { return [own] }
  var orders = List<List<Street>>()
  if own.first() is some(next) {
    orders += allowed_orders(own[1..], handed).map(rest => [next] + rest)
  }

  for next in handed {
    orders += allowed_orders(own, handed.filter(other => other != next)).map(rest => [next] + rest)
  }

  orders
}

// This drives out each order that the rule allows. Of the quickest, the crew must have the first.
fn expect_no_order_is_quicker(world: World, crew: Crew) {
  truck = world.truck(crew)
  lifting = truck.round.filter(it => truck.stint.job is :lifting(street, _, _) and street == it)
  ahead = truck.round.filter(street => not lifting.has(street))
  own = Street.all.filter(street => ahead.has(street) and street.crew == crew)
  handed = Street.all.filter(street => ahead.has(street) and street.crew != crew)
  orders = allowed_orders(own, handed)
  minutes = orders.map(order => driving_with(world, crew, lifting + order))
  least = minutes.min() else panic("there's always an order")
  expect driving_with(world, crew, truck.round) == least and orders.has(ahead)

  // A crew that's cut off from the tip starts no street, so there the order can't be seen.
  if routes.route(truck.junction, :tip, world.conditions.blocked_at(world.now)) is none { return }
  expect minutes.find(least) == orders.find(ahead)
}

// As many as leave under a thousand orders to drive out.
table most_to_hand(own_streets: Int) -> Int {
  0..=1 => 5
  2..=3 => 4
  4..=7 => 3
  else  => 2
}

fn some_lanes(edit rng: Rng) -> List<Lane> {
  links = rng.sample(Link.all, rng.below(3)).map(link => Lane.link(link))
  links + rng.sample(Street.all, rng.below(8)).map(street => Lane.street(street))
}

// The other crews are out, so all their streets are there to be handed over. Some calls come at
// the same minute, and others once the crew has moved on or started a handed street.
fn expect_each_call_to_give_the_quickest_order(shut: [Lane], edit rng: Rng) {
  crew = Crew.all[rng.below(Crew.all.size)]
  var world = replay(light_bins, clock.day_start).world
  for other in Crew.all.filter(it => it != crew) {
    world.hear(:breakdown(other, events.out_for_the_day))
  }

  _ = world.run_until(rng.between(clock.day_start, at(12, 30)))
  for lane in shut { world.hear(:blockage(lane, events.out_for_the_day)) }

  on_offer = Street.all.filter(it => world.can_hand_over(it, crew))
  for street in rng.sample(on_offer, most_to_hand(world.truck(crew).round.size)) {
    if rng.chance(0.3) { _ = world.run_until(world.now + rng.below(20)) }
    world.hear(:handover(street, crew))
    expect_no_order_is_quicker(world, crew)
  }
}

test "with up to five handed streets, no other order would take a crew less driving" (seed: Int) {
  set_time_limit(240s)
  var rng = random.new(seed)
  expect_each_call_to_give_the_quickest_order([], edit rng)
}

test "with lanes shut for the day, no other order takes less driving, even with streets cut off" (
  seed: Int,
) {
  set_time_limit(240s)
  var rng = random.new(seed)
  expect_each_call_to_give_the_quickest_order(some_lanes(edit rng), edit rng)
}

test "a lane that will reopen makes no difference to the order" (
  seed: Int,
  minute: Minute,
  crew: Crew,
) {
  var rng = random.new(seed), open = replay([], minute).world, blocked = copy open
  for lane in some_lanes(edit rng) {
    blocked.hear(:blockage(lane, rng.between(minute, events.out_for_the_day - 1)))
  }

  for street in rng.sample(Street.all, 8) {
    open.hear(:handover(street, crew))
    blocked.hear(:handover(street, crew))
    expect blocked.truck(crew).round == open.truck(crew).round
  }
}

test "beyond five handed streets, each in turn goes wherever it then adds the least driving" (
  seed: Int,
  crew: Crew,
) {
  set_time_limit(120s)
  var rng = random.new(seed), world = replay(light_bins, clock.day_start).world
  var round = copy world.truck(crew).round
  on_offer = Street.all.filter(it => world.can_hand_over(it, crew))
  handed = rng.sample(on_offer, rng.between(6, 8))
  for street in handed { world.hear(:handover(street, crew)) }

  for street in on_offer.filter(it => handed.has(it)) {
    round = allowed_orders(round, [street]).min_by(order => finish_with(world, crew, order))
      else panic("there's always an order")
  }

  expect world.truck(crew).round == round
}

test "streets handed to one crew at the same minute give the same town in any order" (
  seed: Int,
  minute: Minute,
  crew: Crew,
) {
  set_time_limit(120s)
  var rng = random.new(seed)
  for day in troubled_days(seed) {
    var one = replay(day, minute).world, other = copy one
    var streets = rng.sample(Street.all, rng.below(16))
    for street in streets { one.hear(:handover(street, crew)) }

    rng.shuffle(edit streets)
    for street in streets { other.hear(:handover(street, crew)) }

    expect one == other
  }
}
