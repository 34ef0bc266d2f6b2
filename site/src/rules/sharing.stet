// The search for the best way to share out some amber streets.
//
// It picks the streets to hand over, and then each crew's share in turn. A crew's day depends only
// on what it gives and takes, so each such day is run once at most. It never supposes that more
// streets take longer, since one more can put a round in a better order.
import ./briefing { Briefing }
import ./events { Call }
import ./routes
import ./street_sets { StreetSet }
import ./town { Crew, Street }
import ./world { Outlook, World }

// The lowest is the best, and each crew that's added to it can only raise it.
data Score { missed: Int, last_finish: Int, calls: Int }
Score is Ordered

// `finish` is 0 for a crew that takes nothing.
data Ending { missed: Int, finish: Int }

// `has_had` has the streets that were the crew's before or after her calls at this minute.
// `as_it_is` is its outlook with no plan. An ending is none if it breaks a rule.
data Part {
  crew: Crew,
  has_had: List<Street>,
  could_take: StreetSet,
  could_lose: StreetSet,
  as_it_is: Outlook,
  endings: Map<Int, Ending?> = Map(),
  taken: StreetSet = 0,
}

// A plan's call replaces hers about the same street at this minute, as if hers had never been made.
// So each trial starts from the town before those calls, which are in `her_calls`.
// Every set is drawn from `streets`, the ones that are being shared out.
type Search {
  start: World,
  her_calls: List<Call>,
  settled: [Call],
  streets: [Street],
  parts: List<Part>,
  best_score: Score = Score { missed: Int.max_value(), last_finish: 0, calls: 0 },
  best: List<Call> = [],
}

// The best plan that differs from this one only in what it does with these amber streets.
pub fn reshare(briefing: Briefing, plan: [Call], streets: [Street]) -> List<Call> {
  settled = plan.filter(call => not streets.has(call.street))
  var search = Search(briefing, settled, streets)

  // The largest sets come early, since they're the likeliest to rule out the rest.
  for handed in reverse 0..=street_sets.whole(streets) {
    calls = street_sets.members(handed, streets).size
    search.share(0, handed, handed, Score { missed: 0, last_finish: 0, calls })
  }

  search.best
}

fn Search.new(briefing: Briefing, settled: [Call], streets: [Street]) -> Search {
  (start, world) = (briefing.world_before_calls(), briefing.world())
  her_calls = briefing.calls.filter(call => call.at == briefing.minute)
  var parts = Crew.all.map(crew => {
    has_had = start.truck(crew).round + her_calls.filter(it => it.crew == crew).map(it => it.street)
    Part {
      crew,
      could_take: street_sets.of(streets, street => world.can_hand_over(street, crew)),
      could_lose: street_sets.of(streets, street => has_had.has(street)),
      has_had,
      as_it_is: world.outlook(crew),
    }
  })

  // What the crews in most trouble would still miss is often enough to rule out a set.
  parts.sort_by(part => -part.as_it_is.left.size)
  Search { start, her_calls, settled, streets, parts }
}

// Tries each way to share `rest` among the crews from this one on.
fn Search.share(edit self, index: Int, handed: StreetSet, rest: StreetSet, so_far: Score) {
  if so_far >= @best_score { return }
  if index == @parts.size {
    (@best_score, @best) = (so_far, @calls_as_shared())
    return
  }

  var for_later_crews = 0
  for part in @parts[index + 1..] { for_later_crews |= part.could_take }

  needed = rest & ~for_later_crews
  if needed & ~@parts[index].could_take != 0 { return }
  optional = rest & for_later_crews & @parts[index].could_take

  // This counts down through every subset of the optional streets.
  var chosen = optional
  loop {
    taken = needed | chosen
    if @ending(index, handed, taken) is some(ending) {
      @parts[index].taken = taken
      missed = so_far.missed + ending.missed
      score = Score { ..so_far, missed, last_finish: max(so_far.last_finish, ending.finish) }
      @share(index + 1, handed, rest & ~taken, score)
    }

    if chosen == 0 { return }
    chosen = (chosen - 1) & optional
  }
}

fn Search.calls_as_shared(self) -> List<Call> {
  @with_settled(@parts.flat_map(part => @calls(part.taken, _ => part.crew)))
}

fn Search.calls(self, set: StreetSet, taker: fn(Street) -> Crew) -> List<Call> {
  street_sets.members(set, @streets)
    .map(street => Call { at: @start.now, street, crew: taker(street) })
}

fn Search.with_settled(self, calls: [Call]) -> List<Call> {
  (@settled + calls).sorted_by(call => Int(call.street))
}

fn Search.ending(edit self, index: Int, handed: StreetSet, taken: StreetSet) -> Ending? {
  lost = handed & @parts[index].could_lose & ~taken
  id = (lost << @streets.size) | taken
  if @parts[index].endings.get(id) is some(known) { return known }

  crew = @parts[index].crew
  calls = @calls(taken, _ => crew) + @calls(lost, street => another_neighbor(street, crew))
  ending = @run(@parts[index], @with_settled(calls))
  @parts[index].endings[id] = ending
  ending
}

fn Search.run(self, part: Part, calls: [Call]) -> Ending? {
  kept = @her_calls.filter(hers => calls.all(call => call.street != hers.street))
  due = (kept + calls).filter(call => call.crew == part.crew or part.has_had.has(call.street))
  outlook = @start.outlook_with_calls(due, part.crew)
  taken = calls.filter(call => call.crew == part.crew).map(call => call.street)
  if outlook.left.any(street => taken.has(street) or not part.as_it_is.left.has(street)) {
    return none
  }

  if outlook.load > (if taken.is_empty() { part.as_it_is.load } else { 0 }) { return none }
  finish = if taken.is_empty() { 0 } else { outlook.last_at_tip else panic("it tipped a load") }
  Ending { missed: outlook.left.size, finish }
}

// It makes no difference to a crew who gets the street that it gives up.
fn another_neighbor(street: Street, crew: Crew) -> Crew {
  Crew.all.first_where(other => other != crew and routes.is_neighbor(other, street))
    else panic("an amber street has a neighbor besides its crew")
}
