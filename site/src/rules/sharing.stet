// The search for the best way to share out some amber streets.
//
// It picks the streets to hand over, and then each crew's share in turn. A crew's day depends only
// on what it gives and takes, so each such day is run once at most. It never supposes that more
// streets take longer, since one more can put a round in a better order.
import ./briefing { Briefing }
import ./events { Call }
import ./routes
import ./town { Crew, Street }
import ./world { Outlook, World }

// A set of the streets that are being shared out, with a bit for each.
type Streets = Int

// The lowest is the best, and each crew that's added to it can only raise it.
data Score { missed: Int, last_finish: Int, calls: Int }
Score is Ordered

// `finish` is 0 for a crew that takes nothing.
data Ending { missed: Int, finish: Int }

// `could_lose` has the streets that would leave its round if they were handed over, or never reach
// it. `as_it_is` is its outlook with no plan. An ending is none if it breaks a rule.
data Part {
  crew: Crew,
  could_take: Streets,
  could_lose: Streets,
  as_it_is: Outlook,
  endings: Map<Int, Ending?> = Map(),
  taken: Streets = 0,
}

// A plan's call replaces hers about the same street at this minute, as if hers had never been made.
// So each trial starts from the town before those calls, which are in `her_calls`.
type Search {
  start: World,
  her_calls: List<Call>,
  streets: [Street],
  parts: List<Part>,
  best_score: Score,
  best: List<Call> = [],
}

// The streets have to be amber, and in the town's order.
pub fn best_calls(briefing: Briefing, streets: [Street]) -> List<Call> {
  var search = Search(briefing, streets)

  // The largest sets come early, since they're the likeliest to rule out the rest.
  for handed in reverse 1..(1 << streets.size) {
    calls = streets_in(handed, streets).size
    search.share(0, handed, handed, Score { missed: 0, last_finish: 0, calls })
  }

  search.best
}

fn Search.new(briefing: Briefing, streets: [Street]) -> Search {
  (start, world) = (briefing.world_before_calls(), briefing.world())
  her_calls = briefing.calls.filter(call => call.at == briefing.minute)
  var parts = Crew.all.map(crew => Part {
    crew,
    could_take: set_where(streets, street => world.can_hand_over(street, crew)),
    could_lose: set_where(streets, street => {
      start.holder(street) == crew or her_calls.has(Call { at: world.now, street, crew })
    }),
    as_it_is: world.outlook(crew),
  })

  // What the crews in most trouble would still miss is often enough to rule out a set.
  parts.sort_by(part => -part.as_it_is.left.size)
  missed = parts.sum(part => part.as_it_is.left.size)
  Search {
    start,
    her_calls,
    streets,
    parts,
    best_score: Score { missed, last_finish: 0, calls: 0 },
  }
}

// Tries each way to share `rest` among the crews from this one on.
fn Search.share(edit self, index: Int, handed: Streets, rest: Streets, so_far: Score) {
  if so_far >= @best_score { return }
  if index == @parts.size {
    (@best_score, @best) = (so_far, @calls_as_shared())
    return
  }

  var for_later_crews = 0
  for part in @parts[index + 1..] { for_later_crews |= part.could_take }

  needed = rest & ~for_later_crews
  if needed & ~@parts[index].could_take != 0 { return }
  optional = rest & for_later_crews & @parts[index].could_take

  // This counts down through every subset of the optional streets.
  var chosen = optional
  loop {
    taken = needed | chosen
    if @ending(index, handed, taken) is some(ending) {
      @parts[index].taken = taken
      missed = so_far.missed + ending.missed
      score = Score { ..so_far, missed, last_finish: max(so_far.last_finish, ending.finish) }
      @share(index + 1, handed, rest & ~taken, score)
    }

    if chosen == 0 { return }
    chosen = (chosen - 1) & optional
  }
}

fn Search.calls_as_shared(self) -> List<Call> {
  @parts
    .flat_map(part => streets_in(part.taken, @streets).map(street => @call(street, part.crew)))
    .sorted_by(call => Int(call.street))
}

fn Search.call(self, street: Street, crew: Crew) -> Call { Call { at: @start.now, street, crew } }

fn Search.ending(edit self, index: Int, handed: Streets, taken: Streets) -> Ending? {
  lost = handed & @parts[index].could_lose & ~taken
  id = (lost << @streets.size) | taken
  if @parts[index].endings.get(id) is some(known) { return known }

  ending = @run(@parts[index], streets_in(lost, @streets), streets_in(taken, @streets))
  @parts[index].endings[id] = ending
  ending
}

fn Search.run(self, part: Part, lost: [Street], taken: [Street]) -> Ending? {
  crew = part.crew
  var trial = copy @start
  for call in @her_calls {
    if not (lost.has(call.street) or taken.has(call.street)) { trial.hear(call.event().news) }
  }

  for street in @streets {
    if taken.has(street) { trial.hear(:handover(street, crew)) }
    if lost.has(street) {
      trial.hear(:handover(street, another_neighbor(street, crew)))
    }
  }

  outlook = trial.outlook(crew)
  if outlook.left.any(street => taken.has(street) or not part.as_it_is.left.has(street)) {
    return none
  }

  if outlook.load > (if taken.is_empty() { part.as_it_is.load } else { 0 }) { return none }
  if taken.is_empty() { return Ending { missed: outlook.left.size, finish: 0 } }
  Ending { missed: outlook.left.size, finish: outlook.last_at_tip else panic("it tipped a load") }
}

// It makes no difference to a crew who gets the street that it gives up.
fn another_neighbor(street: Street, crew: Crew) -> Crew {
  Crew.all.first_where(other => other != crew and routes.is_neighbor(other, street))
    else panic("an amber street has a neighbor besides its crew")
}

fn set_where(streets: [Street], is_in: fn(Street) -> Bool) -> Streets {
  var set = 0
  for index, street in streets {
    if is_in(street) { set |= 1 << index }
  }

  set
}

fn streets_in(set: Streets, streets: [Street]) -> List<Street> {
  var found = List<Street>()
  for index, street in streets {
    if set & (1 << index) != 0 { found.push(street) }
  }

  found
}
