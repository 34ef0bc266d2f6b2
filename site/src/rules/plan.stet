// Whether some calls make a plan, and what would come of it with no more news. A search proposes
// the calls, but all that the page says of them is worked out here, from the whole town.
import ./briefing { Briefing }
import ./clock { day_end }
import ./events { Call }
import ./forecast { Forecast }
import ./routes
import ./town { Crew, Street }
import ./world { World }

// One taking crew's part. `finish` is when its last load would reach the tip's gate.
pub data Share { crew: Crew, streets: List<Street>, finish: Int, streets_short: Int }

// Each street that's at risk is either saved or left over. One can be saved without a call, if its
// crew gets to it once others have gone.
pub type Plan {
  pub readonly calls: List<Call>,
  pub readonly shares: List<Share>,
  pub readonly saved: List<Street>,
  pub readonly left_over: List<Street>,
  pub readonly amber_count: Int,
  pub readonly closing: Int,
}

// Returns none if the calls break a rule.
pub fn Plan.of(briefing: Briefing, calls: [Call]) -> Plan? {
  judge(briefing.world(), calls, briefing.with_calls(calls).world())
}

pub fn Plan.at_risk(self) -> Int { @saved.size + @left_over.size }

spec fn is_missed(world: World, street: Street) -> Bool {
  any crew: Crew { world.solo_at(crew, day_end).truck.round.has(street) }
}

spec fn overnight_kg(world: World, crew: Crew) -> Int { world.solo_at(crew, day_end).load }

// The crew finishes when it says, with nothing aboard, and as many streets short as it says.
spec fn comes_true(share: Share, world: World) -> Bool {
  end = world.solo_at(share.crew, day_end)
  end.truck.last_at_tip == share.finish
    and end.load == 0
    and end.truck.round.size == share.streets_short
}

fn judge(before: World, calls: [Call], after: World) -> Plan? {
  // It saves exactly the streets that it says, and leaves just those that it names.
  claim if result is some(plan) {
    plan.calls == calls and every street: Street {
      plan.left_over.has(street) == is_missed(after, street)
        and plan.saved.has(street) == (is_missed(before, street) and not is_missed(after, street))
    }
  }

  claim if result is some(plan) {
    every share in plan.shares { comes_true(share, after) }
  }

  // Every call is of an amber street to a neighbor at this minute, and its street is collected.
  claim if result is not none and Forecast(before) returns colors {
    every call in calls {
      call.at == before.now
        and colors.status(call.street) == :amber
        and routes.is_neighbor(call.crew, call.street)
        and not is_missed(after, call.street)
        and overnight_kg(after, call.crew) == 0
    }
  }

  // Following advice never costs a street, or leaves more on any truck overnight.
  claim if result is not none {
    every street: Street { is_missed(before, street) or not is_missed(after, street) }
      and every crew: Crew { overnight_kg(after, crew) <= overnight_kg(before, crew) }
  }

  colors = Forecast(before)
  if not hands_amber_streets_to_neighbors(before, colors, calls) { return none }

  (at_risk, left_over) = (missed_streets(before), missed_streets(after))
  if not left_over.all(street => at_risk.has(street)) { return none }
  if calls.any(call => left_over.has(call.street)) { return none }
  if Crew.all.any(crew => after.outlook(crew).load > before.outlook(crew).load) { return none }

  var shares = List<Share>()
  for crew in Crew.all {
    invariant every share in shares { comes_true(share, after) }

    streets = calls.filter(call => call.crew == crew).map(call => call.street)
    if streets.is_empty() { continue }
    end = after.outlook(crew)
    if end.load > 0 { return none }
    finish = end.last_at_tip else panic("its streets' loads were tipped")
    shares.push(Share { crew, streets, finish, streets_short: end.left.size })
  }

  saved = at_risk.filter(street => not left_over.has(street))
  amber_count = colors.count(:amber)
  Plan { calls, shares, saved, left_over, amber_count, closing: before.conditions.closing }
}

fn missed_streets(world: World) -> List<Street> {
  claim every street: Street { result.has(street) == is_missed(world, street) }

  var left = List<Street>()
  for done, crew in Crew.all {
    invariant every street: Street {
      left.has(street) == any each: Crew {
        Int(each) < done and world.solo_at(each, day_end).truck.round.has(street)
      }
    }

    left.append(world.outlook(crew).left)
  }

  left.sorted_by(street => Int(street))
}

// Each goes once, at this minute. The order is fixed, since it matters to a crew that gives and
// takes: it plans its round afresh only when it takes.
fn hands_amber_streets_to_neighbors(world: World, colors: Forecast, calls: [Call]) -> Bool {
  streets = calls.map(call => call.street)
  streets == Street.all.filter(street => streets.has(street)) and calls.all(call => {
    call.at == world.now
      and colors.status(call.street) == :amber
      and world.can_hand_over(call.street, call.crew)
  })
}
