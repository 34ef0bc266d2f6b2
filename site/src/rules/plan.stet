// Whether some calls make a plan, and what would come of it with no more news. A search proposes
// the calls, but all that the page says of them is worked out here, from the whole town.
import ./briefing { Briefing }
import ./events { Call }
import ./forecast { Forecast }
import ./town { Crew, Street }
import ./world { World }

// One taking crew's part. `finish` is when its last load would reach the tip's gate.
pub data Share { crew: Crew, streets: List<Street>, finish: Int, streets_short: Int }

// Each street that's at risk is either saved or left over. One can be saved without a call, if its
// crew gets to it once others have gone.
pub type Plan {
  pub readonly calls: List<Call>,
  pub readonly shares: List<Share>,
  pub readonly saved: List<Street>,
  pub readonly left_over: List<Street>,
  pub readonly amber_count: Int,
  pub readonly closing: Int,
}

// Returns none if the calls break a rule.
pub fn Plan.of(briefing: Briefing, calls: [Call]) -> Plan? {
  judge(briefing.world(), calls, briefing.with_calls(calls).world())
}

pub fn Plan.at_risk(self) -> Int { @saved.size + @left_over.size }

pub fn Plan.last_finish(self) -> Int? { @shares.map(share => share.finish).max() }

fn judge(before: World, calls: [Call], after: World) -> Plan? {
  colors = Forecast(before)
  if not hands_amber_streets_to_neighbors(before, colors, calls) { return none }

  were = Crew.all.map(crew => before.outlook(crew))
  ends = Crew.all.map(crew => after.outlook(crew))
  at_risk = Street.all.filter(street => were.any(end => end.left.has(street)))
  left_over = Street.all.filter(street => ends.any(end => end.left.has(street)))
  if not left_over.all(street => at_risk.has(street)) { return none }
  if Crew.all.any(crew => ends[Int(crew)].load > were[Int(crew)].load) { return none }
  if calls.any(call => left_over.has(call.street) or ends[Int(call.crew)].load > 0) { return none }

  takers = Crew.all.filter(crew => calls.any(call => call.crew == crew))
  shares = takers.map(crew => Share {
    crew,
    streets: calls.filter(call => call.crew == crew).map(call => call.street),
    finish: ends[Int(crew)].last_at_tip else panic("its streets' loads were tipped"),
    streets_short: ends[Int(crew)].left.size,
  })

  saved = at_risk.filter(street => not left_over.has(street))
  amber_count = colors.count(:amber)
  Plan { calls, shares, saved, left_over, amber_count, closing: before.conditions.closing }
}

// Each goes once, at this minute. The order is fixed, since it matters to a crew that gives and
// takes: it plans its round afresh only when it takes.
fn hands_amber_streets_to_neighbors(world: World, colors: Forecast, calls: [Call]) -> Bool {
  streets = calls.map(call => call.street)
  streets == Street.all.filter(street => streets.has(street)) and calls.all(call => {
    call.at == world.now
      and colors.status(call.street) == :amber
      and world.can_hand_over(call.street, call.crew)
  })
}
