// What to call at one minute, on what was known by then.
import ./briefing { Briefing }
import ./forecast { Forecast }
import ./plan { Plan }
import ./sharing
import ./town { Street }

pub fn best_plan(briefing: Briefing) -> Plan {
  colors = Forecast(briefing.world())
  amber = Street.all.filter(street => colors.status(street) == :amber)
  Plan.of(briefing, sharing.best_calls(briefing, amber)) else panic("the search keeps the rules")
}
