// The streets' colors at one minute. They're worked out from a World, by running a copy of it
// forward on the estimates that had been given by then.
import ./answers { can_take, could_save }
import ./clock
import ./town { Crew, Street }
import ./world { World, misses }

pub table Status | label: Str {
  collected      | "collected"
  on_course      | "on course"
  amber          | "amber"
  red            | "red"
}

pub type Forecast { statuses: List<Status> }

pub fn Forecast.new(world: World) -> Forecast {
  claim every street: Street { result.status(street) == status_by_the_brief(world, street) }

  left = Crew.all.map(crew => world.outlook(crew).left)
  Forecast { statuses: Street.all.map(street => status(world, street, left)) }
}

pub fn Forecast.status(self, street: Street) -> Status { @statuses[Int(street)] }

pub fn Forecast.count(self, wanted: Status) -> Int { @statuses.count(other => other == wanted) }

// `left` has the streets that each crew is set to miss.
fn status(world: World, street: Street, left: [List<Street>]) -> Status {
  proved require left.size == Crew.all.size
  proved require every crew: Crew { left[Int(crew)] == misses(world, crew) }

  claim result == status_by_the_brief(world, street)

  if world.bins_left(street) == 0 { return :collected }
  if not Crew.all.any(crew => left[Int(crew)].has(street)) { return :on_course }
  if Crew.all.any(crew => can_take(world, street, crew, left[Int(crew)])) { :amber } else { :red }
}

// A street that's set to be missed is amber while some neighbor can take it, and red once none can.
spec fn status_by_the_brief(world: World, street: Street) -> Status {
  opaque

  if world.bins_left(street) == 0 { return :collected }
  if not any crew: Crew { misses(world, crew).has(street) } { return :on_course }
  if any crew: Crew { could_save(world, street, crew) } { :amber } else { :red }
}

// With no more news, the streets that are missed are just those that were amber or red.
pub proof fn a_forecast_comes_true(world: World, ending: World, street: Street) {
  require world.leads_to(ending) and ending.now == clock.day_end
  claim if Forecast(world) returns forecast {
    (forecast.status(street) is :amber | :red) == (ending.bins_left(street) > 0)
  }

  unfold world.leads_to(ending)
  prove every crew: Crew { ending.solo(crew).truck.round == misses(world, crew) }
  prove every crew: Crew { ending.truck(crew).round == misses(world, crew) }
}
