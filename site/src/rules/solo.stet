// A plain model of one crew, alone in the town, living one minute at a time. The page never runs
// it. World takes a whole job at a stride, with all the crews in one town, and is proved to agree.
import ./driver { Stop, bins_a_minute }
import ./events { Conditions }
import ./ledger { Account }
import ./town { Street }
import ./truck { Stint, Truck }

pub spec data Solo { truck: Truck, stops: List<Stop>, load: Int }

pub spec fn Solo.after(self, conditions: Conditions, from: Int, until: Int) -> Solo {
  decreases until - from
  claim every street in result.truck.round { @truck.round.has(street) }

  if until <= from { return self }
  before = @after(conditions, from, until - 1)
  ready = before.ready(conditions, until - 1) else return before
  ready.worked(1)
}

// How the crew ends up, if it were told now that the tip would stay open. It finishes any drive,
// street or unloading that it's in, and no time that it had meant to spend standing about.
pub spec fn Solo.after_overtime(self, conditions: Conditions, now: Int) -> Solo {
  stint = match @truck.stint.job {
    :driving(_, _) | :lifting(_, _, _) | :tipping | :broken_down => @truck.stint
    :waiting | :parked => Stint { job: @truck.stint.job, minutes: 0 }
  }

  told = Solo { ..self, truck: Truck { ..@truck, stint } }
  told.after(conditions.in_overtime(), now, events.overtime_end)
}

pub spec fn Solo.is_done(self) -> Bool { @truck.round.is_empty() and @load == 0 }

// What the crew adds to one of the ledger's accounts meanwhile.
pub spec fn Solo.adds(
  self,
  account: Account,
  conditions: Conditions,
  from: Int,
  until: Int,
) -> Int {
  decreases until - from

  if until <= from { return 0 }
  so_far = @adds(account, conditions, from, until - 1)
  ready = @after(conditions, from, until - 1).ready(conditions, until - 1) else return so_far
  so_far + ready.adds_by_working(account, 1, until)
}

// The crew with a job to work at this minute, or none if it's broken down.
pub spec fn Solo.ready(self, conditions: Conditions, now: Int) -> Solo? {
  if (conditions.repaired_at.get(Int(@truck.crew)) else 0) > now { return none }
  if @truck.stint.done < @truck.stint.minutes { return self }

  // A proof's numbers have no limits, so these have to be ruled out before code is called.
  if not (0 <= @load <= ledger.capacity_kg
      and Int.min_value() <= now <= Int.max_value()
      and @stops.size <= Size.max_items()) {
    return none
  }

  Solo { ..self, truck: try on_next_job(@truck, @stops, @load, conditions, now) }
}

// The model shares the crews' choices with the code, so it says nothing of whether they're wise.
// This never returns none. But a proof reads an optional as none if the code panics, and would
// otherwise have to show that choosing a job can't.
pub fn on_next_job(
  truck: Truck,
  stops: [Stop],
  load: Int,
  conditions: Conditions,
  now: Int,
) -> Truck? {
  var next = copy truck
  next.begin_next_job(stops, load, conditions, now)
  next
}

pub spec fn Solo.worked(self, minutes: Int) -> Solo {
  stint = @truck.stint
  if not (0 < minutes <= stint.minutes - stint.done) { return self }
  round = if @finishes_in(minutes) and stint.job is :lifting(street, _, _) {
    @truck.round.filter(other => other != street)
  } else {
    @truck.round
  }

  Solo {
    truck: Truck { ..@truck, round, stint: Stint { ..stint, done: stint.done + minutes } },
    stops: round.map(street => Stop { street, bins: @bins_on(street) - @lifts(street, minutes) }),
    load: match stint.job {
      :lifting(street, _, bin_kg) => @load + @lifts(street, minutes) * bin_kg
      :tipping if @finishes_in(minutes) => 0
      else => @load
    },
  }
}

pub spec fn Solo.adds_by_working(self, account: Account, minutes: Int, until: Int) -> Int {
  match (@truck.stint.job, account) {
    (:lifting(_, _, bin_kg), :kg_from(street)) => @lifts(street, minutes) * bin_kg
    (:tipping, :copies_of(ticket)) => Int(
      @finishes_in(minutes)
        and ticket.crew == @truck.crew
        and ticket.at == until
        and ticket.kg == @load
    )
    else => 0
  }
}

pub spec fn Solo.lifts(self, street: Street, minutes: Int) -> Int {
  :lifting(worked, _, _) = @truck.stint.job else return 0
  if worked == street { min(@bins_on(street), minutes * bins_a_minute) } else { 0 }
}

pub spec fn Solo.bins_on(self, street: Street) -> Int {
  @stops.first_where(stop => stop.street == street)?.bins else 0
}

pub spec fn Solo.keeps_to_its_round(self) -> Bool {
  if @truck.stint.job is :lifting(street, _, _) { @truck.round.has(street) }
}

spec fn Solo.finishes_in(self, minutes: Int) -> Bool {
  @truck.stint.done + minutes == @truck.stint.minutes
}

pub proof fn a_pause_changes_nothing(
  solo: Solo,
  conditions: Conditions,
  from: Int,
  pause: Int,
  until: Int,
) {
  require from <= pause <= until
  decreases until - pause

  spec paused = solo.after(conditions, from, pause)
  claim identical(paused.after(conditions, pause, until), solo.after(conditions, from, until))
  claim every account: Account {
    solo.adds(account, conditions, from, until)
      == solo.adds(account, conditions, from, pause)
        + paused.adds(account, conditions, pause, until)
  }

  if pause < until {
    a_pause_changes_nothing(solo, conditions, from, pause, until - 1)
  }
}

pub proof fn a_broken_truck_does_nothing(
  solo: Solo,
  conditions: Conditions,
  from: Int,
  until: Int,
) {
  require conditions.repaired_at.get(Int(solo.truck.crew)) is some(repaired_at)
    and until <= repaired_at
  decreases until - from
  claim identical(solo.after(conditions, from, until), solo)
  claim every account: Account { solo.adds(account, conditions, from, until) == 0 }

  if from < until {
    a_broken_truck_does_nothing(solo, conditions, from, until - 1)
  }
}

// Working at a job for several minutes at once is the same as working at it for each in turn.
pub proof fn a_stride_is_its_minutes(
  solo: Solo,
  ready: Solo,
  conditions: Conditions,
  from: Int,
  until: Int,
) {
  require identical(solo.ready(conditions, from), some(ready))
  require ready.truck.crew == solo.truck.crew and ready.keeps_to_its_round()
  require 0 < until - from <= ready.truck.stint.minutes - ready.truck.stint.done
  decreases until - from
  claim identical(solo.after(conditions, from, until), ready.worked(until - from))
  claim every account: Account {
    solo.adds(account, conditions, from, until)
      == ready.adds_by_working(account, until - from, until)
  }

  if from < until - 1 {
    a_stride_is_its_minutes(solo, ready, conditions, from, until - 1)
    one_more_minute(ready, until - from - 1, until)
  }
}

proof fn one_more_minute(solo: Solo, minutes: Int, until: Int) {
  require 0 < minutes < solo.truck.stint.minutes - solo.truck.stint.done
  require solo.keeps_to_its_round()

  spec before = solo.worked(minutes)
  claim identical(before.worked(1), solo.worked(minutes + 1))
  claim every account: Account {
    solo.adds_by_working(account, minutes + 1, until)
      == solo.adds_by_working(account, minutes, until - 1)
        + before.adds_by_working(account, 1, until)
  }

  prove every street in solo.truck.round {
    before.bins_on(street) == solo.bins_on(street) - solo.lifts(street, minutes)
  }

  prove every street: Street {
    solo.lifts(street, minutes + 1) == solo.lifts(street, minutes) + before.lifts(street, 1)
  }
}
