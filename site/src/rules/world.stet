// The town at one minute. A World holds no events, so nothing worked out from it can see ahead.
// This file has what's always true of one, and the parts in world/ have all that changes it.
import ./clock
import ./driver { Job, Stop }
import ./events { Call, Conditions, Event, News }
import ./ledger { Account, Ledger }
import ./routes
import ./solo { Solo }
import ./town { Crew, Street }
import ./truck { Truck }

part world/news, world/handovers, world/running, world/outlooks, proofs/world

pub type World {
  pub readonly now: Int,
  pub readonly conditions: Conditions,
  pub readonly ledger: Ledger,
  trucks: List<Truck>,
  bins: List<Int>,
}
  claim @trucks.size == Crew.all.size and @bins.size == Street.all.size
  claim every crew: Crew { @trucks[Int(crew)].crew == crew }
  claim every bins in @bins { bins >= 0 }
  // An uncollected street is on some round, and a collected one is on none.
  claim every street: Street {
    (@bins[Int(street)] > 0) == any crew: Crew { @trucks[Int(crew)].round.has(street) }
  }
  // No street is on two rounds, or twice on one.
  claim every street: Street {
    every crew: Crew {
      every other: Crew {
        crew == other
          or not (@trucks[Int(crew)].round.has(street) and @trucks[Int(other)].round.has(street))
      }
    }
  }
  claim every crew: Crew { has_no_repeats(@trucks[Int(crew)].round) }
  claim every crew: Crew {
    can_finish_its_job(@trucks[Int(crew)], @ledger.load(crew), @bins)
  }

spec fn has_no_repeats(round: [Street]) -> Bool {
  every street: Street { round.count_of(street) <= 1 }
}

// A crew that's lifting is on one of its own streets. It has room for all the bins that are left
// there, and just the minutes that they'll take.
spec fn can_finish_its_job(truck: Truck, load: Int, bins: [Int]) -> Bool {
  minutes = truck.stint.minutes - truck.stint.done
  if truck.stint.done < 0 or minutes < 0 { return false }
  :lifting(street, _, bin_kg) = truck.stint.job else return true
  left = bins.get(Int(street)) else return false
  minutes == 0
    or (truck.round.has(street)
      and bin_kg > 0
      and load + left * bin_kg <= ledger.capacity_kg
      and (minutes - 1) * driver.bins_a_minute < left <= minutes * driver.bins_a_minute)
}

pub fn World.new() -> World {
  claim result.now == clock.day_start

  trucks = Crew.all.map(crew => Truck(crew))
  prove every street: Street { trucks[Int(street.crew)].round.has(street) }
  prove has_no_repeats(Street.all)

  World {
    now: clock.day_start,
    conditions: Conditions {},
    ledger: Ledger(),
    trucks,
    bins: Street.all.map(street => street.bins),
  }
}

pub fn World.truck(self, crew: Crew) -> read Truck { @trucks[Int(crew)] }

pub fn World.bins_left(self, street: Street) -> Int {
  claim result >= 0 and (result > 0) == any crew: Crew { @truck(crew).round.has(street) }

  @bins[Int(street)]
}

// The crew that has a street to do, or none once it's collected.
pub fn World.holder(self, street: Street) -> Crew? {
  claim (result is none) == (@bins_left(street) == 0)
  claim every crew: Crew { (result == crew) == @truck(crew).round.has(street) }

  Crew.all.first_where(crew => @truck(crew).round.has(street))
}

pub fn World.uncollected(self) -> List<Street> {
  Street.all.filter(street => @bins_left(street) > 0)
}

pub fn World.job(self, crew: Crew) -> Job {
  if @conditions.repaired_at[Int(crew)] > @now { :broken_down } else { @truck(crew).stint.job }
}

// One crew's part of the town, as the model in solo.stet has it.
pub spec fn World.solo(self, crew: Crew) -> Solo {
  truck = @trucks[Int(crew)]
  stops = truck.round.map(street => Stop { street, bins: @bins[Int(street)] })
  Solo { truck, stops, load: @ledger.by_truck[Int(crew)] }
}

pub spec fn World.solo_at(self, crew: Crew, minute: Int) -> Solo {
  @solo(crew).after(@conditions, @now, minute)
}

// What the first few crews would add to an account by some minute.
spec fn World.added(self, account: Account, crews: Int, minute: Int) -> Int {
  require 0 <= crews <= Crew.all.size

  if crews == 0 { return 0 }
  @added(account, crews - 1, minute)
    + @solo(Crew.all[crews - 1]).adds(account, @conditions, @now, minute)
}

// Whether this town becomes that one, if each crew lives through each minute with no news.
pub spec fn World.leads_to(self, later: World) -> Bool {
  opaque

  @now <= later.now
    and identical(later.conditions, @conditions)
    and every crew: Crew { identical(later.solo(crew), @solo_at(crew, later.now)) }
    and every account: Account {
      later.ledger.balance(account)
        == @ledger.balance(account) + @added(account, Crew.all.size, later.now)
    }
}
