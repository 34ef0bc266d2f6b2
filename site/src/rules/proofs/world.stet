// Why it makes no difference where a run stops on the way, or which crew is run first.
part of world

// One crew has lived through these minutes as it would alone, and nothing else has changed.
spec fn has_run(before: World, after: World, crew: Crew, from: Int, until: Int) -> Bool {
  start = before.solo(crew)
  after.now == before.now
    and identical(after.conditions, before.conditions)
    and identical(after.solo(crew), start.after(before.conditions, from, until))
    and every other: Crew {
      other == crew or identical(after.solo(other), before.solo(other))
    }
    and every account: Account {
      after.ledger.balance(account)
        == before.ledger.balance(account) + start.adds(account, before.conditions, from, until)
    }
}

// The same, for some minutes of one job.
spec fn has_worked(before: World, after: World, crew: Crew, minutes: Int, until: Int) -> Bool {
  start = before.solo(crew)
  after.now == before.now
    and identical(after.conditions, before.conditions)
    and identical(after.solo(crew), start.worked(minutes))
    and every other: Crew {
      other == crew or identical(after.solo(other), before.solo(other))
    }
    and every account: Account {
      after.ledger.balance(account)
        == before.ledger.balance(account) + start.adds_by_working(account, minutes, until)
    }
}

proof fn solo_has_the_bins(world: World, crew: Crew) {
  claim every street in world.trucks[Int(crew)].round {
    world.solo(crew).bins_on(street) == world.bins[Int(street)]
  }
}

pub proof fn leads_on(start: World, paused: World, end: World) {
  require start.leads_to(paused) and paused.leads_to(end)
  claim start.leads_to(end)

  prove every crew: Crew { identical(end.solo(crew), start.solo_at(crew, end.now)) } by {
    solo.a_pause_changes_nothing(start.solo(crew), start.conditions, start.now, paused.now, end.now)
  }

  prove every account: Account {
    start.added(account, Crew.all.size, end.now)
      == start.added(account, Crew.all.size, paused.now)
        + paused.added(account, Crew.all.size, end.now)
  } by {
    additions_join(start, paused, account, Crew.all.size, end.now)
  }
}

proof fn additions_join(start: World, paused: World, account: Account, crews: Int, end: Int) {
  require 0 <= crews <= Crew.all.size and start.now <= paused.now <= end
  require identical(paused.conditions, start.conditions)
  require every crew: Crew {
    identical(paused.solo(crew), start.solo_at(crew, paused.now))
  }

  claim start.added(account, crews, end)
    == start.added(account, crews, paused.now) + paused.added(account, crews, end)

  if crews > 0 {
    additions_join(start, paused, account, crews - 1, end)
    solo.a_pause_changes_nothing(
      start.solo(Crew.all[crews - 1]),
      start.conditions,
      start.now,
      paused.now,
      end,
    )
  }
}

pub proof fn leads_to_itself(world: World) {
  claim world.leads_to(world)

  unfold world.leads_to(world)
}

pub proof fn leads_to_just_one(start: World, one: World, other: World) {
  require start.leads_to(one) and start.leads_to(other) and one.now == other.now
  claim identical(one, other)

  prove identical(one.trucks, other.trucks)
  prove every street: Street { one.bins[Int(street)] == other.bins[Int(street)] } by {
    prove every crew: Crew {
      if one.trucks[Int(crew)].round.has(street) {
        one.bins[Int(street)] == other.bins[Int(street)]
      }
    } by {
      solo_has_the_bins(one, crew)
      solo_has_the_bins(other, crew)
    }
  }

  ledger.loads_and_balances_are_all(one.ledger, other.ledger)
}
