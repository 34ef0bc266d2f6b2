// How time passes: each crew works through its jobs, a whole one at a stride.
part of world

// A stretch of one truck's day. `is_finished` says whether it saw the job through to its end.
pub data Span {
  crew: Crew,
  job: Job,
  from: Int,
  until: Int,
  load_before: Int,
  load_after: Int,
  is_finished: Bool,
}

pub fn Span.bins_lifted(self) -> Int {
  :lifting(_, _, bin_kg) = @job else return 0
  (@load_after - @load_before) / bin_kg
}

// Lets time pass with no more news, and returns what the trucks did meanwhile.
pub fn World.run_until(edit self, until: Int) -> List<Span> {
  claim @now == max(old @now, until) and (old self).leads_to(self)

  var spans = List<Span>()
  for done, crew in Crew.all {
    invariant every each: Crew {
      identical(
        @solo(each),
        if Int(each) < done {
          (old self).solo_at(each, max(@now, until))
        } else {
          (old self).solo(each)
        },
      )
    }

    // The crews that have been run have each added to the ledger what they would have alone.
    invariant every account: Account {
      @ledger.balance(account)
        == (old @ledger).balance(account) + (old self).added(account, done, max(@now, until))
    }

    spans.append(@run_crew(crew, until))
  }

  @now = max(@now, until)
  spans
}

// No two crews share a street, so each can be run by itself.
fn World.run_crew(edit self, crew: Crew, until: Int) -> List<Span> {
  claim has_run(old self, self, crew, @now, max(@now, until))

  var spans = List<Span>(), now = @now
  while now < until {
    invariant @now <= now <= max(@now, until) and has_run(old self, self, crew, @now, now)

    span = @next_span(crew, now, until)
    proof solo.a_pause_changes_nothing((old self).solo(crew), @conditions, @now, now, span.until)
    now = span.until
    spans.push(span)
  }

  spans
}

fn World.next_span(edit self, crew: Crew, from: Int, limit: Int) -> Span {
  proved require from < limit
  claim from < result.until <= limit and has_run(old self, self, crew, from, result.until)

  repaired_at = @conditions.repaired_at[Int(crew)]
  if repaired_at > from {
    proof solo.a_broken_truck_does_nothing(@solo(crew), @conditions, from, min(repaired_at, limit))
    return @await_repair(crew, from, min(repaired_at, limit))
  }

  if @truck(crew).stint.minutes_left() == 0 { @begin_next_job(crew, from) }
  until = min(from + @truck(crew).stint.minutes_left(), limit)
  proof solo.a_stride_is_its_minutes((old self).solo(crew), @solo(crew), @conditions, from, until)
  @work(crew, from, until)
}

fn World.await_repair(self, crew: Crew, from: Int, until: Int) -> Span {
  load = @ledger.load(crew)
  Span {
    crew,
    job: :broken_down,
    from,
    until,
    load_before: load,
    load_after: load,
    is_finished: false,
  }
}

fn World.begin_next_job(edit self, crew: Crew, now: Int) {
  spec before = (old self).solo(crew)
  claim @truck(crew).stint.done < @truck(crew).stint.minutes
  claim identical(self, World { ..old self, trucks: @trucks })
  claim identical(
    solo.on_next_job(before.truck, before.stops, before.load, @conditions, now),
    some(@truck(crew)),
  )
  claim @truck(crew).round == before.truck.round
  claim every other: Crew {
    other == crew or identical(@solo(other), (old self).solo(other))
  }

  round = @stops(crew)
  @trucks[Int(crew)].begin_next_job(round, @ledger.load(crew), @conditions, now)
}

fn World.stops(self, crew: Crew) -> List<Stop> {
  claim every street in @truck(crew).round { driver.bins_on(result, street) == @bins_left(street) }

  @truck(crew).round.map(street => Stop { street, bins: @bins[Int(street)] })
}

fn World.work(edit self, crew: Crew, from: Int, until: Int) -> Span {
  proved require 0 < until - from <= @truck(crew).stint.minutes_left()
  claim has_worked(old self, self, crew, until - from, until) and result.until == until

  proof solo_has_the_bins(self, crew)
  load_before = @ledger.load(crew)
  job = copy @truck(crew).stint.job
  if job is :lifting(street, _, bin_kg) {
    @lift_bins(crew, street, bin_kg, until - from)
  } else {
    @trucks[Int(crew)].stint.done += until - from
  }

  is_finished = @truck(crew).stint.minutes_left() == 0
  if job == :tipping and is_finished { @ledger.tip(crew, until) }
  Span { crew, job, from, until, load_before, load_after: @ledger.load(crew), is_finished }
}

fn World.lift_bins(edit self, crew: Crew, street: Street, bin_kg: Int, minutes: Int) {
  proved require @truck(crew).stint.job is :lifting(worked, _, kg)
    and (worked, kg) == (street, bin_kg)
  proved require 0 < minutes <= @truck(crew).stint.minutes_left()
  claim has_worked(old self, self, crew, minutes, 0)

  proof solo_has_the_bins(self, crew)
  prove every other: Crew { other == crew or not @trucks[Int(other)].round.has(street) }
  bins = min(@bins_left(street), minutes * driver.bins_a_minute)
  spec start = @solo(crew)
  prove every other: Street {
    start.lifts(other, minutes) == if other == street { bins } else { 0 }
  }

  @bins[Int(street)] -= bins
  @ledger.lift(crew, street, bins * bin_kg)

  edit truck = @trucks[Int(crew)]
  truck.stint.done += minutes
  if truck.stint.minutes_left() == 0 { truck.round.retain(other => other != street) }

  prove every other in @trucks[Int(crew)].round {
    @bins[Int(other)] == start.bins_on(other) - start.lifts(other, minutes)
  }

  prove start.worked(minutes).load == @ledger.load(crew)
  prove can_finish_its_job(@trucks[Int(crew)], @ledger.load(crew), @bins)
  prove every other: Street {
    every each: Crew {
      @trucks[Int(each)].round.has(other)
        == ((old @trucks)[Int(each)].round.has(other) and @bins[Int(other)] > 0)
    }
  }
}
