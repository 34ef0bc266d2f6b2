// The town at one minute. A World holds no events, so nothing worked out from it can see ahead.
import ./clock
import ./driver { Job, Stop }
import ./events { Call, Conditions, Event, News }
import ./ledger { Account, Ledger }
import ./routes
import ./solo { Solo }
import ./town { Crew, Street }
import ./truck { Truck }

part proofs/world

// A stretch of one truck's day. `is_finished` says whether it saw the job through to its end.
pub data Span {
  crew: Crew,
  job: Job,
  from: Int,
  until: Int,
  load_before: Int,
  load_after: Int,
  is_finished: Bool,
}

pub fn Span.bins_lifted(self) -> Int {
  :lifting(_, _, bin_kg) = @job else return 0
  (@load_after - @load_before) / bin_kg
}

pub type World {
  pub readonly now: Int,
  pub readonly conditions: Conditions,
  pub readonly ledger: Ledger,
  trucks: List<Truck>,
  bins: List<Int>,
}
  claim @trucks.size == Crew.all.size and @bins.size == Street.all.size
  claim every crew: Crew { @trucks[Int(crew)].crew == crew }
  claim every bins in @bins { bins >= 0 }
  // An uncollected street is on some round, and a collected one is on none.
  claim every street: Street {
    (@bins[Int(street)] > 0) == any crew: Crew { @trucks[Int(crew)].round.has(street) }
  }
  // No street is on two rounds, or twice on one.
  claim every street: Street {
    every crew: Crew {
      every other: Crew {
        crew == other
          or not (@trucks[Int(crew)].round.has(street) and @trucks[Int(other)].round.has(street))
      }
    }
  }
  claim every crew: Crew { has_no_repeats(@trucks[Int(crew)].round) }
  claim every crew: Crew {
    can_finish_its_job(@trucks[Int(crew)], @ledger.load(crew), @bins)
  }

spec fn has_no_repeats(round: [Street]) -> Bool {
  every street: Street { round.count_of(street) <= 1 }
}

// A crew that's lifting is on one of its own streets. It has room for all the bins that are left
// there, and just the minutes that they'll take.
spec fn can_finish_its_job(truck: Truck, load: Int, bins: [Int]) -> Bool {
  minutes = truck.stint.minutes - truck.stint.done
  if truck.stint.done < 0 or minutes < 0 { return false }
  :lifting(street, _, bin_kg) = truck.stint.job else return true
  left = bins.get(Int(street)) else return false
  minutes == 0
    or (truck.round.has(street)
      and bin_kg > 0
      and load + left * bin_kg <= ledger.capacity_kg
      and (minutes - 1) * driver.bins_a_minute < left <= minutes * driver.bins_a_minute)
}

pub fn World.new() -> World {
  claim result.now == clock.day_start

  trucks = Crew.all.map(crew => Truck(crew))
  prove every street: Street { trucks[Int(street.crew)].round.has(street) }
  prove has_no_repeats(Street.all)

  World {
    now: clock.day_start,
    conditions: Conditions {},
    ledger: Ledger(),
    trucks,
    bins: Street.all.map(street => street.bins),
  }
}

pub fn World.truck(self, crew: Crew) -> read Truck { @trucks[Int(crew)] }

pub fn World.bins_left(self, street: Street) -> Int {
  claim result >= 0 and (result > 0) == any crew: Crew { @truck(crew).round.has(street) }

  @bins[Int(street)]
}

// The crew that has a street to do, or none once it's collected.
pub fn World.holder(self, street: Street) -> Crew? {
  claim (result is none) == (@bins_left(street) == 0)
  claim every crew: Crew { (result == crew) == @truck(crew).round.has(street) }

  Crew.all.first_where(crew => @truck(crew).round.has(street))
}

pub fn World.uncollected(self) -> List<Street> {
  Street.all.filter(street => @bins_left(street) > 0)
}

pub fn World.job(self, crew: Crew) -> Job {
  if @conditions.repaired_at[Int(crew)] > @now { :broken_down } else { @truck(crew).stint.job }
}

// A handover that would come to nothing isn't news.
pub fn World.is_news(self, news: News) -> Bool {
  :handover(street, crew) = news else return true
  @can_hand_over(street, crew)
}

pub fn World.hear(edit self, news: News) {
  // No news, not even a handover, moves any weight, any bin or any truck.
  claim identical(@ledger, old @ledger) and @now == old @now
  claim every street: Street { @bins_left(street) == (old self).bins_left(street) }
  claim every crew: Crew {
    identical(@truck(crew).place(), (old self).truck(crew).place())
  }

  // Only a handover changes who has a street, and only of the street that it names.
  claim every street: Street {
    every crew: Crew {
      @truck(crew).round.has(street)
        == if news is :handover(handed, taker) and handed == street and (old self).is_news(news) {
          crew == taker
        } else {
          (old self).truck(crew).round.has(street)
        }
    }
  }

  if not @is_news(news) { return }
  @rouse_crews()
  match news {
    :breakdown(crew, until) => @conditions.repaired_at[Int(crew)] = until
    :blockage(lane, until) => @conditions.block(lane, until)
    :heavy_bins(district, kg) => @conditions.district_bin_kg[Int(district)] = kg
    :tip_queue(minutes) => @conditions.queue_minutes = minutes
    :tip_closing(time) => @conditions.closing = time
    :handover(street, crew) => {
      @hand_over(street, crew)
      @order_round(crew)
    }
  }
}

// Returns the events that were news.
pub fn World.hear_all(edit self, due: [Event]) -> List<Event> {
  claim @now == old @now and result.size <= due.size

  // Handovers that come to nothing change nothing.
  claim if result.is_empty() { identical(self, old self) }

  var heard = List<Event>()
  for event in due {
    if not @is_news(event.news) { continue }
    @hear(event.news)
    heard.push(copy event)
  }

  heard
}

// The same, in a form that claims can call.
pub fn told(world: World, due: [Event]) -> World? {
  var after = copy world
  _ = after.hear_all(due)
  after
}

fn World.rouse_crews(edit self) {
  claim identical(self, World { ..old self, trucks: @trucks })
  claim every crew: Crew {
    identical(@truck(crew).place(), (old self).truck(crew).place())
  }

  claim every crew: Crew { @truck(crew).round == (old self).truck(crew).round }

  for edit truck in @trucks { truck.rouse() }
}

pub fn World.can_hand_over(self, street: Street, crew: Crew) -> Bool {
  @holder(street) is some(holder) and holder != crew and routes.is_neighbor(crew, street)
}

pub fn World.with_handover(self, street: Street, crew: Crew) -> World {
  claim every other: Street {
    if @can_hand_over(street, crew) {
      result.truck(crew).round.has(other) == (other == street or @truck(crew).round.has(other))
    }
  }

  var trial = copy self
  trial.hear(:handover(street, crew))
  trial
}

fn World.hand_over(edit self, street: Street, crew: Crew) {
  // A handover moves work between crews, and never weight.
  claim identical(self, World { ..old self, trucks: @trucks })
  claim every other: Street {
    every each: Crew {
      @truck(each).round.has(other)
        == if other == street {
          each == crew and @bins_left(street) > 0
        } else {
          (old self).truck(each).round.has(other)
        }
    }
  }

  claim every each: Crew {
    identical(@truck(each).place(), (old self).truck(each).place())
  }

  holder = @holder(street) else return
  @trucks[Int(holder)].give_up(street)
  prove can_finish_its_job(@trucks[Int(holder)], @ledger.load(holder), @bins)

  prove @trucks[Int(crew)].round.count_of(street) == 0
  prove every each: Crew { has_no_repeats(@trucks[Int(each)].round) }
  @trucks[Int(crew)].take_on(street)
  prove can_finish_its_job(@trucks[Int(crew)], @ledger.load(crew), @bins)
  prove every each: Crew { @trucks[Int(each)].round.has(street) == (each == crew) }
  prove every other: Street {
    every each: Crew {
      other == street
        or @trucks[Int(each)].round.has(other) == (old @trucks)[Int(each)].round.has(other)
    }
  }
}

fn World.order_round(edit self, crew: Crew) {
  claim identical(self, World { ..old self, trucks: @trucks })
  claim every each: Crew {
    identical(@truck(each).place(), (old self).truck(each).place())
  }

  claim every street: Street {
    every each: Crew {
      @truck(each).round.has(street) == (old self).truck(each).round.has(street)
    }
  }

  @trucks[Int(crew)].order_round(@conditions.shut_for_the_day())
}

// One crew's part of the town, as the model in solo.stet has it.
pub spec fn World.solo(self, crew: Crew) -> Solo {
  truck = @trucks[Int(crew)]
  stops = truck.round.map(street => Stop { street, bins: @bins[Int(street)] })
  Solo { truck, stops, load: @ledger.by_truck[Int(crew)] }
}

pub spec fn World.solo_at(self, crew: Crew, minute: Int) -> Solo {
  @solo(crew).after(@conditions, @now, minute)
}

// What the first few crews would add to an account by some minute.
spec fn World.added(self, account: Account, crews: Int, minute: Int) -> Int {
  require 0 <= crews <= Crew.all.size

  if crews == 0 { return 0 }
  @added(account, crews - 1, minute)
    + @solo(Crew.all[crews - 1]).adds(account, @conditions, @now, minute)
}

// Whether this town becomes that one, if each crew lives through each minute with no news.
pub spec fn World.leads_to(self, later: World) -> Bool {
  opaque

  @now <= later.now
    and identical(later.conditions, @conditions)
    and every crew: Crew { identical(later.solo(crew), @solo_at(crew, later.now)) }
    and every account: Account {
      later.ledger.balance(account)
        == @ledger.balance(account) + @added(account, Crew.all.size, later.now)
    }
}

// Lets time pass with no more news, and returns what the trucks did meanwhile.
pub fn World.run_until(edit self, until: Int) -> List<Span> {
  claim @now == max(old @now, until) and (old self).leads_to(self)

  var spans = List<Span>()
  for done, crew in Crew.all {
    invariant every each: Crew {
      identical(
        @solo(each),
        if Int(each) < done {
          (old self).solo_at(each, max(@now, until))
        } else {
          (old self).solo(each)
        },
      )
    }

    // The crews that have been run have each added to the ledger what they would have alone.
    invariant every account: Account {
      @ledger.balance(account)
        == (old @ledger).balance(account) + (old self).added(account, done, max(@now, until))
    }

    spans.append(@run_crew(crew, until))
  }

  @now = max(@now, until)
  spans
}

// How one crew's day would end if there were no more news.
pub data Outlook { left: List<Street>, load: Int, last_at_tip: Int?, spans: List<Span> }

pub fn World.outlook(self, crew: Crew) -> Outlook {
  spec end = @solo_at(crew, clock.day_end)
  claim result.left == end.truck.round and result.load == end.load
  claim result.last_at_tip == end.truck.last_at_tip

  (copy self).run_out(crew, clock.day_end)
}

// The same, if the crew were told now that the tip would stay open for as long as it needed.
pub fn World.outlook_without_closing(self, crew: Crew) -> Outlook {
  spec end = @solo(crew).after_overtime(@conditions, @now)
  claim result.left == end.truck.round and result.load == end.load
  claim result.last_at_tip == end.truck.last_at_tip

  var ahead = copy self
  ahead.conditions = @conditions.in_overtime()

  // As with any news, an idle crew thinks again. It chose to stand idle by the real closing time.
  ahead.trucks[Int(crew)].rouse()
  ahead.run_out(crew, events.overtime_end)
}

// The same with hindsight, given the later events in order of time. They can't include a handover,
// since what that does depends on how far another crew has got.
pub fn World.outlook_given(self, later: [Event], crew: Crew) -> Outlook {
  require later.all(event => event.news is not :handover(_, _))

  var ahead = copy self
  for event in later {
    _ = ahead.run_crew(crew, event.at)
    ahead.now = event.at
    ahead.hear(event.news)
  }

  ahead.run_out(crew, clock.day_end)
}

// A crew's outlook once these calls, each about a different street, have been heard in turn.
// Ordering a round is slow, so it's done only for this crew, as it's handed its last street.
pub fn World.outlook_after(self, calls: [Call], crew: Crew) -> Outlook {
  due = calls.filter(call => @can_hand_over(call.street, call.crew))
  last_taken = due.find_last_where(call => call.crew == crew)
  var ahead = copy self
  for index, call in due {
    ahead.rouse_crews()
    ahead.hand_over(call.street, call.crew)
    if index == last_taken { ahead.order_round(crew) }
  }

  ahead.run_out(crew, clock.day_end)
}

fn World.run_out(take self, crew: Crew, until: Int) -> Outlook {
  spec end = (old self).solo_at(crew, until)
  claim result.left == end.truck.round and result.load == end.load
  claim result.last_at_tip == end.truck.last_at_tip

  spans = @run_crew(crew, until)
  truck = @truck(crew)
  Outlook { left: truck.round, load: @ledger.load(crew), last_at_tip: truck.last_at_tip, spans }
}

// No two crews share a street, so each can be run by itself.
fn World.run_crew(edit self, crew: Crew, until: Int) -> List<Span> {
  claim has_run(old self, self, crew, @now, max(@now, until))

  var spans = List<Span>(), now = @now
  while now < until {
    invariant @now <= now <= max(@now, until) and has_run(old self, self, crew, @now, now)

    span = @next_span(crew, now, until)
    proof solo.a_pause_changes_nothing((old self).solo(crew), @conditions, @now, now, span.until)
    now = span.until
    spans.push(span)
  }

  spans
}

fn World.next_span(edit self, crew: Crew, from: Int, limit: Int) -> Span {
  proved require from < limit
  claim from < result.until <= limit and has_run(old self, self, crew, from, result.until)

  repaired_at = @conditions.repaired_at[Int(crew)]
  if repaired_at > from {
    proof solo.a_broken_truck_does_nothing(@solo(crew), @conditions, from, min(repaired_at, limit))
    return @await_repair(crew, from, min(repaired_at, limit))
  }

  if @truck(crew).stint.minutes_left() == 0 { @begin_next_job(crew, from) }
  until = min(from + @truck(crew).stint.minutes_left(), limit)
  proof solo.a_stride_is_its_minutes((old self).solo(crew), @solo(crew), @conditions, from, until)
  @work(crew, from, until)
}

fn World.await_repair(self, crew: Crew, from: Int, until: Int) -> Span {
  load = @ledger.load(crew)
  Span {
    crew,
    job: :broken_down,
    from,
    until,
    load_before: load,
    load_after: load,
    is_finished: false,
  }
}

fn World.begin_next_job(edit self, crew: Crew, now: Int) {
  spec before = (old self).solo(crew)
  claim @truck(crew).stint.done < @truck(crew).stint.minutes
  claim identical(self, World { ..old self, trucks: @trucks })
  claim identical(
    solo.on_next_job(before.truck, before.stops, before.load, @conditions, now),
    some(@truck(crew)),
  )
  claim @truck(crew).round == before.truck.round
  claim every other: Crew {
    other == crew or identical(@solo(other), (old self).solo(other))
  }

  round = @stops(crew)
  @trucks[Int(crew)].begin_next_job(round, @ledger.load(crew), @conditions, now)
}

fn World.stops(self, crew: Crew) -> List<Stop> {
  claim every street in @truck(crew).round { driver.bins_on(result, street) == @bins_left(street) }

  @truck(crew).round.map(street => Stop { street, bins: @bins[Int(street)] })
}

fn World.work(edit self, crew: Crew, from: Int, until: Int) -> Span {
  proved require 0 < until - from <= @truck(crew).stint.minutes_left()
  claim has_worked(old self, self, crew, until - from, until) and result.until == until

  proof solo_has_the_bins(self, crew)
  load_before = @ledger.load(crew)
  job = copy @truck(crew).stint.job
  if job is :lifting(street, _, bin_kg) {
    @lift_bins(crew, street, bin_kg, until - from)
  } else {
    @trucks[Int(crew)].stint.done += until - from
  }

  is_finished = @truck(crew).stint.minutes_left() == 0
  if job == :tipping and is_finished { @ledger.tip(crew, until) }
  Span { crew, job, from, until, load_before, load_after: @ledger.load(crew), is_finished }
}

fn World.lift_bins(edit self, crew: Crew, street: Street, bin_kg: Int, minutes: Int) {
  proved require @truck(crew).stint.job is :lifting(worked, _, kg)
    and (worked, kg) == (street, bin_kg)
  proved require 0 < minutes <= @truck(crew).stint.minutes_left()
  claim has_worked(old self, self, crew, minutes, 0)

  proof solo_has_the_bins(self, crew)
  prove every other: Crew { other == crew or not @trucks[Int(other)].round.has(street) }
  bins = min(@bins_left(street), minutes * driver.bins_a_minute)
  spec start = @solo(crew)
  prove every other: Street {
    start.lifts(other, minutes) == if other == street { bins } else { 0 }
  }

  @bins[Int(street)] -= bins
  @ledger.lift(crew, street, bins * bin_kg)

  edit truck = @trucks[Int(crew)]
  truck.stint.done += minutes
  if truck.stint.minutes_left() == 0 { truck.round.retain(other => other != street) }

  prove every other in @trucks[Int(crew)].round {
    @bins[Int(other)] == start.bins_on(other) - start.lifts(other, minutes)
  }

  prove start.worked(minutes).load == @ledger.load(crew)
  prove can_finish_its_job(@trucks[Int(crew)], @ledger.load(crew), @bins)
  prove every other: Street {
    every each: Crew {
      @trucks[Int(each)].round.has(other)
        == ((old @trucks)[Int(each)].round.has(other) and @bins[Int(other)] > 0)
    }
  }
}
