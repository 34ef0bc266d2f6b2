// The town at one minute. A World holds no events, so nothing worked out from it can see ahead.
import ./clock
import ./driver { Driver, Job }
import ./events { Conditions, Event, News }
import ./ledger { Ledger }
import ./routes
import ./town { Crew, Street }
import ./truck { Truck }

// A stretch of one truck's day. `is_finished` says whether it saw the job through to its end.
pub data Span {
  crew: Crew,
  job: Job,
  from: Int,
  until: Int,
  load_before: Int,
  load_after: Int,
  is_finished: Bool,
}

pub type World {
  pub readonly now: Int,
  pub readonly conditions: Conditions,
  pub readonly ledger: Ledger,
  trucks: List<Truck>,
  bins: List<Int>,
}

pub fn World.new() -> World {
  World {
    now: clock.day_start,
    conditions: Conditions {},
    ledger: Ledger(),
    trucks: Crew.all.map(crew => Truck(crew)),
    bins: Street.all.map(street => street.bins),
  }
}

pub fn World.truck(self, crew: Crew) -> read Truck { @trucks[Int(crew)] }

pub fn World.bins_left(self, street: Street) -> Int { @bins[Int(street)] }

// The crew that has a street to do, or none once it's collected.
pub fn World.holder(self, street: Street) -> Crew? {
  Crew.all.first_where(crew => @truck(crew).round.has(street))
}

pub fn World.uncollected(self) -> List<Street> {
  Street.all.filter(street => @bins_left(street) > 0)
}

pub fn World.job(self, crew: Crew) -> Job {
  if @conditions.repaired_at[Int(crew)] > @now { :broken_down } else { @truck(crew).stint.job }
}

// A handover that would come to nothing isn't news.
pub fn World.is_news(self, news: News) -> Bool {
  :handover(street, crew) = news else return true
  @can_hand_over(street, crew)
}

pub fn World.hear(edit self, news: News) {
  if not @is_news(news) { return }
  for edit truck in @trucks { truck.rouse() }
  match news {
    :breakdown(crew, until) => @conditions.repaired_at[Int(crew)] = until
    :blockage(lane, until) => @conditions.block(lane, until)
    :heavy_bins(district, kg) => @conditions.district_bin_kg[Int(district)] = kg
    :tip_queue(minutes) => @conditions.queue_minutes = minutes
    :tip_closing(time) => @conditions.closing = time
    :handover(street, crew) => @hand_over(street, crew)
  }
}

pub fn World.can_hand_over(self, street: Street, crew: Crew) -> Bool {
  @holder(street) is some(holder) and holder != crew and routes.is_neighbor(crew, street)
}

pub fn World.with_handover(self, street: Street, crew: Crew) -> World {
  var trial = copy self
  trial.hear(:handover(street, crew))
  trial
}

fn World.hand_over(edit self, street: Street, crew: Crew) {
  // A handover moves work between crews, and never weight.
  claim identical(@ledger, old @ledger) and @bins == old @bins

  for edit truck in @trucks { truck.give_up(street) }
  @trucks[Int(crew)].take_on(street)
}

// Lets time pass with no more news, and returns what the trucks did meanwhile.
pub fn World.run_until(edit self, until: Int) -> List<Span> {
  var spans = List<Span>()
  for crew in Crew.all { spans.append(@run_crew(crew, until)) }
  @now = max(@now, until)
  spans
}

// How one crew's day would end if there were no more news.
pub data Outlook { left: List<Street>, load: Int, last_at_tip: Int?, spans: List<Span> }

pub fn World.outlook(self, crew: Crew) -> Outlook { (copy self).run_out(crew, clock.day_end) }

// The same, if the tip would stay open for as long as the crew needed.
pub fn World.outlook_without_closing(self, crew: Crew) -> Outlook {
  var ahead = copy self
  ahead.conditions.closing = events.tomorrow
  ahead.run_out(crew, events.tomorrow)
}

// The same with hindsight, given the later events in order of time.
pub fn World.outlook_given(self, later: [Event], crew: Crew) -> Outlook {
  var ahead = copy self
  for event in later {
    _ = ahead.run_crew(crew, event.at)
    ahead.now = event.at
    ahead.hear(event.news)
  }

  ahead.run_out(crew, clock.day_end)
}

fn World.run_out(take self, crew: Crew, until: Int) -> Outlook {
  spans = @run_crew(crew, until)
  truck = @truck(crew)
  Outlook { left: truck.round, load: @ledger.load(crew), last_at_tip: truck.last_at_tip, spans }
}

// No two crews share a street, so each can be run by itself.
fn World.run_crew(edit self, crew: Crew, until: Int) -> List<Span> {
  var spans = List<Span>(), now = @now
  while now < until {
    span = @next_span(crew, now, until)
    now = span.until
    spans.push(span)
  }

  spans
}

fn World.next_span(edit self, crew: Crew, from: Int, limit: Int) -> Span {
  repaired_at = @conditions.repaired_at[Int(crew)]
  if repaired_at > from { return @await_repair(crew, from, min(repaired_at, limit)) }

  if @truck(crew).stint.minutes_left() == 0 { @begin_next_job(crew, from) }

  stint = copy @truck(crew).stint
  @work(crew, stint.job, from, min(from + stint.minutes_left(), limit))
}

fn World.await_repair(self, crew: Crew, from: Int, until: Int) -> Span {
  load = @ledger.load(crew)
  Span {
    crew,
    job: :broken_down,
    from,
    until,
    load_before: load,
    load_after: load,
    is_finished: false,
  }
}

fn World.begin_next_job(edit self, crew: Crew, now: Int) {
  job = Driver {
    now,
    blocked: @conditions.blocked_at(now),
    junction: @truck(crew).junction,
    load: @ledger.load(crew),
    round: @truck(crew).round,
    bins_left: @bins,
    conditions: @conditions,
    aim: @truck(crew).aim,
  }.next_job()

  minutes = match job {
    :driving(road, _) => road.minutes
    :lifting(street, _, _) => driver.lifting_minutes(@bins_left(street))
    :tipping => @conditions.tipping_minutes()
    :waiting | :parked | :broken_down => @conditions.idle_minutes(now)
  }

  @trucks[Int(crew)].begin(job, minutes, now)
}

fn World.work(edit self, crew: Crew, job: Job, from: Int, until: Int) -> Span {
  load_before = @ledger.load(crew)
  @trucks[Int(crew)].stint.done += until - from
  is_finished = @truck(crew).stint.minutes_left() == 0

  if job is :lifting(street, _, bin_kg) {
    bins = min(@bins_left(street), (until - from) * driver.bins_a_minute)
    @bins[Int(street)] -= bins
    @ledger.lift(crew, street, bins * bin_kg)
    if is_finished { @trucks[Int(crew)].round.retain(other => other != street) }
  }

  if job == :tipping and is_finished { @ledger.tip(crew, until) }
  Span { crew, job, from, until, load_before, load_after: @ledger.load(crew), is_finished }
}
