// Looking ahead, by running one crew forward in a copy of the town. Each `outlook` function goes on
// only what has been heard so far.
part of world

// How one crew's day would end: the streets that it would leave, and the load still aboard.
pub data Outlook { left: List<Street>, load: Int, last_at_tip: Int?, spans: List<Span> }

// The streets that a crew would leave, if it lived through the rest of the day with no more news.
pub spec fn misses(world: World, crew: Crew) -> [Street] {
  world.solo_at(crew, clock.day_end).truck.round
}

// This supposes that there's no more news.
pub fn World.outlook(self, crew: Crew) -> Outlook {
  spec end = @solo_at(crew, clock.day_end)
  claim result.left == end.truck.round and result.load == end.load
  claim result.last_at_tip == end.truck.last_at_tip

  (copy self).run_out(crew, clock.day_end)
}

// The same, if the crew were told now that the tip would stay open for as long as it needed.
pub fn World.outlook_without_closing(self, crew: Crew) -> Outlook {
  spec end = @solo(crew).after_overtime(@conditions, @now)
  claim result.left == end.truck.round and result.load == end.load
  claim result.last_at_tip == end.truck.last_at_tip

  var ahead = copy self
  ahead.conditions = @conditions.in_overtime()

  // As with any news, an idle crew thinks again. It chose to stand idle by the real closing time.
  ahead.trucks[Int(crew)].rouse()
  ahead.run_out(crew, events.overtime_end)
}

// A crew's outlook once these calls, each about a different street, have been heard in turn.
// The only order that matters is the one that this crew makes as it's handed its last street.
pub fn World.outlook_with_calls(self, calls: [Call], crew: Crew) -> Outlook {
  due = calls.filter(call => @is_news(call.news()))
  last_taken = due.find_last_where(call => call.crew == crew)
  var ahead = copy self
  for index, call in due { ahead.act_on(call.news(), orders_round: index == last_taken) }

  ahead.run_out(crew, clock.day_end)
}

// How a crew's day would really end, given the later events in order of time. No forecast may use
// this. The events can't include a handover, since that depends on how far another crew has got.
pub fn World.ending_in_hindsight(self, later: [Event], crew: Crew) -> Outlook {
  require later.all(event => event.news is not :handover(_, _))

  var ahead = copy self
  for event in later {
    _ = ahead.run_crew(crew, event.at)
    ahead.now = event.at
    ahead.hear(event.news)
  }

  ahead.run_out(crew, clock.day_end)
}

fn World.run_out(take self, crew: Crew, until: Int) -> Outlook {
  spec end = (old self).solo_at(crew, until)
  claim result.left == end.truck.round and result.load == end.load
  claim result.last_at_tip == end.truck.last_at_tip

  spans = @run_crew(crew, until)
  truck = @truck(crew)
  Outlook { left: truck.round, load: @ledger.load(crew), last_at_tip: truck.last_at_tip, spans }
}
