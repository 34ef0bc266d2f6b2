// What the town does with a piece of news. No time passes here.
part of world

// A handover that would come to nothing isn't news.
pub fn World.is_news(self, news: News) -> Bool {
  :handover(street, crew) = news else return true
  @can_hand_over(street, crew)
}

pub fn World.hear(edit self, news: News) {
  // No news, not even a handover, moves any weight, any bin or any truck.
  claim identical(@ledger, old @ledger) and @now == old @now
  claim every street: Street { @bins_left(street) == (old self).bins_left(street) }
  claim every crew: Crew {
    identical(@truck(crew).place(), (old self).truck(crew).place())
  }

  // Only a handover changes who has a street, and only of the street that it names.
  claim every street: Street {
    every crew: Crew {
      @truck(crew).round.has(street)
        == if news is :handover(handed, taker) and handed == street and (old self).is_news(news) {
          crew == taker
        } else {
          (old self).truck(crew).round.has(street)
        }
    }
  }

  if @is_news(news) { @act_on(news, orders_round: true) }
}

// Ordering a round is slow, so a trial of several calls leaves it out wherever it can't matter.
fn World.act_on(edit self, news: News, orders_round: Bool) {
  @rouse_crews()
  match news {
    :breakdown(crew, until) => @conditions.repaired_at[Int(crew)] = until
    :blockage(lane, until) => @conditions.block(lane, until)
    :heavy_bins(district, kg) => @conditions.district_bin_kg[Int(district)] = kg
    :tip_queue(minutes) => @conditions.queue_minutes = minutes
    :tip_closing(time) => @conditions.closing = time
    :handover(street, crew) => {
      @hand_over(street, crew)
      if orders_round { @order_round(crew) }
    }
  }
}

// Returns the events that were news.
pub fn World.hear_all(edit self, due: [Event]) -> List<Event> {
  claim @now == old @now and result.size <= due.size

  // Handovers that come to nothing change nothing.
  claim if result.is_empty() { identical(self, old self) }

  var heard = List<Event>()
  for event in due {
    if not @is_news(event.news) { continue }
    @hear(event.news)
    heard.push(copy event)
  }

  heard
}

// The same, for claims, which can't call a function that edits its argument.
pub fn told(world: World, due: [Event]) -> World {
  var after = copy world
  _ = after.hear_all(due)
  after
}

fn World.rouse_crews(edit self) {
  claim identical(self, World { ..old self, trucks: @trucks })
  claim every crew: Crew {
    identical(@truck(crew).place(), (old self).truck(crew).place())
  }

  claim every crew: Crew { @truck(crew).round == (old self).truck(crew).round }

  for edit truck in @trucks { truck.rouse() }
}
