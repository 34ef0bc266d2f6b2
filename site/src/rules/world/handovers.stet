// How a street goes from one crew's round to another's.
part of world

pub fn World.can_hand_over(self, street: Street, crew: Crew) -> Bool {
  @holder(street) is some(holder) and holder != crew and routes.is_neighbor(crew, street)
}

pub fn World.with_handover(self, street: Street, crew: Crew) -> World {
  claim every other: Street {
    if @can_hand_over(street, crew) {
      result.truck(crew).round.has(other) == (other == street or @truck(crew).round.has(other))
    }
  }

  var trial = copy self
  trial.hear(:handover(street, crew))
  trial
}

fn World.hand_over(edit self, street: Street, crew: Crew) {
  // A handover moves work between crews, and never weight.
  claim identical(self, World { ..old self, trucks: @trucks })
  claim every other: Street {
    every each: Crew {
      @truck(each).round.has(other)
        == if other == street {
          each == crew and @bins_left(street) > 0
        } else {
          (old self).truck(each).round.has(other)
        }
    }
  }

  claim every each: Crew {
    identical(@truck(each).place(), (old self).truck(each).place())
  }

  holder = @holder(street) else return
  @trucks[Int(holder)].give_up(street)
  prove every other in (old @trucks)[Int(holder)].round {
    other == street or @trucks[Int(holder)].round.has(other)
  }

  prove can_finish_its_job(@trucks[Int(holder)], @ledger.load(holder), @bins)

  prove @trucks[Int(crew)].round.count_of(street) == 0
  prove every each: Crew { has_no_repeats(@trucks[Int(each)].round) }
  @trucks[Int(crew)].take_on(street)
  prove can_finish_its_job(@trucks[Int(crew)], @ledger.load(crew), @bins)
  prove every each: Crew { @trucks[Int(each)].round.has(street) == (each == crew) }
  prove every other: Street {
    every each: Crew {
      other == street
        or @trucks[Int(each)].round.has(other) == (old @trucks)[Int(each)].round.has(other)
    }
  }
}

fn World.order_round(edit self, crew: Crew) {
  claim identical(self, World { ..old self, trucks: @trucks })
  claim every each: Crew {
    identical(@truck(each).place(), (old self).truck(each).place())
  }

  claim every street: Street {
    every each: Crew {
      @truck(each).round.has(street) == (old self).truck(each).round.has(street)
    }
  }

  @trucks[Int(crew)].order_round(@conditions.shut_for_the_day())
}
