// Why the search finds the order with the least driving.
part of rounds

// The round has the kept streets in their order, and just those loose ones that are left.
spec fn fits(round: [Street], kept: [Street], loose: [Street], left: StreetSet) -> Bool {
  round.filter(street => not loose.has(street)) == kept and every index in 0..loose.size {
    round.count_of(loose[index]) == Int(street_sets.has(left, index))
  }
}

// Where a crew is, and the streets that it still has to do.
spec data Rest {
  atlas: Atlas,
  from: Junction,
  kept: List<Street>,
  loose: List<Street>,
  left: StreetSet,
}

spec fn Rest.allows(self, round: [Street]) -> Bool { fits(round, @kept, @loose, @left) }

spec fn Rest.minutes(self, round: [Street]) -> Int { driving(@atlas, @from, round) }

spec fn Rest.is_best(self, way: Way) -> Bool {
  opaque

  @allows(way.streets) and way.minutes == @minutes(way.streets) and every other: List<Street> {
    if @allows(other) { way.minutes <= @minutes(other) }
  }
}

// It's the best of the ways that begin with a kept street, or one of the first few loose ones.
spec fn Rest.is_best_so_far(self, best: Frozen<Way>?, tried: Int) -> Bool {
  way = best
    else return @kept.is_empty() and every index in 0..tried { not street_sets.has(@left, index) }
  @allows(way.streets)
    and way.minutes == @minutes(way.streets)
    and not way.streets.is_empty()
    and every other: List<Street> {
      if @allows(other) and other.first() is some(first) and not @loose[tried..].has(first) {
        way.minutes <= @minutes(other)
      }
    }
}

// The way does this street first, and then the rest.
spec fn Rest.can_follow(self, street: Street, way: Way) -> Bool {
  way.streets.first() == street
    and @allows(way.streets[1..])
    and way.minutes == @minutes(way.streets)
}

// No such way takes fewer minutes.
spec fn Rest.takes_at_least(self, minutes: Int, street: Street) -> Bool {
  every other: List<Street> {
    if other.first() == street and @allows(other[1..]) { minutes <= @minutes(other) }
  }
}

proof fn an_allowed_round_has_each_street_once(round: [Street], kept: [Street], loose: [Street]) {
  require are_distinct(kept, loose) and is_allowed(round, kept, loose)
  claim is_permutation(round, kept + loose)

  prove every street: Street {
    round.count_of(street) == kept.count_of(street) + loose.count_of(street)
  }
}

proof fn one_more_keeps_the_order(round: [Street], street: Street, handed: [Street]) {
  require handed.has(street)

  spec before = round.filter(other => not [street].has(other))
  claim before.filter(other => not handed.has(other))
    == round.filter(other => not handed.has(other))

  if round.size > 0 {
    one_more_keeps_the_order(round[..round.size - 1], street, handed)
  }
}

// A round begins with the next kept street, or with one of the loose ones that are left.
proof fn what_comes_first(kept: [Street], loose: [Street], left: StreetSet) {
  require loose.size <= 5 and 0 <= left < 1 << loose.size and are_distinct(kept, loose)
  claim every round: List<Street> {
    if round.first() is some(first) and not loose.has(first) {
      fits(round, kept, loose, left)
        == (kept.first() == first and fits(round[1..], kept[1..], loose, left))
    }
  }

  claim every round: List<Street> {
    every index in 0..loose.size {
      if round.first() == loose[index] {
        fits(round, kept, loose, left)
          == (street_sets.has(left, index) and fits(round[1..], kept, loose, left - (1 << index)))
      }
    }
  } by {
    a_loose_one_comes_first(round, index, kept, loose, left)
  }
}

proof fn a_loose_one_comes_first(
  round: [Street],
  index: Int,
  kept: [Street],
  loose: [Street],
  left: StreetSet,
) {
  require 0 <= index < loose.size <= 5 and 0 <= left < 32 and are_distinct(kept, loose)
  require round.first() == loose[index]
  claim fits(round, kept, loose, left)
    == (street_sets.has(left, index) and fits(round[1..], kept, loose, left - (1 << index)))

  prove every other in 0..loose.size { (loose[other] == loose[index]) == (other == index) }
  prove every other in 0..loose.size {
    round.count_of(loose[other]) == round[1..].count_of(loose[other]) + Int(other == index)
  }

  prove every other in 0..5 {
    if street_sets.has(left, index) {
      street_sets.has(left - (1 << index), other)
        == (other != index and street_sets.has(left, other))
    }
  }
}
