// The order in which a crew works its round, once it has been handed a street. It goes by driving
// alone, and doesn't reckon on unloading, or on a lane that will reopen.
import ./routes { Atlas }
import ./street_sets { StreetSet }
import ./town { Junction, Street }

part proofs/rounds

// With up to this many of other crews' streets, no order goes untried.
pub const most_for_exact = 5

// With more, they're fitted in one at a time, each wherever it then adds the least driving.
pub fn order(atlas: Atlas, from: Junction, own: [Street], handed: [Street]) -> List<Street> {
  proved require are_distinct(own, handed)
  claim is_permutation(result, own + handed) and is_allowed(result, own, handed)
  claim if handed.size <= 5 { is_shortest(result, atlas, from, own, handed) }

  if handed.size <= most_for_exact { return weave(atlas, from, own, handed) }

  proof filter_all(own, other => not handed.has(other))
  var round: List<Street> = own
  for index, street in handed {
    invariant is_permutation(round, own + handed[..index])
    invariant round.filter(other => not handed.has(other)) == own

    prove handed == handed[..index] + [street] + handed[index + 1..]
    prove every other: Street {
      round.count_of(other) == own.count_of(other) + handed[..index].count_of(other)
    }

    round = weave(atlas, from, round, [street])
    proof one_more_keeps_the_order(round, street, handed)
  }

  round
}

// From here on, the streets are either `kept` in their order, or `loose` to go anywhere. Those
// aren't always the own and the handed ones: beyond five, each that has been fitted in is kept too.

spec fn are_distinct(kept: [Street], loose: [Street]) -> Bool {
  every street: Street { kept.count_of(street) + loose.count_of(street) <= 1 }
}

// The round has each loose street once, and the rest of it is the kept ones in their order.
spec fn is_allowed(round: [Street], kept: [Street], loose: [Street]) -> Bool {
  round.filter(street => not loose.has(street)) == kept
    and every street in loose { round.count_of(street) == 1 }
}

spec fn is_shortest(
  round: [Street],
  atlas: Atlas,
  from: Junction,
  kept: [Street],
  loose: [Street],
) -> Bool {
  every other: List<Street> {
    if is_allowed(other, kept, loose) { driving(atlas, from, round) <= driving(atlas, from, other) }
  }
}

// From here, by way of each street in turn, to the tip.
spec fn driving(atlas: Atlas, from: Junction, round: [Street]) -> Int {
  street = round.first() else return last_leg(atlas, from)
  first = leg(atlas, from, street)
  first.minutes + driving(atlas, first.end, round[1..])
}

// The least driving through all these streets to the tip, with the kept ones still in their order.
// A tie goes to the way that takes a kept street sooner, and then to the earlier loose one.
fn weave(atlas: Atlas, from: Junction, kept: [Street], loose: [Street]) -> List<Street> {
  proved require loose.size <= most_for_exact and are_distinct(kept, loose)
  claim is_permutation(result, kept + loose) and is_allowed(result, kept, loose)
  claim is_shortest(result, atlas, from, kept, loose)

  all_loose = street_sets.whole(loose)
  slots = (kept.size + 1) * Junction.all.size
  known = List.filled_by(all_loose + 1, _ => List<Frozen<Way>?>.filled(slots, none))
  var search = Search { atlas, kept, loose, known }
  round = search.best(from, 0, all_loose).streets
  proof an_allowed_round_has_each_street_once(round, kept, loose)
  round
}

// The rest of a round, and the driving that it takes.
data Way { streets: List<Street>, minutes: Int }

// The best way on depends only on where the crew is, how many kept streets are `done`, and which
// loose ones are `left`. So each is worked out once, and is then `known`.
type Search { atlas: read Atlas, kept: [Street], loose: [Street], known: List<List<Frozen<Way>?>> }
  claim @loose.size <= most_for_exact and are_distinct(@kept, @loose)
  claim @known.size == 1 << @loose.size
  claim every row in @known { row.size == (@kept.size + 1) * Junction.all.size }
  claim every left in 0..@known.size {
    every done in 0..@kept.size + 1 {
      every from: Junction {
        if @known[left][slot(from, done)] is some(way) {
          Rest { atlas: @atlas, from, kept: @kept[done..], loose: @loose, left }.is_best(way.value)
        }
      }
    }
  }

fn slot(from: Junction, done: Int) -> Int { done * Junction.all.size + Int(from) }

fn Search.best(edit self, from: Junction, done: Int, left: StreetSet) -> Frozen<Way> {
  proved require 0 <= done <= @kept.size and 0 <= left < @known.size
  spec to_do = Rest { atlas: old @atlas, from, kept: (old @kept)[done..], loose: old @loose, left }
  claim to_do.is_best(result.value) and identical(self, Search { ..old self, known: @known })

  if @known[left][slot(from, done)] is some(known) { return known }

  proof what_comes_first(@kept[done..], @loose, left)
  var best: Frozen<Way>? = none
  if done < @kept.size { best = @by_way_of(@kept[done], from, done + 1, left, best) }
  for index in 0..@loose.size {
    invariant to_do.is_best_so_far(best, index)

    if street_sets.has(left, index) {
      best = @by_way_of(@loose[index], from, done, street_sets.without(left, index), best)
    }
  }

  found = best else Frozen.of(Way { streets: [], minutes: last_leg(@atlas, from) })
  @known[left][slot(from, done)] = found
  found
}

// The best way that begins with this street, unless the one to beat is as good. `done` and `left`
// are as they'll be after the street.
fn Search.by_way_of(
  edit self,
  street: Street,
  from: Junction,
  done: Int,
  left: StreetSet,
  take to_beat: Frozen<Way>?,
) -> Frozen<Way> {
  proved require 0 <= done <= @kept.size and 0 <= left < @known.size
  spec then = Rest { atlas: old @atlas, from, kept: (old @kept)[done..], loose: old @loose, left }
  claim identical(some(result), old to_beat) or then.can_follow(street, result.value)
  claim then.takes_at_least(result.minutes, street)
  claim if old to_beat is some(way) { result.minutes <= way.minutes }
  claim identical(self, Search { ..old self, known: @known })

  first = leg(@atlas, from, street)
  rest = @best(first.end, done, left)
  minutes = first.minutes + rest.minutes
  if to_beat is some(way) and way.minutes <= minutes { return way }
  Frozen.of(Way { streets: [street] + rest.streets, minutes })
}

// The drive to a street, and the end at which the crew comes out of it.
data Leg { minutes: Int, end: Junction }

// A crew passes over a street that it can't get to, and so drives nowhere for it.
fn leg(atlas: Atlas, from: Junction, street: Street) -> Leg {
  way_there = routes.approach(street, atlas.shut, end => atlas.minutes(from, end))
    else return Leg { minutes: 0, end: from }
  Leg { minutes: way_there.minutes, end: street.other_end(way_there.start) }
}

// Nor does it drive to a tip that it's cut off from.
fn last_leg(atlas: Atlas, from: Junction) -> Int { atlas.minutes(from, :tip) else 0 }
