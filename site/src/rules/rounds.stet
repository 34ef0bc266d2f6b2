// The order in which a crew works its round, once it has been handed a street. It goes by driving
// alone, and doesn't reckon on unloading, or on a lane that will reopen.
import ./routes { Atlas }
import ./town { Junction, Street }

// With up to this many of other crews' streets, no order goes untried.
pub const most_for_exact = 5

// With more, they're fitted in one at a time, each wherever it then adds the least driving.
pub fn order(atlas: Atlas, from: Junction, own: [Street], handed: [Street]) -> List<Street> {
  if handed.size <= most_for_exact { return weave(atlas, from, own, handed) }

  var round: List<Street> = own
  for street in handed { round = weave(atlas, from, round, [street]) }

  round
}

// The least driving through all these streets to the tip, with the kept ones still in their order.
// A tie goes to the way that takes a kept street sooner, and then to the earlier loose one.
fn weave(atlas: Atlas, from: Junction, kept: [Street], loose: [Street]) -> List<Street> {
  sets = 1 << loose.size
  slots = (kept.size + 1) * Junction.all.size
  known = List.filled_by(sets, _ => List<Frozen<Way>?>.filled(slots, none))
  var search = Search { atlas, kept, loose, known }
  search.best(from, 0, sets - 1).streets
}

// The rest of a round, and the driving that it takes.
data Way { streets: List<Street>, minutes: Int }

// The best way on depends only on where the crew is, how many kept streets are `done`, and which
// loose ones are `left`, with a bit for each. So each is worked out once, and is then `known`.
type Search { atlas: read Atlas, kept: [Street], loose: [Street], known: List<List<Frozen<Way>?>> }

fn slot(from: Junction, done: Int) -> Int { done * Junction.all.size + Int(from) }

fn is_in(set: Int, index: Int) -> Bool { set & (1 << index) != 0 }

fn Search.best(edit self, from: Junction, done: Int, left: Int) -> Frozen<Way> {
  if @known[left][slot(from, done)] is some(known) { return known }

  var best: Frozen<Way>? = none
  if done < @kept.size { best = @by_way_of(@kept[done], from, done + 1, left, best) }
  for index in 0..@loose.size {
    if is_in(left, index) {
      best = @by_way_of(@loose[index], from, done, left - (1 << index), best)
    }
  }

  found = best else Frozen.of(Way { streets: [], minutes: last_leg(@atlas, from) })
  @known[left][slot(from, done)] = found
  found
}

// The best way that begins with this street, unless the one to beat is as good. `done` and `left`
// are as they'll be after the street.
fn Search.by_way_of(
  edit self,
  street: Street,
  from: Junction,
  done: Int,
  left: Int,
  take to_beat: Frozen<Way>?,
) -> Frozen<Way> {
  first = leg(@atlas, from, street)
  rest = @best(first.end, done, left)
  minutes = first.minutes + rest.minutes
  if to_beat is some(way) and way.minutes <= minutes { return way }
  Frozen.of(Way { streets: [street] + rest.streets, minutes })
}

// The drive to a street, and the end at which the crew comes out of it.
data Leg { minutes: Int, end: Junction }

// A crew passes over a street that it can't get to, and so drives nowhere for it.
fn leg(atlas: Atlas, from: Junction, street: Street) -> Leg {
  passed_over = Leg { minutes: 0, end: from }
  if atlas.shut.has(:street(street)) { return passed_over }
  one = atlas.minutes(from, street.from) else return passed_over
  other = atlas.minutes(from, street.to) else return passed_over
  Leg { minutes: min(one, other), end: if other < one { street.from } else { street.to } }
}

// Nor does it drive to a tip that it's cut off from.
fn last_leg(atlas: Atlas, from: Junction) -> Int { atlas.minutes(from, :tip) else 0 }
