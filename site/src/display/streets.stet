// A street in words: its names, how it stands, and what each crew says of it.
import text_search
import ../rules/answers { Answer }
import ../rules/clock { time_text }
import ../rules/forecast { Status }
import ../rules/town { Street }
import ../rules/world { World }
import ./phrases { streets_short, to_spare }

// This is how the map spells it.
pub fn short_name(street: Street) -> Text {
  street.label.replace(" Street", " St").replace(" Road", " Rd").replace(" Lane", " Ln")
}

pub fn is_named(street: Street, query: Str) -> Bool {
  text_search.contains(street.label, query) or text_search.contains(short_name(street), query)
}

pub fn situation(world: World, street: Street, status: Status) -> Text {
  crew = world.holder(street) else {
    kg = world.ledger.collected_from(street)
    return "Collected: {street.bins} bins, {kg.with_commas()} kg. Scrub back to hand it over."
  }

  bins = world.bins_left(street).with_noun("bin", "bins")
  match status {
    :amber => "Amber: {crew.label} is set to miss {bins}, but a neighbor can still take them."
    :red => "Red: {crew.label} can't get to {bins}, and no neighbor can. Try scrubbing back."
    :on_course | :collected => "On course: {crew.label} has {bins} to lift."
  }
}

pub fn reply(answer: Answer, closing: Int) -> Text {
  match answer {
    :can_take(finish) =>
      "Has room and time. Would finish {time_text(finish)}, {to_spare(finish, closing)}."
    :can_take_but_short(count) =>
      "Has room and time for it, but would still be {streets_short(count)}."
    :no_room(finish) => "No room. An extra trip to the tip would take until {time_text(finish)}."
    :no_time(finish) => "No time. Wouldn't reach the tip until {time_text(finish)}."
    :cannot_finish => "Couldn't get it to the tip today."
    :too_far => "Not a neighbor of this street."
  }
}
