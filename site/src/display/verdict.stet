// A review's findings, in words.
import ../rules/clock { span_text, time_text }
import ../rules/review { Rescue, Review }
import ../rules/town { Crew }

pub fn last_chance(rescue: Rescue) -> Text {
  crews = Crew.all.filter(crew => rescue.calls.any(call => call.crew == crew))
  count = rescue.calls.size
  "Until then, {listed(crews)} could have shared out all {count} at once. After it, only some."
}

// Whether anyone watching the wall could have known in time.
pub fn lesson(review: Review, rescue: Rescue) -> Text {
  first = review.warnings.first()?.from else return "The wall gave no warning."
  if first > rescue.at {
    return "The first warning came {span_text(first - rescue.at)} too late, at {time_text(first)}."
  }

  "The first warning came {span_text(rescue.at - first)} earlier, at {time_text(first)}."
}

fn listed(crews: [Crew]) -> Text {
  names = crews.map(crew => crew.label)
  if names.size <= 1 { return names.join("") }
  "{names[..names.size - 1].join(", ")} and {names[names.size - 1]}"
}

expect listed([:birch]) == "Birch" and listed([:alder, :birch]) == "Alder and Birch"
