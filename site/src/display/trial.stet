// How her version ends, in words.
import ../rules/outcome { Outcome }

pub fn headline(ending: Outcome) -> Text {
  if ending.missed_now == 0 { return "All {ending.missed_before} streets saved" }
  if ending.missed_now == ending.missed_before { return "Still {ending.missed_now} missed" }
  "{ending.missed_now} missed, not {ending.missed_before}"
}
