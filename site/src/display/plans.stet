// The advice that Best calls gives, in words.
import ../rules/clock { time_text }
import ../rules/plan { Plan, Share }
import ./phrases { streets_short, to_spare }

pub fn headline(best: Plan) -> Text {
  if best.at_risk() == 0 { return "Nothing is at risk" }
  if best.amber_count > 0 { return "Saves {best.saved.size} of {best.at_risk()} at risk" }
  if best.at_risk() == 1 { "The 1 at risk is red" } else { "All {best.at_risk()} at risk are red" }
}

pub fn why_no_calls(best: Plan) -> Str {
  if best.at_risk() == 0 { return "On what's known so far, there are no calls to make." }
  if best.amber_count == 0 {
    return "No neighbor can help, so there are no calls to make."
  }

  "No calls were found that would save a street and do no harm."
}

pub fn prospect(share: Share, closing: Int) -> Text {
  if share.streets_short > 0 { return "Still {streets_short(share.streets_short)}" }
  "Finish {time_text(share.finish)}, {to_spare(share.finish, closing)}"
}
