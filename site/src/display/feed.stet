// What has come over the radio so far, in words.
import ../rules/clock { time_text }
import ../rules/events { Event, News }
import ../rules/ledger { Ticket }
import ../rules/scene { Scene }
import ../rules/town { Crew, Street }
import ../rules/world { Span }

pub type Kind = lift | ticket | breakdown | blockage | notice | all_clear | handover

pub data Entry { at: Int, kind: Kind, title: Text, detail: Text = "", crew: Crew? = none }

// The newest comes first.
pub fn entries(scene: Scene) -> List<Entry> {
  all = scene.spans.filter_map(span => lift_entry(span, scene.spans))
    + scene.world.ledger.tickets.map(ticket_entry)
    + endings(scene)
    + scene.heard.map(news_entry)
  all.sorted_by(entry => entry.at).reversed()
}

// A street is reported when it's finished, with only the bins that this crew lifted there.
fn lift_entry(last: Span, spans: [Span]) -> Entry? {
  :lifting(street, _, _) = last.job else return none
  if not last.is_finished { return none }

  (bins, kg) = lifted(spans, last.crew, street)
  Entry {
    at: last.until,
    kind: :lift,
    crew: last.crew,
    title: "{last.crew.label} cleared {street.label}",
    detail: "{bins.with_noun("bin", "bins")} lifted, {kg.with_commas()} kg",
  }
}

fn lifted(spans: [Span], crew: Crew, street: Street) -> (Int, Int) {
  var bins = 0, kg = 0
  for span in spans {
    if span.crew == crew and span.job is :lifting(worked, _, _) and worked == street {
      kg += span.load_after - span.load_before
      bins += span.bins_lifted()
    }
  }

  (bins, kg)
}

fn ticket_entry(ticket: Ticket) -> Entry {
  title = "{ticket.crew.label} tipped {ticket.kg.with_commas()} kg"
  Entry { at: ticket.at, kind: :ticket, crew: ticket.crew, title, detail: "Weighbridge ticket" }
}

// The estimates that have come true.
fn endings(scene: Scene) -> List<Entry> {
  conditions = scene.world.conditions
  repairs = Crew.all.map(crew => Entry {
    at: conditions.repaired_at[Int(crew)],
    kind: :all_clear,
    crew,
    title: "{crew.label} is moving again",
  })

  reopenings = conditions.blockages.map(blockage => Entry {
    at: blockage.until,
    kind: :all_clear,
    title: "{blockage.lane.label()} is open again",
  })

  closing = Entry { at: conditions.closing, kind: :notice, title: "The tip has closed" }
  (repairs + reopenings + [closing]).filter(entry => clock.day_start <= entry.at <= scene.world.now)
}

fn news_entry(event: Event) -> Entry {
  (kind, crew) = subject(event.news)
  Entry { at: event.at, kind, crew, title: headline(event.news), detail: event.note }
}

fn subject(news: News) -> (Kind, Crew?) {
  match news {
    :breakdown(crew, _) => (:breakdown, crew)
    :blockage(_, _) => (:blockage, none)
    :handover(_, crew) => (:handover, crew)
    :heavy_bins(district, _) => (:notice, district)
    :tip_queue(_) | :tip_closing(_) => (:notice, none)
  }
}

fn headline(news: News) -> Text {
  match news {
    :breakdown(crew, until) => "{crew.label} broken down {how_long(until)}"
    :blockage(lane, until) => "{lane.label()} blocked {how_long(until)}"
    :heavy_bins(crew, kg) => "Bins weigh {kg} kg in {crew.district}"
    :tip_queue(0) => "No queue at the tip"
    :tip_queue(minutes) => "Queue of {minutes} min at the tip"
    :tip_closing(time) => "The tip will close at {time_text(time)}"
    :handover(street, crew) => "{street.label} handed to {crew.label}"
  }
}

fn how_long(until: Int) -> Text {
  if until == events.out_for_the_day { "for the day" } else { "until {time_text(until)}" }
}
