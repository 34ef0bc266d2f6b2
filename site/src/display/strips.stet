// The words and shapes on a truck's strip.
import ../rules/clock { span_text, time_text }
import ../rules/events
import ../rules/finishes { Projection }
import ../rules/ledger
import ../rules/town { Crew }
import ../rules/world { Span, World }
import ./phrases { streets_short, to_spare }
import ./scale { Scale }

// A strip runs on past the end of the day, to show how late a finish would be.
pub const strip_scale = Scale { from: clock.day_start, until: clock.at(17, 0) }

pub fn doing(world: World, crew: Crew) -> Text {
  match world.job(crew) {
    :driving(_, :street(street)) if world.holder(street) == crew => "Driving to {street.label}"
    :driving(_, :street(_)) => "Driving to a junction"
    :driving(_, :tip) => "Driving to the tip"
    :driving(_, :depot) => "Driving to the depot"
    :driving(_, :leaving) => "Pulling out"
    :lifting(street, _, _) => "Lifting on {street.label}"
    :tipping => "At the tip"
    :waiting => "Waiting for a lane to clear"
    :parked => "At the depot"
    :broken_down => {
      until = world.conditions.repaired_at[Int(crew)]
      if until == events.out_for_the_day {
        "Out for the day"
      } else {
        "Stopped until {time_text(until)}"
      }
    }
  }
}

pub data Prospect { headline: Text, detail: Text, is_late: Bool = true }

// A crew's projected finish, against the tip's closing time.
pub fn prospect(projection: Projection, now: Int, closing: Int) -> Prospect {
  short = projection.streets_short
  cost = if short == 0 { "load not tipped" } else { streets_short(short) }
  match projection.finish {
    :nothing_to_tip => Prospect { headline: "Nothing to collect", detail: "", is_late: false }
    :at(time) if time <= closing => Prospect {
      headline: "{if time < now { "Finished" } else { "Finish" }} {time_text(time)}",
      detail: to_spare(time, closing),
      is_late: false,
    }
    _ if now > closing => Prospect { headline: "Didn't finish", detail: cost }
    :at(time) => Prospect {
      headline: "Finish {time_text(time % clock.minutes_a_day)}",
      detail: "{span_text(time - closing)} late, {cost}",
    }
    :not_today => Prospect { headline: "Won't finish", detail: cost }
  }
}

// The points of a line of load. x is the minute, and y is the percentage of the truck that's empty.
pub fn load_line(spans: [Span]) -> Text {
  first = spans.first() else return ""
  ends = spans.map(end_points)
  "{point(first.from, first.load_before)} {ends.join(" ")}"
}

// A load stays aboard until its ticket is printed, and then goes all at once.
fn end_points(span: Span) -> Text {
  end = point(span.until, span.load_after)
  if span.job == :tipping { "{point(span.until, span.load_before)} {end}" } else { end }
}

// Midnight is already off the strip, and stopping there spares the browser weeks of unseen dots.
fn point(minute: Int, load: Int) -> Text {
  "{min(minute, clock.midnight)},{100 - load * 100 / ledger.capacity_kg}"
}

pub type BandKind = trip | stop
pub data Band { kind: BandKind, from: Int, until: Int }

// The stretches spent on trips to unload, or standing idle.
pub fn bands(spans: [Span]) -> List<Band> {
  var found = List<Band>()
  for span in spans {
    kind: BandKind = match span.job {
      :driving(_, :tip) | :tipping => :trip
      :broken_down | :waiting => :stop
      else => continue
    }

    if found.last() is some(last) and last.kind == kind and last.until == span.from {
      found[found.size - 1].until = span.until
    } else {
      found.push(Band { kind, from: span.from, until: span.until })
    }
  }

  found
}

test "a finish on the stroke of closing is in time, and a minute after is late" {
  expect not prospect(
    Projection { finish: :at(870), spans: [], streets_short: 0 },
    600,
    870,
  ).is_late
  late = prospect(Projection { finish: :at(871), spans: [], streets_short: 1 }, 600, 870)
  expect late == Prospect { headline: "Finish 14:31", detail: "1 min late, 1 street short" }
}
