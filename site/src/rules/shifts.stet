// The recorded days. They're constants, so nothing that the page does can alter one.
import ./clock { Minute, at }
import ./events { Event, News }

pub table Shift | weekday: Str | title: Str          | story: Str {
  hose          | "Monday"     | "Burst hose"        | "Alder's packer burst a hose, and the fitter kept promising that it was nearly done."
  bridge        | "Tuesday"    | "Bridge strike"     | "A crane hit Town Bridge, and Cedar cut a tire on the long way round to the tip."
  holiday       | "Wednesday"  | "After the holiday" | "The bins were heavy, the trucks filled early, and a queue grew at the weighbridge."
  gale          | "Thursday"   | "Gale warning"      | "Small delays used up the slack, and then the wind closed the tip early."
}

pub table record(shift: Shift) -> [Event] {
  :hose    => burst_hose
  :bridge  => bridge_strike
  :holiday => after_the_holiday
  :gale    => gale_warning
}

fn heard(minute: Minute, news: News, note: Str) -> Event { Event { at: minute, news, note } }

const burst_hose: List<Event> = [
  heard(
    at(7, 12),
    :blockage(:street(:clover_road), at(8, 20)),
    "A removal van is across the lane.",
  ),
  heard(at(7, 41), :breakdown(:alder, at(8, 30)), "A hydraulic hose has burst."),
  heard(at(8, 26), :breakdown(:alder, at(9, 50)), "The fitter brought the wrong hose."),
  heard(at(9, 44), :breakdown(:alder, at(11, 0)), "The new hose is on, but there's no pressure."),
  heard(at(9, 48), :tip_queue(8), "One weighbridge is shut for cleaning."),
  heard(at(10, 30), :tip_queue(0), "Both weighbridges are open."),
  heard(at(10, 52), :breakdown(:alder, at(12, 15)), "It's the pump. One is on its way."),
  heard(at(12, 10), :breakdown(:alder, events.out_for_the_day), "The pump doesn't fit."),
]

const bridge_strike: List<Event> = [
  heard(at(7, 35), :blockage(:street(:bell_lane), at(9, 0)), "Scaffolders are unloading."),
  heard(at(8, 48), :blockage(:link(:town_bridge), at(10, 30)), "A crane has hit the parapet."),
  heard(
    at(9, 5),
    :blockage(:link(:iron_bridge), at(11, 0)),
    "Police are turning heavy vehicles back.",
  ),
  heard(
    at(10, 24),
    :blockage(:link(:town_bridge), events.out_for_the_day),
    "The engineer has found a crack.",
  ),
  heard(
    at(10, 55),
    :blockage(:link(:iron_bridge), events.out_for_the_day),
    "It's cars only until further notice.",
  ),
  heard(at(11, 20), :breakdown(:cedar, at(12, 15)), "A tire was cut on the diversion."),
  heard(at(12, 8), :breakdown(:cedar, at(13, 45)), "The tire van is stuck across the river."),
]

const after_the_holiday: List<Event> = [
  heard(at(6, 55), :heavy_bins(:cedar, 28), "There are bags beside every bin."),
  heard(at(7, 40), :heavy_bins(:alder, 20), "Lids won't shut on the hill either."),
  heard(at(8, 35), :tip_queue(35), "Every district's trucks are in early."),
  heard(at(9, 50), :blockage(:street(:cheapside), at(11, 0)), "The fair is still packing up."),
  heard(at(10, 10), :breakdown(:cedar, at(11, 0)), "The lifter has jammed under the weight."),
  heard(at(10, 20), :heavy_bins(:cedar, 30), "The pubs have put out a week of bottles."),
  heard(at(10, 45), :tip_queue(45), "The line is out to the road."),
]

const gale_warning: List<Event> = [
  heard(at(6, 30), :breakdown(:damson, at(8, 5)), "The battery is flat."),
  heard(at(8, 15), :blockage(:street(:abbey_road), at(10, 0)), "A branch is down."),
  heard(at(9, 10), :breakdown(:cedar, at(9, 25)), "A bin has blown into the hopper."),
  heard(at(12, 15), :tip_closing(at(13, 0)), "Gusts are over the site's limit."),
]
