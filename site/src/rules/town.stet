// Wendlebury, the made-up town. The High Road runs from the depot in the west to the tip in the
// east, and the river crosses it, which leaves one quarter of the town to each crew.

pub table Crew | label: Str | district: Str {
  alder        | "Alder"    | "Castle Hill"
  birch        | "Birch"    | "Northfield"
  cedar        | "Cedar"    | "Old Town"
  damson       | "Damson"   | "The Wharves"
}

// Most junctions are named like squares on a chessboard. x and y are their places on the map.
pub table Junction | x: Int | y: Int {
  depot            | 50     | 340
  west_cross       | 180    | 340
  market           | 400    | 340
  east_cross       | 680    | 340
  gasworks         | 900    | 340
  tip              | 1030   | 340
  a2               | 70     | 160
  a3               | 70     | 270
  a4               | 70     | 410
  a5               | 70     | 520
  b1               | 180    | 50
  b2               | 180    | 160
  b3               | 180    | 270
  b4               | 180    | 410
  b5               | 180    | 520
  b6               | 180    | 630
  c1               | 290    | 50
  c2               | 290    | 160
  c3               | 290    | 270
  c4               | 290    | 410
  c5               | 290    | 520
  c6               | 290    | 630
  d1               | 400    | 50
  d2               | 400    | 160
  d3               | 400    | 270
  d4               | 400    | 410
  d5               | 400    | 520
  d6               | 400    | 630
  e1               | 510    | 50
  e2               | 510    | 160
  e4               | 570    | 410
  e5               | 570    | 520
  f1               | 680    | 50
  f2               | 680    | 160
  f3               | 680    | 270
  f4               | 680    | 410
  f5               | 680    | 520
  f6               | 680    | 630
  g1               | 790    | 50
  g2               | 790    | 160
  g3               | 790    | 270
  g4               | 790    | 410
  g5               | 790    | 520
  g6               | 790    | 630
  h1               | 900    | 50
  h2               | 900    | 160
  h3               | 900    | 270
  h4               | 900    | 410
  h5               | 900    | 520
  h6               | 900    | 630
  i2               | 1010   | 160
  i3               | 1010   | 270
  i5               | 1010   | 520
  i6               | 1010   | 630
}

// The streets that have bins, in the order in which their crews plan to work them.
pub table Street | label: Str      | crew: Crew | from: Junction | to: Junction | bins: Int {
  bailey_road    | "Bailey Road"   | :alder     | :b3            | :a3          | 71
  moat_lane      | "Moat Lane"     | :alder     | :a3            | :a2          | 75
  rampart_way    | "Rampart Way"   | :alder     | :a2            | :b1          | 99
  keep_street    | "Keep Street"   | :alder     | :b1            | :b2          | 81
  archer_row     | "Archer Row"    | :alder     | :b2            | :b3          | 86
  friars_walk    | "Friars Walk"   | :alder     | :b3            | :c3          | 65
  abbey_road     | "Abbey Road"    | :alder     | :c3            | :c2          | 61
  tower_hill     | "Tower Hill"    | :alder     | :c2            | :c1          | 60
  beacon_rise    | "Beacon Rise"   | :alder     | :c1            | :d1          | 57
  falcon_way     | "Falcon Way"    | :alder     | :d1            | :e1          | 81
  weir_lane      | "Weir Lane"     | :alder     | :e1            | :e2          | 91
  herons_reach   | "Herons Reach"  | :alder     | :e2            | :d3          | 105
  chapel_row     | "Chapel Row"    | :alder     | :d3            | :d2          | 59
  well_street    | "Well Street"   | :alder     | :d2            | :c2          | 70
  mill_lane      | "Mill Lane"     | :birch     | :f2            | :f3          | 89
  barley_way     | "Barley Way"    | :birch     | :f3            | :g3          | 90
  school_lane    | "School Lane"   | :birch     | :g3            | :g2          | 79
  clover_road    | "Clover Road"   | :birch     | :g2            | :f2          | 73
  osier_walk     | "Osier Walk"    | :birch     | :f2            | :f1          | 67
  lark_rise      | "Lark Rise"     | :birch     | :f1            | :g1          | 62
  elm_grove      | "Elm Grove"     | :birch     | :g1            | :g2          | 72
  park_road      | "Park Road"     | :birch     | :g2            | :h2          | 69
  hazel_drive    | "Hazel Drive"   | :birch     | :h2            | :h1          | 57
  orchard_way    | "Orchard Way"   | :birch     | :h1            | :i2          | 116
  fallow_end     | "Fallow End"    | :birch     | :i2            | :i3          | 72
  dairy_lane     | "Dairy Lane"    | :birch     | :i3            | :h3          | 73
  rye_close      | "Rye Close"     | :birch     | :h3            | :h2          | 68
  sheep_street   | "Sheep Street"  | :cedar     | :b4            | :a4          | 66
  west_gate      | "West Gate"     | :cedar     | :a4            | :a5          | 75
  pilgrims_way   | "Pilgrims Way"  | :cedar     | :a5            | :b6          | 105
  glebe_road     | "Glebe Road"    | :cedar     | :b6            | :c6          | 96
  bell_lane      | "Bell Lane"     | :cedar     | :c6            | :c5          | 79
  church_row     | "Church Row"    | :cedar     | :c5            | :b5          | 61
  pump_alley     | "Pump Alley"    | :cedar     | :b5            | :b4          | 94
  corn_street    | "Corn Street"   | :cedar     | :b4            | :c4          | 77
  cheapside      | "Cheapside"     | :cedar     | :c4            | :d4          | 80
  fish_street    | "Fish Street"   | :cedar     | :d4            | :d5          | 88
  dyers_lane     | "Dyers Lane"    | :cedar     | :d5            | :d6          | 71
  tanner_row     | "Tanner Row"    | :cedar     | :d6            | :c6          | 67
  silver_street  | "Silver Street" | :cedar     | :c5            | :d5          | 71
  quay_street    | "Quay Street"   | :damson    | :f4            | :e4          | 86
  ferry_lane     | "Ferry Lane"    | :damson    | :e4            | :e5          | 73
  bargemen_way   | "Bargemen Way"  | :damson    | :e5            | :f6          | 98
  rope_walk      | "Rope Walk"     | :damson    | :f6            | :f5          | 91
  chandler_road  | "Chandler Road" | :damson    | :f5            | :g4          | 105
  salt_lane      | "Salt Lane"     | :damson    | :g4            | :g5          | 56
  dock_road      | "Dock Road"     | :damson    | :g5            | :g6          | 74
  canal_side     | "Canal Side"    | :damson    | :g6            | :h6          | 92
  lock_view      | "Lock View"     | :damson    | :h6            | :i6          | 75
  kiln_lane      | "Kiln Lane"     | :damson    | :i6            | :i5          | 88
  forge_road     | "Forge Road"    | :damson    | :i5            | :h5          | 68
  coal_yard      | "Coal Yard"     | :damson    | :h5            | :h4          | 82
  gas_street     | "Gas Street"    | :damson    | :h4            | :g4          | 83
}

// The roads that have no bins, with the minutes that it takes to drive them.
pub table Link   | label: Str       | from: Junction | to: Junction | minutes: Int {
  depot_road     | "Depot Road"     | :depot         | :west_cross  | 3
  high_road_west | "High Road West" | :west_cross    | :market      | 4
  town_bridge    | "Town Bridge"    | :market        | :east_cross  | 5
  high_road_east | "High Road East" | :east_cross    | :gasworks    | 4
  tip_road       | "Tip Road"       | :gasworks      | :tip         | 7
  weir_bridge    | "Weir Bridge"    | :e1            | :f1          | 7
  iron_bridge    | "Iron Bridge"    | :d5            | :e5          | 7
}

pub const street_minutes = 3

// Short cuts with no name and no bins. They're never blocked.
const cuts: List<(Junction, Junction)> = [
  (:west_cross, :b3), (:west_cross, :b4), (:market, :d3), (:market, :d4),
  (:east_cross, :f3), (:east_cross, :f4), (:gasworks, :h3), (:gasworks, :h4),
  (:b1, :c1), (:c3, :d3), (:d2, :e2), (:g1, :h1), (:g3, :h3),
  (:a5, :b5), (:f4, :g4), (:f6, :g6), (:g5, :h5), (:h4, :i5),
]

// Something that can be blocked.
pub type Lane = street(Street) | link(Link)

pub fn Lane.label(self) -> Str {
  match self {
    :street(street) => street.label
    :link(link) => link.label
  }
}

pub fn Lane.road(self) -> Road {
  match self {
    :street(street) => Road {
      from: street.from,
      to: street.to,
      minutes: street_minutes,
      lane: self,
    }
    :link(link) => Road { from: link.from, to: link.to, minutes: link.minutes, lane: self }
  }
}

// Any street, link or cut. It can be driven both ways.
pub data Road { from: Junction, to: Junction, minutes: Int, lane: Lane? = none } where minutes > 0

pub const roads: List<Road> = Street.all.map(street => Lane.street(street).road())
  + Link.all.map(link => Lane.link(link).road())
  + cuts.map(((from, to)) => Road { from, to, minutes: street_minutes })

pub fn Road.reversed(self) -> Road { Road { ..self, from: @to, to: @from } }

pub fn Street.other_end(self, end: Junction) -> Junction {
  if end == @from { @to } else { @from }
}

pub fn names(streets: [Street]) -> Text { streets.map(street => street.label).join(", ") }
