// The parts of the map that never change.
import ../display/places
import ../rules/town { Crew, Junction, Link }

pub view Scenery() {
  <g aria-hidden="true">
    <path class="river" d="M595 -600 V235 Q595 270 570 300 L510 380 Q485 410 485 450 V1300"/>
    <text class="water" transform="translate(600 165) rotate(-90)">"River Wendle"</text>
    <rect class="green" x="204" y="74" width="58" height="160" rx="14"/>
    <rect class="green" x="812" y="186" width="60" height="62" rx="14"/>
    <rect class="green" x="812" y="432" width="60" height="66" rx="14"/>
    for i, road in town.roads key i {
      <line
        class="road"
        class.main={road.lane is some(:link(_))}
        x1={road.from.x}
        y1={road.from.y}
        x2={road.to.x}
        y2={road.to.y}
      />
    }
    for link in [
      Link.town_bridge,
      Link.weir_bridge,
      Link.iron_bridge,
      Link.high_road_west,
      Link.high_road_east,
    ] {
      middle = places.along(link.from, link.to, 0.5)
      <text class="link" x={middle.x} y={middle.y - 15.0}>{link.label}</text>
    }
    <Yard junction={:depot} label="Depot"/>
    <Yard junction={:tip} label="Tip"/>
    <District crew={:alder} x={84} y={28}/>
    <District crew={:birch} x={996} y={28}/>
    <District crew={:cedar} x={74} y={662}/>
    <District crew={:damson} x={986} y={662}/>
  </g>
}

view Yard(junction: Junction, label: Str) {
  <rect class="yard" x={junction.x - 44} y={junction.y - 42} width="88" height="76" rx="8"/>
  <text class="place" x={junction.x} y={junction.y - 23}>{label}</text>
}

view District(crew: Crew, x: Int, y: Int) {
  <text class="place district crew-{crew.name}" x={x} y={y}>{crew.district}</text>
}
