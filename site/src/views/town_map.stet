import extra/zoomable { Zoomable }
import ../desk
import ../display/places
import ../display/streets
import ../rules/events { Blockage }
import ../rules/scene { Scene }
import ../rules/town { Crew, Junction, Street }
import ./scenery { Scenery }

// The two versions pan and zoom together, so that they always show the same streets.
var zoom = zoomable.Zoom.new()

pub view TownMap(scene: Scene, label: Str) {
  live moves = places.moves(scene.world)

  <div class="map">
    <Zoomable label={label} zoom={edit @zoom} most={4.0} fills={true}>
      <svg viewBox="0 0 1080 680" role="group" aria-label="Streets and trucks">
        <Scenery/>
        for street in Street.all { <StreetLine scene={scene} street={street}/> }
        for junction in Junction.all {
          if junction is not :depot | :tip {
            <circle class="junction" cx={junction.x} cy={junction.y} r="5"/>
          }
        }
        for blockage in scene.world.conditions.blockages key blockage.lane.label() {
          if blockage.until > scene.world.now { <Barrier blockage={blockage}/> }
        }
        for crew in Crew.all {
          <TruckMarker
            crew={crew}
            move={@moves[Int(crew)]}
            is_broken={scene.world.job(crew) == :broken_down}
          />
        }
      </svg>
    </Zoomable>
  </div>
}

// A keyboard reaches the streets through "Find a street", which saves it a tab stop for each.
view StreetLine(scene: Scene, street: Street) {
  live status = scene.forecast.status(street)
  live crew = scene.world.holder(street) else street.crew
  live stretch = places.stretch_left(scene.spans, street)

  (from, to) = (street.from, street.to)
  middle = places.along(from, to, 0.5)
  angle = places.label_angle(from, to)
  side = if places.named_below.has(street) { 1 } else { -1 }

  <g
    class="street status-{@status.name} crew-{@crew.name}"
    class.selected={desk.selected == street}
    role="presentation"
    data-street={street.name}
    on.click={desk.select(street)}
  >
    <line class="target" x1={from.x} y1={from.y} x2={to.x} y2={to.y}/>
    <line class="emptied" x1={from.x} y1={from.y} x2={to.x} y2={to.y}/>
    if @status != :collected {
      (start, end) = @stretch
      <line class="glow" x1={start.x} y1={start.y} x2={end.x} y2={end.y}/>
      <line class="full" x1={start.x} y1={start.y} x2={end.x} y2={end.y}/>
    }
    <g transform="translate({middle.x} {middle.y}) rotate({angle})">
      <line class="houses" x1="-33" y1={side * -13} x2="33" y2={side * -13}/>
      <text y={side * 17 + 5}>{streets.short_name(street)}</text>
    </g>
  </g>
}

view Barrier(blockage: Blockage) {
  road = blockage.lane.road()
  middle = places.along(road.from, road.to, 0.5)

  <g
    class="barrier"
    role="img"
    aria-label="{blockage.lane.label()} is blocked"
    transform="translate({middle.x} {middle.y})"
  >
    <circle r="11"/>
    <path d="M-6 0 H6"/>
  </g>
}

view TruckMarker(crew: Crew, move: places.Move, is_broken: Bool) {
  pose = move.pose_at(desk.glide)

  <g
    class="truck crew-{crew.name}"
    transform="translate({pose.point.x.to_fixed(1)} {pose.point.y.to_fixed(1)})"
  >
    if is_broken { <circle class="broken" r="26"/> }
    <g transform="rotate({pose.angle})">
      <rect x="-16" y="-10" width="26" height="20" rx="4"/>
      <rect x="10" y="-8" width="9" height="16" rx="4"/>
    </g>
    <text y="5">{crew.label.first_bytes(1)}</text>
  </g>
}
