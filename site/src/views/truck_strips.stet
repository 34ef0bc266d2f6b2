import ../display/strips { strip_scale }
import ../rules/clock { time_text }
import ../rules/ledger
import ../rules/scene { Scene }
import ../rules/town { Crew }

pub view TruckStrips(scene: Scene) {
  closing = scene.world.conditions.closing

  <div class="strips">
    <div class="axis">
      for hour in [8, 10, 12] {
        <span style.left="{strip_scale.percent(hour * 60)}%">{time_text(hour * 60)}</span>
      }
      <strong
        class.early={closing < clock.usual_closing}
        style.left="{strip_scale.percent(closing)}%"
      >
        "Tip closes {time_text(closing)}"
      </strong>
    </div>
    for crew in Crew.all { <Strip scene={scene} crew={crew}/> }
  </div>
}

view Strip(scene: Scene, crew: Crew) {
  world = scene.world
  prospect = strips.prospect(scene.projections[Int(crew)], world.now, world.conditions.closing)

  <section
    class="strip crew-{crew.name}"
    class.late={prospect.is_late}
    aria-label="{crew.label}'s truck"
  >
    <h3>{crew.label}</h3>
    <p class="doing">{strips.doing(world, crew)}</p>
    <p class="load" data-tip="Aboard now, of {ledger.capacity_kg.with_commas()} kg">
      "{world.ledger.load(crew).with_commas()} kg"
    </p>
    <Chart scene={scene} crew={crew}/>
    <p class="prospect"><b>{prospect.headline}</b>" "<span>{prospect.detail}</span></p>
  </section>
}

view Chart(scene: Scene, crew: Crew) {
  live past = scene.spans.filter(span => span.crew == crew)

  projection = scene.projections[Int(crew)]
  (now, closing) = (scene.world.now, scene.world.conditions.closing)

  <div class="chart" aria-hidden="true">
    for i, band in strips.bands(@past + copy projection.spans) key i {
      <span
        class="band band-{band.kind.name}"
        style.left="{strip_scale.percent(band.from)}%"
        style.width="{strip_scale.width(band.from, band.until)}%"
      ></span>
    }
    <svg
      viewBox="{strip_scale.from} 0 {strip_scale.until - strip_scale.from} 100"
      preserveAspectRatio="none"
    >
      <rect class="shut" x={closing} width={strip_scale.until - closing} height="100"/>
      <polygon class="filled" points="{strips.load_line(@past)} {now},100"/>
      <polyline class="so-far" points={strips.load_line(@past)}/>
      <polyline class="projected" points={strips.load_line(projection.spans)}/>
      <line class="closing" x1={closing} x2={closing} y2="100"/>
      <line class="now" x1={now} x2={now} y2="100"/>
    </svg>
    if projection.finish is :at(time) {
      <span class="finish" style.left="{strip_scale.percent(time)}%"></span>
    }
  </div>
}
