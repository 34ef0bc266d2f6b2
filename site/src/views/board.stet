// One version of the day: its figures, its map and its trucks.
import ../rules/forecast { Status }
import ../rules/scene { Scene }
import ./town_map { TownMap }
import ./truck_strips { TruckStrips }

pub view Board(scene: Scene, title: Str, ...section) {
  <section class="board panel" aria-label={title} ...>
    <header>
      <h2>{title}</h2>
      <ul class="tally">
        <Count scene={scene} status={:collected} label="collected"/>
        <Count scene={scene} status={:on_course} label="on course"/>
        <Count scene={scene} status={:amber} label="amber"/>
        <Count scene={scene} status={:red} label="red"/>
      </ul>
      <Weights scene={scene}/>
    </header>
    <div class="body">
      <TownMap scene={scene} label="Map: {title}"/>
      <TruckStrips scene={scene}/>
    </div>
  </section>
}

view Count(scene: Scene, status: Status, label: Str) {
  count = scene.forecast.count(status)

  <li class="status-{status.name}" class.zero={count == 0}><b>"{count}"</b>" {label}"</li>
}

view Weights(scene: Scene) {
  totals = scene.world.ledger.totals()

  <p class="weights">
    <b>"{totals.collected.with_commas()} kg"</b>" collected = "
    <b>{totals.aboard.with_commas()}</b>" aboard + "
    <b>{totals.tipped.with_commas()}</b>" tipped"
  </p>
}
