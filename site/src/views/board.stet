// One version of the day: its figures, its map and its trucks.
import widgets/floating
import widgets/tooltips
import ../display/weights
import ../rules/forecast { Status }
import ../rules/scene { Scene }
import ./town_map { TownMap }
import ./truck_strips { TruckStrips }

pub view Board(scene: Scene, title: Str, ...section) {
  <section class="board panel" aria-label={title} ...>
    <header>
      <h2>{title}</h2>
      <ul class="tally">
        for status in Status.all { <Count scene={scene} status={status}/> }
      </ul>
      <Weights scene={scene}/>
    </header>
    <div class="body">
      <TownMap scene={scene} label="Map: {title}"/>
      <TruckStrips scene={scene}/>
    </div>
  </section>
}

view Count(scene: Scene, status: Status) {
  count = scene.forecast.count(status)

  <li class="status-{status.name}" class.zero={count == 0}><b>"{count}"</b>" {status.label}"</li>
}

// The kilograms are in a hover card, since a tooltip would keep its first figures as the day plays.
view Weights(scene: Scene) {
  kg = scene.world.ledger.totals()
  tonnes = weights.in_tonnes(kg)

  <div class="weights">
    <tooltips.HoverCard
      popup_label="In kilograms"
      popup_class="exact"
      placement={floating.Placement { align: :center }}
      delay={300ms}
    >
      view label() {
        <span class="rounded" tabindex="0">
          <Sum collected="{tonnes.collected} t" aboard="{tonnes.aboard}" tipped="{tonnes.tipped}"/>
        </span>
      }
      <Sum
        collected="{kg.collected.with_commas()} kg"
        aboard={kg.aboard.with_commas()}
        tipped={kg.tipped.with_commas()}
      />
    </tooltips.HoverCard>
  </div>
}

view Sum(collected: Str, aboard: Str, tipped: Str) {
  <b>{collected}</b>" collected = "<b>{aboard}</b>" aboard + "<b>{tipped}</b>" tipped"
}
