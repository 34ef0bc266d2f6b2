// Where she picks a street, hears what each crew could do, and makes the call.
import icons { Icon }
import widgets/combobox
import ../desk
import ../display/streets
import ../hindsight
import ../rules/answers
import ../rules/clock { time_text }
import ../rules/town { Crew, Street }

pub view StreetPanel() {
  <section id="streets" class="streets panel" aria-label="Streets" tabindex="-1">
    if desk.is_trying { <h2 class="eyebrow version">"Your version"</h2> }
    if desk.selected is some(street) { <StreetCard street={street}/> } else { <AtRisk/> }
  </section>
}

view AtRisk() {
  live at_risk = Street.all.filter(street => desk.working.forecast.status(street) is :amber | :red)

  world = desk.working.world

  <header>
    <h2 class="eyebrow">
      if world.now > world.conditions.closing {
        "Missed"
      } else {
        "At risk at {time_text(world.now)}"
      }
    </h2>
    <Finder/>
  </header>
  if @at_risk.is_empty() {
    <p class="hint">
      "None, on what's known so far. You can still pick any street on the map, and hand it over."
    </p>
  } else {
    <div class="chips">
      for street in @at_risk {
        <button
          class="plain status-{desk.working.forecast.status(street).name}"
          on.click={desk.select(street)}
        >
          {street.label}
        </button>
      }
    </div>
    <p class="hint">"Pick a street to see who could take it."</p>
  }
}

view Finder() {
  var query = ""
  live matches =
    Street.all.filter(street => streets.is_named(street, @query)).sorted_by(street => street.label)

  <combobox.Combobox
    class="finder"
    aria-label="Find a street"
    placeholder="Find a street"
    mode={:auto_highlight}
    no_options="No street has that name."
    text={@query}
    options={@matches}
    on.input={@query = value}
    on.pick={desk.select(value)}
  >
    view row(street) { {street.label} }
  </combobox.Combobox>
}

view StreetCard(street: Street) {
  world = desk.working.world
  status = desk.working.forecast.status(street)
  recorded = desk.recorded.forecast.status(street)

  <header>
    <h2 class="name">{street.label}<small>" at {time_text(world.now)}"</small></h2>
    <button class="icon ghost small" aria-label="Close {street.label}" on.click={desk.deselect()}>
      <Icon name={icons.x}/>
    </button>
  </header>
  <p class="situation status-{status.name}">{streets.situation(world, street, status)}</p>
  if recorded != status {
    <p class="as-recorded status-{recorded.name}">"As recorded: {recorded.label}"</p>
  }

  holder = world.holder(street) else return

  if desk.working.heard.any(
    event => event.at == world.now and event.news == :handover(street, holder)
  ) {
    <p role="status">"Handed to {holder.label}."</p>
    <button class="small" on.click={desk.deselect()}>"Pick another street"</button>
  } else {
    <ul class="answers">
      for crew in Crew.all {
        if crew != holder { <CrewAnswer street={street} crew={crew}/> }
      }
    </ul>
    <LastCall street={street}/>
  }
}

view LastCall(street: Street) {
  call = hindsight.found?.misses.first_where(miss => miss.street == street)?.last_call else return

  <p class="hint">
    "In hindsight, its last call on the day was "
    <button class="link" on.click={desk.go_to(call.at)}>{time_text(call.at)}</button>"."
  </p>
}

// She may overrule a crew that has no room or time, to see what that would have cost.
view CrewAnswer(street: Street, crew: Crew) {
  live answer = answers.answer(desk.working.world, street, crew)

  <li class="crew-{crew.name}">
    <p><b>{crew.label}</b>" {streets.reply(@answer, desk.working.world.conditions.closing)}"</p>
    <button
      class="small"
      class.primary={@answer.is_yes()}
      aria-label="Hand over to {crew.label}"
      disabled={@answer == :too_far}
      on.click={desk.hand_over(street, crew)}
    >
      "Hand over"
    </button>
  </li>
}
