// Her calls so far, and what comes of them.
import icons { Icon }
import ../desk
import ../display/trial
import ../rules/clock { time_text }
import ../rules/events { Call }
import ../rules/outcome { Outcome }
import ../rules/town { names }

// Playing starts a little before the first call, so that she can see the two versions part.
const run_up_minutes = 10

pub view TrialCard() {
  live outcome = Outcome(desk.current)

  start = (desk.current.calls.map(call => Int(call.at)).min() else return) - run_up_minutes

  <section class="trial summary panel" aria-label="Your calls">
    <h2 class="eyebrow">"How your version ends"</h2>
    <p class="headline" class.clean={@outcome.missed_now == 0} role="status">
      {trial.headline(@outcome)}
    </p>
    if not @outcome.saved.is_empty() and @outcome.missed_now > 0 {
      <p class="saved">"Saves {names(@outcome.saved)}."</p>
    }
    if not @outcome.lost.is_empty() { <p class="cost">"Costs {names(@outcome.lost)}."</p> }
    if @outcome.extra_untipped_kg > 0 {
      <p class="cost">
        "Leaves {@outcome.extra_untipped_kg.with_commas()} kg more aboard overnight."
      </p>
    }
    <h3 class="call-count">{desk.current.calls.size.with_noun("call")}</h3>
    <ul class="calls" tabindex="-1">
      for call in desk.current.calls key "{call.at} {call.street.name}" {
        <CallRow call={call} is_idle={@outcome.idle_calls.has(call)}/>
      }
    </ul>
    <div class="choices">
      <button class="small primary" on.click={desk.play_from(start)}>"Play both"</button>
      <button class="small" on.click={desk.set_calls([])}>"Clear my calls"</button>
    </div>
  </section>
}

view CallRow(call: Call, is_idle: Bool) {
  <li class="crew-{call.crew.name}">
    <button class="plain call" on.click={desk.go_to(call.at)}>
      <time>{time_text(call.at)}</time>" {call.street.label} → "<b>{call.crew.label}</b>
      if is_idle { <small>" (no effect)"</small> }
    </button>
    <button
      class="plain remove"
      aria-label="Take back {call.street.label} at {time_text(call.at)}"
      on.click={desk.take_back(call)}
    >
      <Icon name={icons.x}/>
    </button>
  </li>
}
