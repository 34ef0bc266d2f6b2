// What to call at this minute, and how long she has.
import icons { Icon }
import ../adviser
import ../desk
import ../display/plans
import ../rules/best_calls { is_certain, most_for_certain }
import ../rules/clock { time_text }
import ../rules/plan { Plan }
import ../rules/town { names }
import ../rules/waiting { Waiting }

pub view BestCallsCard() {
  // Looking at advice changes no call.
  claim never uses desk.hand_over
  claim never uses desk.make_calls except [adviser.make_the_calls]
  claim never uses desk.set_calls
  claim never uses desk.undo

  <section id="best-calls" class="best summary panel" aria-label="Advice" tabindex="-1">
    <header>
      <h2 class="eyebrow">"Best calls at {time_text(desk.current.minute)}"</h2>
      <button class="icon ghost small" aria-label="Close best calls" on.click={adviser.close()}>
        <Icon name={icons.x}/>
      </button>
    </header>
    <p class="headline" role="status">
      if desk.is_playing {
        "Pause for advice"
      } else if adviser.best is some(best) {
        {plans.headline(best)}
      } else {
        "Trying the plans…"
      }
    </p>
    if not desk.is_playing and adviser.best is some(best) { <Details best={best}/> }
  </section>
}

view Details(best: Plan) {
  without_a_call = best.saved.filter(street => best.calls.all(call => call.street != street))

  if not is_certain(best) {
    <p class="caveat">
      "This is the best found. With over {most_for_certain} amber streets, another may do better."
    </p>
  }
  if best.calls.is_empty() { <p class="reason">{plans.why_no_calls(best)}</p> }
  for share in best.shares key share.crew {
    <div class="share crew-{share.crew.name}">
      <h3>{share.crew.label}</h3>
      <p class="prospect">{plans.prospect(share, best.closing)}</p>
      <p class="taken">{names(share.streets)}</p>
    </div>
  }
  if not without_a_call.is_empty() {
    <p class="also">"Also saved, with no call: {names(without_a_call)}."</p>
  }
  if not best.left_over.is_empty() {
    <p class="left-over">"Left over: {names(best.left_over)}."</p>
  }
  if not best.calls.is_empty() {
    <button class="small primary" on.click={adviser.make_the_calls()}>"Make these calls"</button>
    <CostOfWaiting/>
  }
}

view CostOfWaiting() {
  <h3 class="eyebrow">"If you wait, you can save"</h3>
  if adviser.cost is some(cost) {
    <Steps cost={cost}/>
  } else {
    <p class="hint">"Trying the later minutes…"</p>
  }
}

view Steps(cost: Waiting) {
  <ol class="steps" aria-label="The cost of waiting">
    for step in cost.steps key step.saved {
      <li>
        <button class="plain" on.click={desk.go_to(step.until)}>
          <b>"{step.saved}"</b>" until {time_text(step.until)}"
        </button>
      </li>
    }
    <li>"then none"</li>
  </ol>
  if not cost.is_certain { <p class="caveat">"These steps are the best found."</p> }
  <p class="hint">"All of this supposes no more news or calls."</p>
}
