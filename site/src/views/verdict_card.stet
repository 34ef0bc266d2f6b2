// The answer to the supervisor's question: when was the day lost?
import ../desk
import ../display/verdict
import ../hindsight
import ../rules/clock { time_text }
import ../rules/review { Rescue, Review }

pub view VerdictCard() {
  <section class="verdict summary panel" aria-label="In hindsight">
    if hindsight.found is some(review) {
      <Findings review={review}/>
    } else {
      <h2 class="eyebrow">"In hindsight"</h2>
      <p class="headline">"When was the day lost?"</p>
      <p>"{desk.shift.story} Trying the handovers, minute by minute…"</p>
    }
    <div class="choices">
      <button class="small primary" on.click={desk.play_from(clock.day_start)}>
        "Replay the day"
      </button>
      if hindsight.found?.rescue is some(rescue) {
        <button class="small" on.click={desk.go_to(rescue.at)}>
          "Go to {time_text(rescue.at)}"
        </button>
        <button class="small" on.click={try_rescue(rescue)}>"Try the rescue"</button>
      }
    </div>
  </section>
}

view Findings(review: Review) {
  <h2 class="eyebrow">
    "In hindsight: {review.misses.size.with_noun("street", "streets")} missed"
  </h2>
  if review.rescue is some(rescue) {
    <p class="headline">"The day was lost at "<em>{time_text(rescue.at)}</em></p>
    <p>{verdict.last_chance(rescue)}</p>
    <p class="story">"{desk.shift.story} {verdict.lesson(review, rescue)}"</p>
  } else {
    <p class="headline">"No rescue was found"</p>
    <p class="story">{desk.shift.story}</p>
  }
}

fn try_rescue(rescue: Rescue) {
  desk.go_to(rescue.at)
  desk.set_calls(rescue.calls)
}
