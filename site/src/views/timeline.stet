// The scrubber. It's a plain slider, laid unseen over a drawing of the day.
import ../desk
import ../display/scale { whole_day }
import ../hindsight
import ../rules/clock { day_end, day_start, time_text }
import ../rules/forecast { Status }
import ../rules/review { Review }

pub view Timeline() {
  minute = desk.current.minute

  <div class="timeline">
    <div class="track" aria-hidden="true">
      <Hours/>
      if hindsight.found is some(review) { <Warnings review={review}/> }
      <div class="to-come" style.left="{whole_day.percent(minute)}%"></div>
      if hindsight.found?.rescue is some(rescue) {
        <span class="lost" style.left="{whole_day.percent(rescue.at)}%">
          <b>"Day lost {time_text(rescue.at)}"</b>
        </span>
      }
      for i, call in desk.current.calls key i {
        <span
          class="call-mark crew-{call.crew.name}"
          style.left="{whole_day.percent(call.at)}%"
        ></span>
      }
    </div>
    <input
      type="range"
      aria-label="Time of day"
      aria-valuetext={time_text(minute)}
      min={day_start}
      max={day_end}
      value={minute}
      on.pointerdown={desk.pause()}
      on.input={desk.go_to(value)}
    />
  </div>
}

view Hours() {
  for hour in day_start.ceil_div(60)..=day_end / 60 {
    <span class="hour" style.left="{whole_day.percent(hour * 60)}%">{time_text(hour * 60)}</span>
  }
}

// How many streets were amber and red at each minute of the recorded day.
view Warnings(review: Review) {
  <span class="caption">"Streets at risk, as recorded"</span>
  <svg
    viewBox="{day_start} 0 {day_end - day_start} {review.misses.size + 1}"
    preserveAspectRatio="none"
  >
    <polygon class="status-amber" points={outline(review, [:amber, :red])}/>
    <polygon class="status-red" points={outline(review, [:red])}/>
  </svg>
}

fn outline(review: Review, statuses: [Status]) -> Text {
  var points = "", height = 0
  for minute in day_start..=day_end {
    count = statuses.sum(status => review.count_at(minute, status))
    if count != height { points.add("{minute},{height} {minute},{count} ") }
    height = count
  }

  "{points}{day_end},{height} {day_end},0"
}
