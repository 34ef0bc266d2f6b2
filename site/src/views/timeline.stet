// The scrubber. It's a plain slider, laid unseen over a drawing of the day.
import ../desk
import ../display/scale { whole_day }
import ../rules/clock { day_end, day_start, time_text }

pub view Timeline() {
  minute = desk.current.minute

  <div class="timeline">
    <div class="track" aria-hidden="true">
      <Hours/>
      <div class="to-come" style.left="{whole_day.percent(minute)}%"></div>
    </div>
    <input
      type="range"
      aria-label="Time of day"
      aria-valuetext={time_text(minute)}
      min={day_start}
      max={day_end}
      value={minute}
      on.pointerdown={desk.pause()}
      on.input={desk.go_to(value)}
    />
  </div>
}

view Hours() {
  for hour in day_start.ceil_div(60)..=day_end / 60 {
    <span class="hour" style.left="{whole_day.percent(hour * 60)}%">{time_text(hour * 60)}</span>
  }
}
