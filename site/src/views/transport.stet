// The clock, and the controls that move it.
import icons { Icon }
import ../desk { Speed }
import ../rules/clock { time_text }
import ./timeline { Timeline }

pub view Transport() {
  // Moving the clock never makes a call or loses one.
  claim never uses desk.hand_over
  claim never uses desk.make_calls
  claim never uses desk.set_calls
  claim never uses desk.undo

  minute = desk.current.minute

  <footer class="transport panel">
    <div class="buttons">
      <button
        class="icon ghost"
        aria-label="Back 15 minutes"
        data-tip="Back 15 minutes"
        on.click={desk.skip(-15)}
      >
        <Icon name={icons.chevrons_left}/>
      </button>
      <button
        class="icon ghost"
        aria-label="Back 1 minute"
        data-tip="Back 1 minute"
        on.click={desk.skip(-1)}
      >
        <Icon name={icons.chevron_left}/>
      </button>
      <button
        class="icon primary play"
        aria-label={if desk.is_playing { "Pause" } else { "Play" }}
        on.click={desk.play_or_pause()}
      >
        if desk.is_playing { <Icon name={icons.pause}/> } else { <Icon name={icons.play}/> }
      </button>
      <button
        class="icon ghost"
        aria-label="Forward 1 minute"
        data-tip="Forward 1 minute"
        on.click={desk.skip(1)}
      >
        <Icon name={icons.chevron_right}/>
      </button>
      <button
        class="icon ghost"
        aria-label="Forward 15 minutes"
        data-tip="Forward 15 minutes"
        on.click={desk.skip(15)}
      >
        <Icon name={icons.chevrons_right}/>
      </button>
    </div>
    <p class="clock">{time_text(minute)}</p>
    <Timeline/>
    <div class="segmented" role="group" aria-label="Speed">
      for speed in Speed.all {
        <button class="small" aria-pressed={speed == desk.speed} on.click={desk.set_speed(speed)}>
          {speed.label}
        </button>
      }
    </div>
  </footer>
}
