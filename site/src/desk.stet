// The page's state.
import storage
import ./rules/controls { Controls, Notebook }
import ./rules/events { Call }
import ./rules/shifts { Shift }
import ./rules/town { Crew, Street }

pub table Speed | label: Str | minutes_a_second: F64 {
  slow          | "Slow"     | 2.0
  normal        | "Normal"   | 8.0
  fast          | "Fast"     | 30.0
}

// Each tab has its own calls, so none can overwrite another's, and a new one opens on the record.
live saved = storage.slot("calls", Notebook {}, area: :tab)

var state = Controls(@saved.value)
pub var speed = Speed.normal
pub var selected: Street? = none

pub live shift = @state.shift
pub live is_playing = @state.is_playing
pub live glide = @state.glide
pub live current = @state.current()
pub live recorded = @current.recorded()
pub live is_trying = not @current.calls.is_empty()

// The version that she's working on, which is the recorded one until she makes a call.
pub live working = if @is_trying { @current.tried() } else { @recorded }

pub fn open(next: Shift) {
  @state.open(next)
  @selected = none
}

// Choosing a street pauses, so that the crews' answers hold still while she reads them.
pub fn select(street: Street) {
  pause()
  @selected = street
  Window.scroll_into_view("streets")
}

pub fn deselect() { @selected = none }

pub fn hand_over(street: Street, crew: Crew) { @state.hand_over(street, crew) }

pub fn make_calls(calls: [Call]) { @state.make_calls(calls) }

pub fn set_calls(calls: [Call]) { @state.set_calls(calls) }

pub fn take_back(call: Call) { set_calls(@current.calls.filter(other => other != call)) }

pub fn undo() { @state.undo() }

pub fn go_to(minute: Int) { @state.go_to(minute) }

pub fn skip(minutes: Int) { go_to(@current.minute + minutes) }

pub fn play() { @state.play() }

pub fn play_from(minute: Int) {
  go_to(minute)
  play()
}

pub fn pause() { @state.pause() }

pub fn play_or_pause() {
  if @is_playing { pause() } else { play() }
}

pub fn set_speed(next: Speed) { @speed = next }

live notebook = @state.notebook()

// This follows the calls themselves, so no handler has to remember to save them.
task save_the_calls {
  restart on @notebook

  if @notebook != @saved.value { @saved.set(@notebook) }
}

task run_the_clock {
  run while @is_playing

  var last_frame = await Window.next_frame()
  loop {
    now = await Window.next_frame()

    // A hidden tab gets no frames, and shouldn't leap ahead when it's shown again.
    @state.advance(min(now - last_frame, 250.0) / 1000.0 * @speed.minutes_a_second)
    last_frame = now
  }
}
