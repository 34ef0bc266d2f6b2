// The page's state. Each shift has its own session, so she can leave one and come back to it.
import ./rules/clock
import ./rules/events { Call }
import ./rules/session { Session }
import ./rules/shifts { Shift }
import ./rules/town { Crew, Street }

pub table Speed | label: Str | minutes_a_second: F64 {
  slow          | "Slow"     | 2.0
  normal        | "Normal"   | 8.0
  fast          | "Fast"     | 30.0
}

pub var shift = Shift.hose
var sessions: List<Session> = Shift.all.map(it => Session(it))

pub var is_playing = false
pub var speed = Speed.normal

// The part of the next minute that has played. It's 0 whenever the replay stands still, so that a
// minute looks the same however she came to it.
pub var glide = 0.0

pub var selected: Street? = none

pub live current = @sessions[Int(@shift)]
pub live recorded = @current.recorded()
pub live is_trying = not @current.calls.is_empty()

// The version that she's working on, which is the recorded one until she makes a call.
pub live working = if @is_trying { @current.tried() } else { @recorded }

pub fn open(next: Shift) {
  pause()
  @shift = next
  @selected = none
}

// Choosing a street pauses, so that the crews' answers hold still while she reads them.
pub fn select(street: Street) {
  pause()
  @selected = street
  Window.scroll_into_view("streets")
}

pub fn deselect() { @selected = none }

pub fn hand_over(street: Street, crew: Crew) {
  pause()
  @sessions[Int(@shift)].hand_over(street, crew)
}

pub fn set_calls(calls: [Call]) { @sessions[Int(@shift)].set_calls(calls) }

pub fn take_back(call: Call) { set_calls(@current.calls.filter(other => other != call)) }

pub fn go_to(minute: Int) {
  pause()
  @sessions[Int(@shift)].go_to(minute)
}

pub fn skip(minutes: Int) { go_to(@current.minute + minutes) }

pub fn play() {
  if @current.minute == clock.day_end { go_to(clock.day_start) }
  @is_playing = true
}

pub fn play_from(minute: Int) {
  go_to(minute)
  play()
}

pub fn pause() {
  @is_playing = false
  @glide = 0.0
}

pub fn play_or_pause() {
  if @is_playing { pause() } else { play() }
}

pub fn set_speed(next: Speed) { @speed = next }

task run_the_clock {
  run while @is_playing

  var last_frame = await Window.next_frame()
  loop {
    now = await Window.next_frame()

    // A hidden tab gets no frames, and shouldn't leap ahead when it's shown again.
    advance(min(now - last_frame, 250.0) / 1000.0 * @speed.minutes_a_second)
    last_frame = now
  }
}

fn advance(minutes: F64) {
  played = @glide + minutes
  whole = played.floor().to_int() else panic("a frame is short")
  @glide = played - played.floor()
  if whole == 0 { return }

  next = @current.minute + whole
  @sessions[Int(@shift)].go_to(next)
  if next >= clock.day_end { pause() }
}
