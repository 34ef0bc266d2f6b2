import widgets/shortcuts { Command }
import ./adviser
import ./desk
import ./rules/clock

pub type Action = play_or_pause | skip(Int) | go_to(Int) | best_calls | close_street

// Space is left to whichever button has the focus.
pub live commands: List<Command<Action>> = [
  Command { id: Action.play_or_pause, label: "Play or pause", keys: "p" },
  Command { id: Action.skip(-1), label: "Back 1 minute", keys: "left" },
  Command { id: Action.skip(1), label: "Forward 1 minute", keys: "right" },
  Command { id: Action.skip(-15), label: "Back 15 minutes", keys: "shift+left" },
  Command { id: Action.skip(15), label: "Forward 15 minutes", keys: "shift+right" },
  Command { id: Action.go_to(clock.day_start), label: "Start of the day", keys: "home" },
  Command { id: Action.go_to(clock.day_end), label: "End of the day", keys: "end" },
  Command { id: Action.best_calls, label: "Best calls", keys: "b" },
  Command { id: Action.close_street, label: "Close the street", keys: "escape" },
]

pub fn perform(chosen: Action) {
  // No key makes a call or loses one.
  claim never uses desk.hand_over
  claim never uses desk.make_calls
  claim never uses desk.set_calls
  claim never uses desk.undo

  match chosen {
    :play_or_pause => desk.play_or_pause()
    :skip(minutes) => desk.skip(minutes)
    :go_to(minute) => desk.go_to(minute)
    :best_calls => adviser.open()
    :close_street => desk.deselect()
  }
}
