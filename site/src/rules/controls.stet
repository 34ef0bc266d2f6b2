// All that the page's controls can change about the boards. The page keeps one of these in a var,
// so its claims hold whatever a handler does, including one that's added later.
import json { Json }
import ./clock { day_end, day_start }
import ./events { Call }
import ./scene { Scene }
import ./session { Session }
import ./shifts { Shift }
import ./town { Crew, Street }

// `glide` is the part of the next minute that has played.
pub type Controls {
  pub readonly shift: Shift = :hose,
  pub readonly sessions: List<Session>,
  pub readonly is_playing: Bool = false,
  pub readonly glide: F64 = 0.0,
}
  // Each shift has its own session, so she can leave one and come back to it.
  claim @sessions.size == Shift.all.size
  claim every shift: Shift { @sessions[Int(shift)].shift == shift }
  claim every method {
    every shift: Shift {
      shift == old @shift or identical(@sessions[Int(shift)], (old @sessions)[Int(shift)])
    }
  }
  // A replay that stands still is exactly on its minute, however she came to it.
  claim @is_playing or identical(@glide, 0.0)
  // Playing, skipping, rewinding and changing shift never alter her calls, or what Undo would do.
  claim every method except [hand_over, make_calls, set_calls, undo] {
    every shift: Shift {
      @sessions[Int(shift)].calls == (old @sessions)[Int(shift)].calls
        and @sessions[Int(shift)].calls_before == (old @sessions)[Int(shift)].calls_before
    }
  }

// Her calls in each shift that has any. They're all that outlasts a reload.
pub data Notebook { calls: Map<Shift, List<Call>> = Map() }
Notebook is Json

pub fn Controls.new(notebook: Notebook) -> Controls {
  Controls { sessions: Shift.all.map(shift => Session(shift, notebook.calls.get(shift) else [])) }
}

pub fn Controls.notebook(self) -> Notebook {
  tried = @sessions.filter(session => not session.calls.is_empty())
  Notebook { calls: Map.of(tried, session => (session.shift, session.calls)) }
}

pub fn Controls.current(self) -> read Session { @sessions[Int(@shift)] }

pub fn Controls.open(edit self, shift: Shift) {
  claim @shift == shift and identical(@sessions, old @sessions)

  @pause()
  @shift = shift
}

pub fn Controls.hand_over(edit self, street: Street, crew: Crew) {
  claim identical(@current().recorded(), old @current().recorded())
  claim @current().can_go_back_to(old @current())
  claim @current().calls.has(Call { at: old @current().minute, street, crew })
  claim every call in old @current().calls {
    @current().calls.has(call) or (call.street == street and call.at >= @current().minute)
  }

  @pause()
  @sessions[Int(@shift)].hand_over(street, crew)
}

pub fn Controls.make_calls(edit self, made: [Call]) {
  claim identical(@current().recorded(), old @current().recorded())
  claim @current().can_go_back_to(old @current())
  claim every call in @current().calls { (old @current().calls).has(call) or made.has(call) }
  claim every call in old @current().calls {
    @current().calls.has(call)
      or (call.at >= @current().minute and any other in made { other.street == call.street })
  }

  @pause()
  @sessions[Int(@shift)].make_calls(made)
}

pub fn Controls.set_calls(edit self, calls: [Call]) {
  claim identical(@current().recorded(), old @current().recorded())
  claim @current().calls == calls and @current().can_go_back_to(old @current())

  @sessions[Int(@shift)].set_calls(calls)
}

pub fn Controls.undo(edit self) {
  claim identical(@current().recorded(), old @current().recorded())
  claim @current().calls == (old @current().calls_before else old @current().calls)
  claim @shift == old @shift and @is_playing == old @is_playing
  claim @current().minute == old @current().minute

  @sessions[Int(@shift)].undo()
}

pub fn Controls.go_to(edit self, minute: Int) {
  claim @shift == old @shift and not @is_playing
  claim @current().minute == minute.clamp(day_start, day_end)

  @pause()
  @sessions[Int(@shift)].go_to(minute)
}

pub fn Controls.play(edit self) {
  if @current().minute == day_end { @go_to(day_start) }
  @is_playing = true
}

pub fn Controls.pause(edit self) {
  @is_playing = false
  @glide = 0.0
}

pub fn Controls.advance(edit self, minutes: F64) {
  if not @is_playing { return }
  played = @glide + minutes
  whole = played.floor().to_int() else panic("a frame is short")
  @glide = played - played.floor()
  if whole == 0 { return }

  next = @current().minute + whole
  @sessions[Int(@shift)].go_to(next)
  if next >= day_end { @pause() }
}

// Whatever she did on the way, the recorded board shows the open shift's record at the clock's
// minute, and her version depends on only that and her calls.
pub proof fn the_boards_show_only_where_she_is(one: Controls, other: Controls) {
  spec here = one.current()
  spec there = other.current()

  require one.shift == other.shift and here.minute == there.minute

  claim if here.recorded() returns shown
      and Scene(shifts.record(one.shift), here.minute) returns record {
    identical(shown, record)
  }

  claim if here.calls == there.calls { identical(here.tried(), there.tried()) }
}
