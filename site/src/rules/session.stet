// Where the supervisor is in a replay, and the calls that she's trying. The calls are kept beside
// the recorded day, and never in it.
import ./briefing { Briefing }
import ./clock { Minute, day_end, day_start }
import ./events { Call, Event }
import ./scene { Scene }
import ./shifts { Shift }
import ./town { Crew, Street }

// `calls_before` is what Undo would bring back.
pub type Session {
  pub readonly shift: Shift,
  pub readonly minute: Minute = day_end,
  pub readonly calls: List<Call> = [],
  pub readonly calls_before: List<Call>? = none,
}

// A session opens on how the day ended, which is all that she knows at first.
pub fn Session.new(shift: Shift, calls: [Call] = []) -> Session { Session { shift, calls } }

pub fn Session.recorded(self) -> Scene { Scene(shifts.record(@shift), @minute) }

pub fn Session.tried(self) -> Scene { Scene(@tried_day(), @minute) }

pub fn Session.tried_day(self) -> List<Event> {
  shifts.record(@shift) + @calls.map(call => call.event())
}

pub fn Session.briefing(self) -> Briefing { Briefing(shifts.record(@shift), @calls, @minute) }

// Playing, skipping and rewinding all come through here.
pub fn Session.go_to(edit self, minute: Int) {
  claim identical(self, Session { ..old self, minute: @minute })
  claim if day_start <= minute <= day_end { @minute == minute }

  @minute = minute.clamp(day_start, day_end)
}

// This replaces any call about the same street from this minute on.
pub fn Session.hand_over(edit self, street: Street, crew: Crew) {
  claim @shift == old @shift and identical(@recorded(), old @recorded())
  claim @calls.has(Call { at: @minute, street, crew })
  claim @minute == old @minute and @can_go_back_to(old self)

  // No other call is lost, and none is made up.
  claim every call: Call {
    @calls.has(call)
      == if call.street == street and call.at >= @minute {
        call == Call { at: @minute, street, crew }
      } else {
        (old @calls).has(call)
      }
  }

  @set_calls(events.with_call(@calls, Call { at: @minute, street, crew }))
}

// This is the same as handing over each street in turn, but it's one step to undo.
pub fn Session.make_calls(edit self, made: [Call]) {
  require made.all(call => call.at == @minute)
  claim @shift == old @shift and identical(@recorded(), old @recorded())
  claim @minute == old @minute and @can_go_back_to(old self)

  // No other call is lost, and none is made up.
  claim every call in old @calls {
    @calls.has(call) or (call.at >= @minute and any other in made { other.street == call.street })
  }

  claim every call in @calls { (old @calls).has(call) or made.has(call) }

  @set_calls(events.with_calls(@calls, made))
}

pub fn Session.set_calls(edit self, take calls: List<Call>) {
  claim @shift == old @shift and identical(@recorded(), old @recorded())
  claim @minute == old @minute and @calls == old calls and @can_go_back_to(old self)

  if calls != @calls { @calls_before = replace(edit @calls, calls) }
}

// Undo would bring back the calls that she had, unless she still has them. A press that changes
// nothing doesn't cost her the step before it.
pub spec fn Session.can_go_back_to(self, earlier: Session) -> Bool {
  @calls_before == if @calls == earlier.calls { earlier.calls_before } else { some(earlier.calls) }
}

pub fn Session.undo(edit self) {
  claim @shift == old @shift and @minute == old @minute and identical(@recorded(), old @recorded())
  claim @calls == (old @calls_before else old @calls) and @calls_before is none

  if @calls_before.take() is some(calls) { @calls = calls }
}

// A call can't change what came before it, even in her own version.
pub proof fn calls_leave_the_past_alone(session: Session) {
  require every call in session.calls { call.at > session.minute }
  claim if session.tried() returns tried and session.recorded() returns recorded {
    identical(tried, recorded)
  }

  record = shifts.record(session.shift)
  handovers = session.calls.map(call => call.event())
  filter_none(handovers, event => event.at <= session.minute)

  // So the two days have the same events up to now.
  scene.forecasts_use_only_the_past(session.tried_day(), record, session.minute)
}

// Advice is worked out from a briefing alone. Her later calls, the step that she could undo and
// the way that she came to this minute make no difference to it.
pub proof fn advice_ignores_how_she_got_here(one: Session, other: Session) {
  require one.shift == other.shift and one.minute == other.minute
  require identical(
    one.calls.filter(call => call.at <= one.minute),
    other.calls.filter(call => call.at <= one.minute),
  )
  claim if one.briefing() returns known and other.briefing() returns also_known {
    identical(known, also_known)
  }
}
