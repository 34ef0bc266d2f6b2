// The page's state. Each shift has its own session, so she can leave one and come back to it.
import ./rules/session { Session }
import ./rules/shifts { Shift }

pub var shift = Shift.hose
var sessions: List<Session> = Shift.all.map(it => Session(it))

pub live current = @sessions[Int(@shift)]
pub live recorded = @current.recorded()

pub fn open(next: Shift) { @shift = next }

pub fn go_to(minute: Int) { @sessions[Int(@shift)].go_to(minute) }
