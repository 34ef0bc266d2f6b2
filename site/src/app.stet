import widgets/shortcuts
import widgets/tabs
import widgets/tooltips
import ./adviser
import ./desk
import ./hindsight
import ./keys
import ./rules/controls { Controls }
import ./rules/scene { Scene }
import ./rules/session { Session }
import ./rules/shifts { Shift }
import ./views/best_calls_card { BestCallsCard }
import ./views/board { Board }
import ./views/feed_list { FeedList }
import ./views/guide { Help, Legend }
import ./views/last_calls { LastCalls }
import ./views/street_panel { StreetPanel }
import ./views/transport { Transport }
import ./views/trial_card { TrialCard }
import ./views/verdict_card { VerdictCard }

// No handler, task or view can go around Controls, by replacing it, or by making a session or a
// scene of its own.
claim never uses Controls.new except [desk.state]
claim never uses Session.new except [Controls.new]
claim never uses Session.go_to except [Controls.go_to, Controls.advance]
claim never uses Session.hand_over except [desk.hand_over]
claim never uses Session.make_calls except [desk.make_calls]
claim never uses Session.set_calls except [desk.set_calls, Session.hand_over, Session.make_calls]
claim never uses Session.undo except [desk.undo]
claim never uses Scene.new except [Session.recorded, Session.tried]

view Page() {
  var listener = shortcuts.Listener()

  <div
    class="wall dark"
    on.keydown={if @listener.press(event, keys.commands) is some(chosen) { keys.perform(chosen) }}
  >
    <Masthead/>
    <tabs.Panel id="shifts" class="room">
      <main>
        <Board id="recorded" scene={desk.recorded} title="As recorded"/>
        if desk.is_trying {
          <Board id="tried" scene={desk.working} title="Your version"/>
        }
      </main>
      <aside>
        if adviser.is_open { <BestCallsCard/> }
        if desk.is_trying { <TrialCard/> } else { <VerdictCard/> }
        <StreetPanel/>
        <FeedList
          scene={desk.working}
          title={if desk.is_trying { "Feed: your version" } else { "Feed" }}
        />
      </aside>
    </tabs.Panel>
    <Transport/>
    <tooltips.Tooltips/>
  </div>
}

view Masthead() {
  <header>
    <hgroup>
      <p class="eyebrow">"Wendlebury depot"</p>
      <h1>"Collection Day Replay"</h1>
    </hgroup>
    <tabs.Tabs
      id="shifts"
      class="shifts"
      aria-label="Shifts"
      items={Shift.all}
      selected={desk.shift}
      on.select={desk.open(value)}
    >
      view label(shift) {
        <span class="shift"><small>{shift.weekday}</small>" {shift.title}"</span>
      }
    </tabs.Tabs>
    <Legend/>
    <Tools/>
  </header>
}

type Sheet = last_calls | help

view Tools() {
  var sheet: Sheet? = none

  fn show(chosen: Sheet) {
    desk.pause()
    @sheet = chosen
  }

  <div class="tools">
    <button class="small" aria-keyshortcuts="b" on.click={adviser.open()}>"Best calls"</button>
    <button
      class="small"
      data-tip="Undo your last change to this shift's calls"
      disabled={desk.current.calls_before is none}
      on.click={desk.undo()}
    >
      "Undo"
    </button>
    <button class="small" disabled={hindsight.found is none} on.click={show(:last_calls)}>
      "Last calls"
    </button>
    <button class="small" on.click={show(:help)}>"Help"</button>
  </div>
  if @sheet == :help { <Help on.close={@sheet = none}/> }
  if @sheet == :last_calls and hindsight.found is some(review) {
    <LastCalls review={review} on.close={@sheet = none}/>
  }
}
