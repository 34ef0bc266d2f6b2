import widgets/tabs
import widgets/tooltips
import ./desk
import ./hindsight
import ./rules/shifts { Shift }
import ./views/board { Board }
import ./views/feed_list { FeedList }
import ./views/last_calls { LastCalls }
import ./views/street_panel { StreetPanel }
import ./views/transport { Transport }
import ./views/trial_card { TrialCard }
import ./views/verdict_card { VerdictCard }

view Page() {
  <div class="wall dark">
    <Masthead/>
    <tabs.Panel id="shifts" class="room">
      <main>
        <Board id="recorded" scene={desk.recorded} title="As recorded"/>
        if desk.is_trying {
          <Board id="tried" scene={desk.working} title="Your version"/>
        }
      </main>
      <aside>
        if desk.is_trying { <TrialCard/> } else { <VerdictCard/> }
        <StreetPanel/>
        <FeedList
          scene={desk.working}
          title={if desk.is_trying { "Feed: your version" } else { "Feed" }}
        />
      </aside>
    </tabs.Panel>
    <Transport/>
    <tooltips.Tooltips/>
  </div>
}

view Masthead() {
  var shows_last_calls = false

  <header>
    <hgroup>
      <p class="eyebrow">"Wendlebury depot"</p>
      <h1>"Collection Day Replay"</h1>
    </hgroup>
    <tabs.Tabs
      id="shifts"
      class="shifts"
      aria-label="Shifts"
      items={Shift.all}
      selected={desk.shift}
      on.select={desk.open(value)}
    >
      view label(shift) {
        <span class="shift"><small>{shift.weekday}</small>" {shift.title}"</span>
      }
    </tabs.Tabs>
    <div class="tools">
      <button class="small" disabled={hindsight.found is none} on.click={desk.pause(); @shows_last_calls = true}>"Last calls"</button>
    </div>
    if @shows_last_calls and hindsight.found is some(review) {
      <LastCalls review={review} on.close={@shows_last_calls = false}/>
    }
  </header>
}
