// The key to the wall, and the longer explanation behind the Help button.
import widgets/dialog
import widgets/shortcuts
import ../keys
import ../rules/best_calls
import ../rules/ledger
import ../rules/routes

pub view Legend() {
  <ul class="legend" aria-label="Key">
    <li><i class="amber"></i>"A neighbor can still take it"</li>
    <li><i class="red"></i>"No neighbor can"</li>
    <li><i class="band-trip"></i>"Trip to unload"</li>
    <li><i class="band-stop"></i>"Stopped"</li>
    <li><i class="projected"></i>"Forecast load"</li>
    <li><i class="finish"></i>"Finish"</li>
  </ul>
}

pub view Help(on.close) {
  <dialog.Dialog class="help" aria-label="How the replay works" on.close={on.close()}>
    <header>
      <h2>"How the replay works"</h2>
      <button class="small" on.click={on.close()}>"Close"</button>
    </header>
    <div class="parts">
      <div>
        <p>
          <b>"The wall knows only what had been heard by then. "</b>
          "It believes each estimate until that's corrected. A street that its crew is set to miss is amber while a neighbor could take it and lose none of its own, and red once none could."
        </p>
        <p>
          <b>"Try another call. "</b>
          "Pause, pick a street and hand it over. Your version plays beside the recorded one and meets the same troubles. The record never changes. Undo goes back one change to a shift's calls, which last as long as the tab."
        </p>
        <p>
          <b>"The crews' rules. "</b>
          "A truck holds {ledger.capacity_kg.with_commas()} kg, and starts a street only if it can get all of it to the tip by closing. A street is collected once its bins are lifted, and a round finishes when its last load reaches the tip. A neighbor is a crew whose round comes within {routes.neighbor_minutes} minutes of the street."
        </p>
        <p>
          <b>"When the day was lost. "</b>
          "That's the last minute at which handing over all the missed streets at once would have saved every one. They can stay amber after it, since each is judged by itself. Passing a street on a second time can win a few more minutes."
        </p>
        <p>
          <b>"Tonnes and kilograms. "</b>
          "The line at the top of each board is in tonnes, rounded so that it adds up. Point at it, or reach it with Tab, for the exact kilograms. Every other weight is in kilograms."
        </p>
      </div>
      <div>
        <p>
          <b>"Best calls. "</b>
          "This shares out the amber streets at the minute on the clock, as if no more news or calls would come. The best plan misses the fewest streets, costs none, and then finishes soonest. With more than {best_calls.most_for_certain} amber streets, it's the best found. Make these calls makes them yours."
        </p>
        <p>
          <b>"The cost of waiting. "</b>
          "Each step says how many could be saved, and until when. Pick one to go there."
        </p>
        <shortcuts.Sheet commands={keys.commands}/>
      </div>
    </div>
  </dialog.Dialog>
}
