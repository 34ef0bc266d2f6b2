// Drives the page at random beside a plain note of each shift's minute and calls, and reads both
// boards back after every step.
import random { Rng }
import test_tabs { BrowserTab, css, open_tab, role, wait }
import ./helpers { clock_on, hand_over, kilograms_on, scrub_to, switch_to, tonnes_on }
import ./rules/clock { Minute, day_end, day_start, time_text }
import ./rules/events { Call, Event }
import ./rules/forecast { Status }
import ./rules/scene { Scene }
import ./rules/shifts { Shift }
import ./rules/town { Crew }

with test_tabs

type Step = scrub | skip | play | call | take_back | change_shift | reload

data Note { shift: Shift, minute: Minute = day_end, calls: List<Call> = [] }

fn Note.tried_day(self) -> List<Event> { shifts.record(@shift) + @calls.map(call => call.event()) }

fn expect_board(tab: BrowserTab, id: Str, scene: Scene) {
  totals = scene.world.ledger.totals()
  weights = [totals.collected, totals.aboard, totals.tipped].map(kg => kg.with_commas())
  loads = Crew.all.map(crew => "{scene.world.ledger.load(crew).with_commas()} kg")
  (collected, tipped) = ((totals.collected + 50) / 100, (totals.tipped + 50) / 100)
  tonnes = [collected, collected - tipped, tipped].map(tenths => "{tenths / 10}.{tenths % 10}")
  expect tonnes_on(tab, id) == "{tonnes[0]} t collected = {tonnes[1]} aboard + {tonnes[2]} tipped"
  expect kilograms_on(tab, id)
    == "{weights[0]} kg collected = {weights[1]} aboard + {weights[2]} tipped"
  expect tab.texts(css("#{id} .strip .load")) == loads
  expect tab.texts(css("#{id} .tally b")) == Status.all.map(it => "{scene.forecast.count(it)}")
}

fn expect_wall(tab: BrowserTab, note: Note) {
  expect clock_on(tab) == time_text(note.minute)
  expect tab.texts(css(".call time")) == note.calls.map(call => time_text(call.at)).sorted()
  expect_board(tab, "recorded", Scene(shifts.record(note.shift), note.minute))
  if not note.calls.is_empty() {
    expect_board(tab, "tried", Scene(note.tried_day(), note.minute))
  }
}

// Each crew's next street is on offer, so that the two versions soon part.
fn make_a_call(tab: BrowserTab, edit note: Note, edit rng: Rng) {
  world = Scene(note.tried_day(), note.minute).world
  streets = Crew.all.filter_map(crew => world.truck(crew).round.first())
  street = rng.choice(streets.filter(it => note.calls.all(call => call.street != it))) else return
  crew = rng.choice(Crew.all.filter(it => world.can_hand_over(street, it))) else return
  hand_over(tab, street.name, crew.label)
  note.calls.push(Call { at: note.minute, street, crew })
}

fn take_step(tab: BrowserTab, step: Step, edit note: Note, edit rng: Rng) {
  match step {
    :scrub | :change_shift | :reload => {
      note.minute = day_start + rng.below(420)
      scrub_to(tab, note.minute / 60, note.minute % 60)
    }
    :skip => {
      tab.click("Back 15 minutes")
      note.minute = max(note.minute - 15, day_start)
    }
    :play => {
      tab.click("Play")
      wait(330ms)
      tab.click("Pause")
      note.minute += 2
    }
    :call => make_a_call(tab, edit note, edit rng)
    :take_back => {
      call = note.calls.pop() else return
      tab.click("Take back {call.street.label} at {time_text(call.at)}")
    }
  }
}

test "whatever she does, the boards show just the record, the minute and her calls" {
  set_time_limit(480s)
  var rng = random.new(each(1, 2, 3))
  var steps = Step.all[..] + Step.all + [Step.call, :call, :call, :scrub, :scrub, :change_shift]
  rng.shuffle(edit steps)

  tab = open_tab("/")
  var open = Note { shift: :hose }, other = Note { shift: :gale }
  for step in [Step.scrub, :call] + steps {
    if step == :change_shift {
      (open, other) = (other, open)
      switch_to(tab, open.shift)
      expect_wall(tab, open)
    }

    // The page opens on the end of Monday again, with every shift's calls as she left them.
    if step == :reload {
      tab.reload()
      if open.shift != :hose { (open, other) = (other, open) }
      (open.minute, other.minute) = (day_end, day_end)
      expect_wall(tab, open)
    }

    take_step(tab, step, edit open, edit rng)
    wait(1s)
    expect_wall(tab, open)
  }
}
