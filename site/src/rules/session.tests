import ./clock { at }

test "the clock stops at each end of the day" {
  var session = Session(:hose)
  session.go_to(at(23, 0))
  expect session.minute == at(15, 30)
  session.go_to(-5)
  expect session.minute == at(6, 30)
}

test "making a call earlier replaces the later one, and keeps those about other streets" {
  var session = Session(:hose)
  session.go_to(at(13, 0))
  session.hand_over(:weir_lane, :birch)
  session.hand_over(:well_street, :cedar)
  session.go_to(at(11, 0))
  session.hand_over(:weir_lane, :damson)

  expect session.calls == [
    Call { at: at(11, 0), street: :weir_lane, crew: :damson },
    Call { at: at(13, 0), street: :well_street, crew: :cedar },
  ]
  session.go_to(day_end)
  expect session.tried().world.uncollected().size == 9
  expect session.recorded().world.uncollected().size == 11
}

test "a press that changes no call doesn't use up the step that Undo goes back" {
  var session = Session(:hose)
  session.go_to(at(13, 0))
  session.hand_over(:weir_lane, :birch)
  session.hand_over(:weir_lane, :birch)
  session.set_calls(copy session.calls)
  session.undo()
  expect session.calls.is_empty() and session.calls_before is none
}

// Calls crowd onto a few streets and minutes, so that they often replace one another.
type Few = keep | archer | friars

fn crowded(picks: [(Few, Crew, Few)]) -> List<Call> {
  picks.map(((street, crew, minute)) => {
    Call { at: at(12, 9) + Int(minute), street: Street.all[3 + Int(street)], crew }
  })
}

test "making several calls is making each by hand, and comes to what the advice supposed" (
  earlier: List<(Few, Crew, Few)>,
  picks: List<(Few, Crew)>,
) {
  var by_hand = Session(:hose)
  for call in crowded(earlier) {
    by_hand.go_to(call.at)
    by_hand.hand_over(call.street, call.crew)
  }

  by_hand.go_to(at(12, 10))
  made = crowded(picks.map(((street, crew)) => (street, crew, Few.archer)))
  supposed = by_hand.briefing().with_calls(made)
  var at_once = copy by_hand
  at_once.make_calls(made)
  for call in made { by_hand.hand_over(call.street, call.crew) }

  expect at_once.calls == by_hand.calls and at_once.briefing() == supposed
  expect at_once.tried().world == supposed.world()
}
