import ./replay { replay }

expect Shift.all.map(shift => replay(record(shift), clock.day_end).world.uncollected().size)
  == [11, 4, 4, 3]

// Otherwise a truck would drive off, or a lane reopen, and then be stopped again.
test "a wrong estimate is corrected before it runs out" (shift: Shift) {
  for event in record(shift) {
    before = replay(record(shift).filter(other => other.at < event.at), event.at).world.conditions
    estimate = match event.news {
      :breakdown(crew, _) => before.repaired_at[Int(crew)]
      :blockage(lane, _) => before.blockages.first_where(other => other.lane == lane)?.until else 0
      else => 0
    }

    expect estimate == 0 or estimate >= event.at
  }
}
