import ./clock { at, day_end }
import ./events { Event }
import ./helpers { alder_is_out }
import ./replay { replay }
import ./shifts

test "a crew that says yes names a time by closing, and one that says no names a later one" {
  shift = each(shifts.Shift.all)
  for minute in clock.day_start..=day_end by 10 {
    world = replay(shifts.record(shift), minute).world
    for street in world.uncollected() {
      for crew in Crew.all.filter(other => world.holder(street) != other) {
        match answer(world, street, crew) {
          :can_take(finish) => expect finish <= world.conditions.closing
          :no_room(finish) | :no_time(finish) => expect finish > world.conditions.closing
          :can_take_but_short(_) | :cannot_finish | :too_far => {}
        }
      }
    }
  }
}

test "a truck that's out for the day can't take a street" {
  expect answer(replay(alder_is_out, at(7, 0)).world, :tanner_row, :alder) is :cannot_finish
}

test "a crew that would finish after midnight answers that it couldn't today" {
  day = [Event { at: at(6, 30), news: :breakdown(:alder, at(18, 0)) }]
  expect answer(replay(day, at(7, 0)).world, :tanner_row, :alder) == :cannot_finish
}
