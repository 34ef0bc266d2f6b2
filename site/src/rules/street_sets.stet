// Sets of streets, for the searches that try a great many. A set is drawn from some list, and has a
// bit for each place in it. So `|`, `&` and `~` combine sets, and a set can index a table.
import ./town { Street }

pub type StreetSet = Int

// The sets that can be drawn from a list are the numbers from 0 up to this one, which has them all.
pub fn whole(streets: [Street]) -> StreetSet { (1 << streets.size) - 1 }

pub fn has(set: StreetSet, index: Int) -> Bool { set & (1 << index) != 0 }

// The set has to have that street.
pub fn without(set: StreetSet, index: Int) -> StreetSet { set - (1 << index) }

pub fn of(streets: [Street], is_wanted: fn(Street) -> Bool) -> StreetSet {
  var set = 0
  for index, street in streets {
    if is_wanted(street) { set |= 1 << index }
  }

  set
}

pub fn members(set: StreetSet, streets: [Street]) -> List<Street> {
  var found = List<Street>()
  for index, street in streets {
    if has(set, index) { found.push(street) }
  }

  found
}

test "a set has a bit for each street that it draws from its list" {
  streets = [Street.gas_street, :mill_lane, :coal_yard]
  damsons = of(streets, street => street.crew == :damson)
  expect (damsons, whole(streets)) == (0b101, 0b111)
  expect members(damsons, streets) == [:gas_street, :coal_yard]
  expect members(without(damsons, 0), streets) == [:coal_yard]
}
