import ./driver { Job }
import ./town { Crew, Junction, Street }

// A job, how many minutes it takes, and how many of those have been worked.
pub data Stint { job: Job, minutes: Int, done: Int = 0 }

// `junction` is where the truck will be when its stint ends, and `round` has the streets that it
// has yet to finish.
pub data Truck { junction: Junction, stint: Stint, round: List<Street> }

pub fn Truck.new(crew: Crew) -> Truck {
  Truck {
    junction: :depot,
    stint: Stint { job: :parked, minutes: 0 },
    round: Street.all.filter(street => street.crew == crew),
  }
}

pub fn Stint.minutes_left(self) -> Int { @minutes - @done }

pub fn Truck.begin(edit self, job: Job, minutes: Int) {
  @stint = Stint { job, minutes }
  match job {
    :driving(road, _) => @junction = road.to
    :lifting(street, from, _) => @junction = street.other_end(from)
    :tipping | :waiting | :parked | :broken_down => {}
  }
}
