// Each shift's review. The search takes up to a second, so it runs in a worker, and is kept.
import worker
import ./desk
import ./rules/review { Review }
import ./rules/shifts { Shift }

var reviews: List<Review?> = Shift.all.map(_ => none)

// The open shift's review, or none while it's being worked out.
pub live found = @reviews[Int(desk.shift)]

task review_the_open_shift {
  run while @found is none
  restart on desk.shift

  shift = desk.shift
  from_worker = await worker.run(() => review.review(shifts.record(shift)))

  // If no worker can be started, a short freeze is better than no answer.
  @reviews[Int(shift)] = from_worker else review.review(shifts.record(shift))
}
