// When a runner can reach a point, judging by the counts that they had yet to join.
import ./course { Count, Course }
import ./race { SecondsPerKm, running_time }
import ./units { Meters, Runners }

// A marker further on counted more runners, before anyone that this one had yet to count could have
// got there.
spec fn is_low(course: Course, count: Count) -> Bool {
  any other in course.counts {
    other.meters > count.meters
      and other.passed > count.passed
      and other.at.micros()
        < count.at.micros()
          + (other.meters - count.meters) * course.race.fast_seconds_per_km * 1_000
  }
}

// Whether the runner with this place in the field could reach a point before some time, at a given
// pace. They can't have left the start before the gun, or a marker while its count was still below
// their place, unless that count is low.
pub spec fn could_arrive_before(
  course: Course,
  runner: Int,
  meters: Meters,
  pace: SecondsPerKm,
  moment: Moment,
) -> Bool {
  course.race.starts_at + meters * pace * 1ms < moment and every count in course.counts {
    if count.meters <= meters and count.passed < runner and not is_low(course, count) {
      count.at + (meters - count.meters) * pace * 1ms < moment
    }
  }
}

// Says when runners can arrive. It goes by all of the course's counts but the low ones.
pub type Timetable { pub readonly course: Course, counts: List<Count> }
  claim every count in @counts { @course.counts.has(count) and not is_low(@course, count) }
  claim every count in @course.counts { is_low(@course, count) or @counts.has(count) }

pub fn Timetable.new(course: Course) -> Timetable {
  claim result.course == course

  // In this order, the counts further on that could show one to be low are just those before it.
  pace = course.race.fast_seconds_per_km
  in_order = course.counts.sorted_by(count => (left_start_at(count, pace), count.meters))
  var highest = Map<Meters, Runners>(), counts = List<Count>()
  for at, count in in_order {
    invariant every done in in_order[..at] {
      highest.get(done.meters) is some(most) and done.passed <= most
    }

    invariant every meters, most in highest {
      any done in in_order[..at] { done.meters == meters and done.passed == most }
    }

    invariant every done in in_order[..at] { is_low(course, done) or counts.has(done) }

    is_shown_up = highest.any((meters, passed) => meters > count.meters and passed > count.passed)
    prove is_shown_up == is_low(course, count)
    if not is_shown_up { counts.push(count) }
    highest[count.meters] = max(highest.get(count.meters) else 0, count.passed)
  }

  Timetable { course, counts }
}

// When someone who kept this pace and passed just as the count was taken set out, in microseconds.
fn left_start_at(count: Count, pace: SecondsPerKm) -> Int {
  count.at.micros() - count.meters * pace * 1_000
}

// When the runner with this place in the field reaches a point at a given pace.
pub fn Timetable.arrival(self, runner: Int, meters: Meters, pace: SecondsPerKm) -> Moment {
  claim every moment: Moment {
    could_arrive_before(@course, runner, meters, pace, moment) == (result < moment)
  }

  var soonest = @course.race.starts_at + running_time(meters, pace)
  for at, count in @counts {
    invariant soonest >= @course.race.starts_at + meters * pace * 1ms
    invariant every done in @counts[..at] {
      if done.meters <= meters and done.passed < runner {
        done.at + (meters - done.meters) * pace * 1ms <= soonest
      }
    }

    if count.meters <= meters and count.passed < runner {
      soonest = max(soonest, count.at + running_time(meters - count.meters, pace))
    }
  }

  soonest
}

// The harm, from a station's side: whatever the markers before it say, a runner whom its own has
// counted isn't expected any later than that. Only the gun can put them off.
pub proof fn counted_runner_has_arrived(course: Course, seen: Count, runner: Int) {
  require course.counts.has(seen) and runner <= seen.passed
  require every count in course.counts {
    if count.meters == seen.meters and count.at > seen.at { count.passed >= seen.passed }
  }

  spec pace = course.race.fast_seconds_per_km
  claim Timetable(course).arrival(runner, seen.meters, pace)
    <= max(seen.at, course.race.starts_at + seen.meters * pace * 1ms)
}
