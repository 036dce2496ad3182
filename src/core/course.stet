// Where the runners are, judging by the counts at the markers. A station needn't be at a marker.
import sql { Row }
import ./race { Race, SecondsPerKm }
import ./units { Meters, Runners }

// By `at`, this many runners had passed the marker. `is_last` says that no more are coming.
pub data Count is Row { meters: Meters, at: Moment, passed: Runners, is_last: Bool = false }

// The counts may be in any order.
pub data Course { race: Race, counts: List<Count> }

// The runners who had certainly passed a point by some time, since they'd been counted there or
// further on.
pub fn Course.counted_past(self, meters: Meters, at: Moment) -> Runners {
  claim every count in @counts {
    if count.meters >= meters and count.at <= at { count.passed <= result }
  }

  claim result == 0 or any count in @counts {
    count.meters >= meters and count.at <= at and count.passed == result
  }

  var most: Runners = 0
  for count in @counts {
    if count.meters >= meters and count.at <= at and count.passed > most { most = count.passed }
  }

  most
}

// No marker beyond this count's has made its last.
spec fn Course.is_current(self, count: Count) -> Bool {
  every other in @counts { not other.is_last or other.meters <= count.meters }
}

// The size of the field. Runners who have dropped out are only known once a marker has made its
// last count, and until then they're still expected.
pub fn Course.runners_in_race(self) -> Runners {
  claim if @counts.any(count => count.is_last) {
    (every count in @counts { not @is_current(count) or count.passed <= result })
      and (any count in @counts { @is_current(count) and count.passed == result })
  } else {
    result == @race.runners
  }

  var closed: Meters? = none
  for at, count in @counts {
    invariant every done in @counts[..at] {
      not done.is_last or (closed is some(far) and done.meters <= far)
    }

    invariant closed is none or any done in @counts[..at] { done.is_last and done.meters == closed }

    if count.is_last { closed = max(closed else 0, count.meters) }
  }

  from = closed else return @race.runners
  var most: Runners = 0
  for at, count in @counts {
    invariant every done in @counts[..at] { done.meters < from or done.passed <= most }
    invariant most == 0 or any done in @counts[..at] { done.meters >= from and done.passed == most }

    if count.meters >= from and count.passed > most { most = count.passed }
  }

  most
}

pub fn Course.in_order_of_time(self) -> Course {
  claim every meters: Meters, at: Moment {
    result.counted_past(meters, at) == @counted_past(meters, at)
  }

  Course { race: @race, counts: @counts.sorted_by(count => count.at) }
}

// The nearest markers with a count: one at or before the point, and one beyond it. A count at the
// start line says nothing about anyone's pace, so that's left out.
fn Course.markers_around(self, meters: Meters) -> (Meters?, Meters?) {
  claim (result.0 else 0) <= meters

  var behind: Meters? = none, ahead: Meters? = none
  for count in @counts {
    if count.meters > meters {
      ahead = min(ahead else count.meters, count.meters)
    } else if count.meters > 0 {
      behind = max(behind else 0, count.meters)
    }
  }

  (behind, ahead)
}

// The best guess at how many runners had passed a point. Each is taken to go on from the marker
// before it at the pace that they've averaged since the gun.
pub fn Course.likely_past(self, meters: Meters, at: Moment) -> Runners {
  // Once the start line has a count, no more are past any point than some marker has counted.
  claim if @counts.any(count => count.meters == 0) {
    any count in @counts { result <= count.passed }
  }

  counted = @counted_past(meters, at)
  if at < @race.starts_at { return counted }

  (marker_behind, marker_ahead) = @markers_around(meters)
  if marker_behind is some(behind) {
    then = @race.starts_at + share((at - @race.starts_at).micros(), behind, meters) * 1us
    return max(counted, @likely_past_marker(behind, then))
  }

  first = marker_ahead else return if meters == 0 { @likely_past_marker(0, at) } else { counted }

  // Those who have started and yet to reach the first marker are taken to be spread evenly before
  // it, though no further on than the leaders could be. So these distances are times at the fast
  // pace.
  past_first = @likely_past_marker(first, at)
  here = running_time(meters, @race.fast_seconds_per_km)
  marker = running_time(first, @race.fast_seconds_per_km)
  front = if past_first > 0 { marker } else { min(marker, at - @race.starts_at) }
  if front <= here { return counted }

  before_first = max(@likely_started(at) - past_first, 0)
  max(counted, Runners(past_first + share(before_first, (front - here).micros(), front.micros())))
}

// Without a count at the start line, that's the whole field.
fn Course.likely_started(self, at: Moment) -> Runners {
  if @counts.any(count => count.meters == 0) { @likely_past_marker(0, at) } else { @race.runners }
}

// A course that says the same of who has passed this point, from just the counts that bear on it:
// those of the markers that it goes by, and those further on that add a runner. If the counts are
// in order of time, few of those are left.
pub fn Course.near(self, meters: Meters) -> Course {
  claim every at: Moment { result.counted_past(meters, at) == @counted_past(meters, at) }

  (behind, ahead) = @markers_around(meters)
  marker = behind else ahead else meters
  var counts = List<Count>(), highest: Count? = none
  for count in @counts {
    invariant highest is none
      or (highest is some(kept) and kept.meters >= meters and counts.has(kept))

    if count.meters > max(marker, meters) {
      if highest is some(kept) and kept.at <= count.at and kept.passed >= count.passed { continue }
      highest = count
    } else if count.meters < (behind else 0) {
      continue
    }

    counts.push(count)
  }

  Course { race: @race, counts }
}

// Runners are taken to pass a marker at a steady rate, from when the leaders could reach it until
// its first count, and from each count to the next.
fn Course.likely_past_marker(self, marker: Meters, at: Moment) -> Runners {
  claim result == 0 or any count in @counts { result <= count.passed }

  counted = @counted_past(marker, at)
  own = @counts.filter(count => count.meters == marker)
  after =
    own.filter(count => count.at > at).min_by(count => (count.at, count.passed)) else return counted
  before = own.filter(count => count.at <= at).max_by(count => (count.at, count.passed))
    else Count { meters: marker, at: @race.starts_at, passed: 0 }

  leaders_at = @race.starts_at + running_time(marker, @race.fast_seconds_per_km)
  since = if before.passed == 0 { max(before.at, leaders_at) } else { before.at }
  if since > at { return counted }

  (elapsed, interval) = ((at - since).micros(), (after.at - since).micros())
  max(counted, Runners(before.passed + share(after.passed - before.passed, elapsed, interval)))
}

fn share(amount: Int, part: Int, whole: Int) -> Int {
  require 0 <= part <= whole and whole > 0
  claim min(amount, 0) <= result <= max(amount, 0)

  Int(i128(amount) * part / whole)
}

// A marker further on counted more runners, before anyone that this one had yet to count could have
// got there.
spec fn Course.is_low(self, count: Count) -> Bool {
  any other in @counts {
    other.meters > count.meters
      and other.passed > count.passed
      and other.at.micros()
        < count.at.micros() + (other.meters - count.meters) * @race.fast_seconds_per_km * 1_000
  }
}

// Whether the runner with this place in the field could reach a point before some time, at a given
// pace. They can't have left the start before the gun, or a marker while its count was still below
// their place, unless that count is low.
pub spec fn Course.could_arrive_before(
  self,
  runner: Int,
  meters: Meters,
  pace: SecondsPerKm,
  moment: Moment,
) -> Bool {
  @race.starts_at + meters * pace * 1ms < moment and every count in @counts {
    if count.meters <= meters and count.passed < runner and not @is_low(count) {
      count.at + (meters - count.meters) * pace * 1ms < moment
    }
  }
}

// Says when runners can arrive. It goes by all of the course's counts but the low ones.
pub type Timetable { pub readonly course: Course, counts: List<Count> }
  claim every count in @counts { @course.counts.has(count) and not @course.is_low(count) }
  claim every count in @course.counts { @course.is_low(count) or @counts.has(count) }

pub fn Timetable.new(course: Course) -> Timetable {
  claim result.course == course

  // In this order, the counts further on that could show one to be low are just those before it.
  pace = course.race.fast_seconds_per_km
  in_order = course.counts.sorted_by(count => (count.left_start_at(pace), count.meters))
  var highest = Map<Meters, Runners>(), counts = List<Count>()
  for at, count in in_order {
    invariant every done in in_order[..at] {
      highest.get(done.meters) is some(most) and done.passed <= most
    }

    invariant every meters, most in highest {
      any done in in_order[..at] { done.meters == meters and done.passed == most }
    }

    invariant every done in in_order[..at] { course.is_low(done) or counts.has(done) }

    is_low = highest.any((meters, passed) => meters > count.meters and passed > count.passed)
    prove is_low == course.is_low(count)
    if not is_low { counts.push(count) }
    highest[count.meters] = max(highest.get(count.meters) else 0, count.passed)
  }

  Timetable { course, counts }
}

// When someone who kept this pace and passed just as the count was taken set out, in microseconds.
fn Count.left_start_at(self, pace: SecondsPerKm) -> Int { @at.micros() - @meters * pace * 1_000 }

// When the runner with this place in the field reaches a point at a given pace.
pub fn Timetable.arrival(self, runner: Int, meters: Meters, pace: SecondsPerKm) -> Moment {
  claim every moment: Moment {
    @course.could_arrive_before(runner, meters, pace, moment) == (result < moment)
  }

  var soonest = @course.race.starts_at + running_time(meters, pace)
  for at, count in @counts {
    invariant soonest >= @course.race.starts_at + meters * pace * 1ms
    invariant every done in @counts[..at] {
      if done.meters <= meters and done.passed < runner {
        done.at + (meters - done.meters) * pace * 1ms <= soonest
      }
    }

    if count.meters <= meters and count.passed < runner {
      soonest = max(soonest, count.at + running_time(meters - count.meters, pace))
    }
  }

  soonest
}

// The harm, from a station's side: whatever the markers before it say, a runner whom its own has
// counted isn't expected any later than that. Only the gun can put them off.
pub proof fn counted_runner_has_arrived(course: Course, seen: Count, runner: Int) {
  require course.counts.has(seen) and runner <= seen.passed
  require every count in course.counts {
    if count.meters == seen.meters and count.at > seen.at { count.passed >= seen.passed }
  }

  spec pace = course.race.fast_seconds_per_km
  claim Timetable(course).arrival(runner, seen.meters, pace)
    <= max(seen.at, course.race.starts_at + seen.meters * pace * 1ms)
}

pub type Doubt = too_soon | too_few_runners

// Whether to refuse a new count. `highest` is the most counted at any marker, and only matters for
// a last count.
pub fn Count.doubt(self, race: Race, highest: Runners) -> Doubt? {
  // The tenth leaves room for the elite.
  if @passed * 10 > race.runners and @is_ahead_of(race, race.fast_seconds_per_km) {
    return :too_soon
  }

  if @is_last and @passed * 10 < highest * 9 and @is_ahead_of(race, race.slow_seconds_per_km) {
    return :too_few_runners
  }

  none
}

fn Count.is_ahead_of(self, race: Race, pace: SecondsPerKm) -> Bool {
  @at < race.starts_at + running_time(@meters, pace)
}

// The harm, from a station's side: counts that are believed never put more than a tenth of the
// field past it before the fast pace could be there.
pub proof fn crowd_is_never_early(course: Course, meters: Meters, at: Moment) {
  require every count in course.counts { count.doubt(course.race, 0) is none }
  require at < course.race.starts_at + meters * course.race.fast_seconds_per_km * 1ms
  claim course.counted_past(meters, at) * 10 <= course.race.runners
}

// A second for each kilometer is a millisecond for each meter.
fn running_time(meters: Meters, pace: SecondsPerKm) -> Duration { meters * pace * 1ms }
