// How many runners have passed a point, judging by the counts at the markers. A station needn't be
// at a marker.
import sql { Row }
import ./race { Race, running_time }
import ./units { Meters, Runners }

// By `at`, this many runners had passed the marker. `is_last` says that no more are coming.
pub data Count is Row { meters: Meters, at: Moment, passed: Runners, is_last: Bool = false }

// The counts may be in any order.
pub data Course { race: Race, counts: List<Count> }

// The runners who had certainly passed a point by some time, since they'd been counted there or
// further on.
pub fn Course.counted_past(self, meters: Meters, at: Moment) -> Runners {
  claim every count in @counts {
    if count.meters >= meters and count.at <= at { count.passed <= result }
  }

  claim result == 0 or any count in @counts {
    count.meters >= meters and count.at <= at and count.passed == result
  }

  var most: Runners = 0
  for count in @counts {
    if count.meters >= meters and count.at <= at and count.passed > most { most = count.passed }
  }

  most
}

// No marker beyond this count's has made its last.
spec fn Course.is_current(self, count: Count) -> Bool {
  every other in @counts { not other.is_last or other.meters <= count.meters }
}

// The size of the field. Runners who have dropped out are only known once a marker has made its
// last count, and until then they're still expected.
pub fn Course.runners_in_race(self) -> Runners {
  claim if @counts.any(count => count.is_last) {
    (every count in @counts { not @is_current(count) or count.passed <= result })
      and (any count in @counts { @is_current(count) and count.passed == result })
  } else {
    result == @race.runners
  }

  var closed: Meters? = none
  for at, count in @counts {
    invariant every done in @counts[..at] {
      not done.is_last or (closed is some(far) and done.meters <= far)
    }

    invariant closed is none or any done in @counts[..at] { done.is_last and done.meters == closed }

    if count.is_last { closed = max(closed else 0, count.meters) }
  }

  from = closed else return @race.runners
  var most: Runners = 0
  for at, count in @counts {
    invariant every done in @counts[..at] { done.meters < from or done.passed <= most }
    invariant most == 0 or any done in @counts[..at] { done.meters >= from and done.passed == most }

    if count.meters >= from and count.passed > most { most = count.passed }
  }

  most
}

pub fn Course.in_order_of_time(self) -> Course {
  claim every meters: Meters, at: Moment {
    result.counted_past(meters, at) == @counted_past(meters, at)
  }

  Course { race: @race, counts: @counts.sorted_by(count => count.at) }
}

// The nearest markers with a count: one at or before the point, and one beyond it.
fn Course.markers_around(self, meters: Meters) -> (Meters?, Meters?) {
  claim (result.0 else 0) <= meters
  claim (result.0 is none) == @counts.all(count => count.meters > meters)

  var behind: Meters? = none, ahead: Meters? = none
  for count in @counts {
    if count.meters > meters {
      ahead = min(ahead else count.meters, count.meters)
    } else {
      behind = max(behind else 0, count.meters)
    }
  }

  (behind, ahead)
}

// The markers that the likely number past a point goes by. A count at the start line says how many
// have set out, but nothing of their pace. So by itself it only serves for a point on that line.
type Basis =
  | marker_behind(Meters)
  | start_line_and_first_marker(Meters)
  | first_marker(Meters)
  | start_line
  | no_marker

fn Course.basis(self, meters: Meters) -> Basis {
  match @markers_around(meters) {
    (some(behind), _) if behind > 0 => :marker_behind(behind)
    (some(_), some(first)) => :start_line_and_first_marker(first)
    (none, some(first)) => :first_marker(first)
    (some(_), none) if meters == 0 => :start_line
    else => :no_marker
  }
}

fn Basis.has(self, marker: Meters) -> Bool {
  match self {
    :marker_behind(only) | :first_marker(only) => marker == only
    :start_line_and_first_marker(first) => marker == 0 or marker == first
    :start_line => marker == 0
    :no_marker => false
  }
}

// The best guess at how many runners had passed a point.
pub fn Course.likely_past(self, meters: Meters, at: Moment) -> Runners {
  // Once the start line has a count, no more are past any point than some marker has counted.
  claim if @counts.any(count => count.meters == 0) {
    any count in @counts { result <= count.passed }
  }

  counted = @counted_past(meters, at)
  if at < @race.starts_at { return counted }

  guess = match @basis(meters) {
    :marker_behind(behind) => @at_average_pace(behind, meters, at)
    :start_line_and_first_marker(first) => @spread(@likely_past_marker(0, at), first, meters, at)
    :first_marker(first) => @spread(@race.runners, first, meters, at)
    :start_line => @likely_past_marker(0, at)
    :no_marker => 0
  }

  max(counted, guess)
}

// Each runner is taken to go on from the marker behind at the pace that they've averaged since the
// gun.
fn Course.at_average_pace(self, behind: Meters, meters: Meters, at: Moment) -> Runners {
  then = @race.starts_at + share((at - @race.starts_at).micros(), behind, meters) * 1us
  @likely_past_marker(behind, then)
}

// Those who have started and yet to reach the first marker are taken to be spread evenly before it,
// though no further on than the leaders could be. So these distances are times at the fast pace.
fn Course.spread(self, started: Runners, first: Meters, meters: Meters, at: Moment) -> Runners {
  past_first = @likely_past_marker(first, at)
  here = running_time(meters, @race.fast_seconds_per_km)
  marker = running_time(first, @race.fast_seconds_per_km)
  front = if past_first > 0 { marker } else { min(marker, at - @race.starts_at) }
  if front <= here { return 0 }

  before_first = max(started - past_first, 0)
  Runners(past_first + share(before_first, (front - here).micros(), front.micros()))
}

// A course that says the same of who has passed this point, from just the counts that bear on it:
// those of the markers that it goes by, and those further on that add a runner. If the counts are
// in order of time, few of those are left.
pub fn Course.near(self, meters: Meters) -> Course {
  claim every at: Moment { result.counted_past(meters, at) == @counted_past(meters, at) }

  basis = @basis(meters)
  var counts = List<Count>(), highest: Count? = none
  for count in @counts {
    invariant highest is none
      or (highest is some(kept) and kept.meters >= meters and counts.has(kept))

    if not basis.has(count.meters) {
      if count.meters < meters { continue }
      if highest is some(kept) and kept.at <= count.at and kept.passed >= count.passed { continue }
      highest = count
    }

    counts.push(count)
  }

  Course { race: @race, counts }
}

// Runners are taken to pass a marker at a steady rate, from when the leaders could reach it until
// its first count, and from each count to the next.
fn Course.likely_past_marker(self, marker: Meters, at: Moment) -> Runners {
  claim result == 0 or any count in @counts { result <= count.passed }

  counted = @counted_past(marker, at)
  own = @counts.filter(count => count.meters == marker)
  after =
    own.filter(count => count.at > at).min_by(count => (count.at, count.passed)) else return counted
  before = own.filter(count => count.at <= at).max_by(count => (count.at, count.passed))
    else Count { meters: marker, at: @race.starts_at, passed: 0 }

  leaders_at = @race.starts_at + running_time(marker, @race.fast_seconds_per_km)
  since = if before.passed == 0 { max(before.at, leaders_at) } else { before.at }
  if since > at { return counted }

  (elapsed, interval) = ((at - since).micros(), (after.at - since).micros())
  max(counted, Runners(before.passed + share(after.passed - before.passed, elapsed, interval)))
}

fn share(amount: Int, part: Int, whole: Int) -> Int {
  require 0 <= part <= whole and whole > 0
  claim min(amount, 0) <= result <= max(amount, 0)

  Int(i128(amount) * part / whole)
}
