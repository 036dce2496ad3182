// Where the runners are, judging by the counts at the markers. A station needn't be at a marker.
import sql { Row }
import ./race { Race, SecondsPerKm }
import ./units { Meters, Runners }

// By `at`, this many runners had passed the marker. `is_last` says that no more are coming.
pub data Count is Row { meters: Meters, at: Moment, passed: Runners, is_last: Bool = false }

// The counts may be in any order.
pub data Course { race: Race, counts: List<Count> }

// The runners who had certainly passed a point by some time, since they'd been counted there or
// further on.
pub fn Course.counted_past(self, meters: Meters, at: Moment) -> Runners {
  claim every count in @counts {
    if count.meters >= meters and count.at <= at { count.passed <= result }
  }

  claim result == 0 or any count in @counts {
    count.meters >= meters and count.at <= at and count.passed == result
  }

  var most: Runners = 0
  for count in @counts {
    if count.meters >= meters and count.at <= at and count.passed > most { most = count.passed }
  }

  most
}

// The size of the field. Runners who have dropped out are only known once a marker has made its
// last count, and until then they're still expected.
pub fn Course.runners_in_race(self) -> Runners {
  closed = @counts.filter(count => count.is_last).map(count => count.meters).max()
    else return @race.runners

  @counts.filter(count => count.meters >= closed).map(count => count.passed).max()
    else panic("the last count is one of these")
}

// The best guess at how many runners had passed a point. Those between the nearest counted markers
// on each side of it are taken to be spread evenly.
pub fn Course.likely_past(self, meters: Meters, at: Moment) -> Runners {
  var behind: Meters? = none, ahead: Meters? = none
  for count in @counts {
    if count.meters <= meters { behind = max(behind else 0, count.meters) }
    if count.meters >= meters { ahead = min(ahead else count.meters, count.meters) }
  }

  next = ahead else return 0
  past_next = @likely_past_marker(next, at)
  if next == meters or at < @race.starts_at { return past_next }

  // Before the first marker there's just the start line, which everyone has crossed.
  (previous, past_previous) = match behind {
    some(marker) => (Int(marker), Int(@likely_past_marker(marker, at)))
    none => (0, Int(@race.runners))
  }

  between = max(past_previous - past_next, 0)  // Two markers' counts needn't agree.
  Runners(past_next + between * (next - meters) / (next - previous))
}

// Runners are taken to pass a marker at a steady rate between two of its counts.
fn Course.likely_past_marker(self, marker: Meters, at: Moment) -> Runners {
  counted = @counted_past(marker, at)
  own = @counts.filter(count => count.meters == marker).sorted_by(count => (count.at, count.passed))
  before = own.last_where(count => count.at <= at) else return counted
  after = own.first_where(count => count.at > at) else return counted

  since = (after.passed - before.passed).mul_div(
    (at - before.at).micros(),
    (after.at - before.at).micros(),
    :down,
  ) else panic("it's a fraction of a count")
  max(counted, Runners(before.passed + since))
}

// When the runner with this place in the field reaches a point at a given pace. They can't have
// left the start before the gun, or a marker while its count was still below their place.
pub fn Course.arrival(self, runner: Int, meters: Meters, pace: SecondsPerKm) -> Moment {
  var soonest = @race.starts_at + running_time(meters, pace)
  for count in @counts {
    if count.meters <= meters and count.passed < runner {
      soonest = max(soonest, count.at + running_time(meters - count.meters, pace))
    }
  }

  soonest
}

// A second for each kilometer is a millisecond for each meter.
fn running_time(meters: Meters, pace: SecondsPerKm) -> Duration { meters * pace * 1ms }
