// Which new counts are refused: those that have a flaw, and then those that are doubted.
import ./course { Count, Course }
import ./race { Race, SecondsPerKm, running_time }
import ./units { Meters, Runners }

pub type Flaw = wrong_time | too_many_runners | last_under_half | count_falls

// What's plainly wrong with a count. `others` are those that are saved for its marker.
pub fn flaw(count: Count, race: Race, others: [Count], now: Moment) -> Flaw? {
  if not race.starts_at <= count.at <= now { return :wrong_time }
  if count.passed > race.runners { return :too_many_runners }

  // Whoever is missing from a last count is taken to have dropped out, and no stock is kept for
  // them.
  if count.is_last and count.passed * 2 < race.runners { return :last_under_half }
  if others.any(other => contradicts(other, count)) { :count_falls } else { none }
}

fn contradicts(saved: Count, new: Count) -> Bool {
  if saved.at <= new.at { saved.passed > new.passed } else { saved.passed < new.passed }
}

pub type Doubt = too_soon | too_few_runners

// Why a count is too unlikely to believe. `highest` is the most counted at any marker, and only
// matters for a last count.
pub fn doubt(count: Count, race: Race, highest: Runners) -> Doubt? {
  // The tenth leaves room for the elite.
  if count.passed * 10 > race.runners and is_ahead_of(count, race, race.fast_seconds_per_km) {
    return :too_soon
  }

  leaves_many_out = count.is_last and count.passed * 10 < highest * 9
  if leaves_many_out and is_ahead_of(count, race, race.slow_seconds_per_km) {
    return :too_few_runners
  }

  none
}

fn is_ahead_of(count: Count, race: Race, pace: SecondsPerKm) -> Bool {
  count.at < race.starts_at + running_time(count.meters, pace)
}

// The harm, from a station's side: counts that are believed never put more than a tenth of the
// field past it before the fast pace could be there.
pub proof fn crowd_is_never_early(course: Course, meters: Meters, at: Moment) {
  require every count in course.counts { doubt(count, course.race, 0) is none }
  require at < course.race.starts_at + meters * course.race.fast_seconds_per_km * 1ms
  claim course.counted_past(meters, at) * 10 <= course.race.runners
}
