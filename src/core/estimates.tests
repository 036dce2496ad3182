// A slow model of the estimates, written from NOTES.md. It takes a small field one runner at a
// time, and calls none of the code that it checks. Times are in minutes and distances are in km.
import random
import ./course { Count, Course }
import ./forecast { Station }
import ./race { Race }
import ./report { DrySpell }
import ./samples { count_at, minute, opened_by, station_at }
import ./timetable { Timetable }

data Tally { km: Int, at: Int, passed: Int, is_last: Bool }
data Word { at: Int, opened: Int }
data Lull { after: Word?, until: Int, supply: Int }
data Stand { km: Int, on_hand: Int, latest: Word?, lulls: List<Lull> }

data Day {
  entrants: Int,
  planned_per_1000: Int,
  fast_pace: Int,
  tallies: List<Tally>,
  stands: List<Stand>,
  now: Int,
}

// ## Runners, who are known by their place in the field

fn Day.count_runners(self, is_one: fn(Int) -> Bool) -> Int {
  List.filled_by(@entrants, index => index + 1).count(is_one)
}

fn Day.is_counted(self, runner: Int, km: Int, at: Int) -> Bool {
  @tallies.any(it => it.km >= km and it.at <= at and it.passed >= runner)
}

// A runner has dropped out if a marker has made its last count, and neither it nor any further on
// has seen them.
fn Day.field(self) -> Int {
  @count_runners(runner => {
    @tallies.all(it => not it.is_last or @is_counted(runner, it.km, Int.max_value()))
  })
}

// Whether the runner was likely past the marker at the time `top / bottom`.
fn Day.had_passed_marker(self, runner: Int, marker: Int, top: Int, bottom: Int) -> Bool {
  if @is_counted(runner, marker, top / bottom) { return true }

  own = @tallies.filter(it => it.km == marker)
  next = own.filter(it => it.passed >= runner).min_by(it => (it.at, it.passed)) else return false
  previous = own.filter(it => it.passed < runner).max_by(it => (it.at, it.passed))
  (ahead, since) = (previous?.passed else 0, previous?.at else 0)
  from = if ahead == 0 { max(since, marker * @fast_pace) } else { since }
  if from >= next.at { return false }

  // Those whom one count added came through at equal intervals.
  group = next.passed - ahead
  (from * group + (runner - ahead) * (next.at - from)) * bottom <= top * group
}

fn Day.is_likely_past(self, runner: Int, km: Int, at: Int) -> Bool {
  if @is_counted(runner, km, at) { return true }
  if at < 0 { return false }

  for marker in reverse 1..=km {
    if @tallies.any(it => it.km == marker) {
      return @had_passed_marker(runner, marker, at * marker, km)
    }
  }

  has_start_marker = @tallies.any(it => it.km == 0)
  if km == 0 and has_start_marker and @had_passed_marker(runner, 0, at, 1) { return true }

  first = @tallies.map(it => it.km).filter(marker => marker > 0).min() else return false
  ahead = @count_runners(other => @had_passed_marker(other, first, at, 1))
  if runner <= ahead { return true }

  started = @count_runners(other => not has_start_marker or @had_passed_marker(other, 0, at, 1))
  if runner > started { return false }

  // The rest stand at equal distances, from the start to the marker or to the leaders. These
  // distances are in minutes at the fast pace.
  front = if ahead > 0 { first * @fast_pace } else { min(first * @fast_pace, at) }
  front > 0 and front * (started - runner) >= km * @fast_pace * (started - ahead)
}

fn Day.passed(self, km: Int, at: Int, is_certain: Bool) -> Int {
  @count_runners(runner => {
    if is_certain { @is_counted(runner, km, at) } else { @is_likely_past(runner, km, at) }
  })
}

// Follows someone who leaves the marker as it's counted, to see if more have got there first.
fn Day.is_low(self, tally: Tally) -> Bool {
  var at = tally.at
  for km in (tally.km + 1)..=6 {
    at += @fast_pace
    if @tallies.any(it => it.km == km and it.at < at and it.passed > tally.passed) { return true }
  }

  false
}

fn Day.soonest_arrival(self, runner: Int, km: Int, pace: Int) -> Int {
  believed = @tallies.filter(it => not @is_low(it))
  var at = km * pace
  while believed.any(
    it => it.km <= km and it.passed < runner and at - (km - it.km) * pace < it.at
  ) {
    at += 1
  }

  at
}

// ## Use

// Thousandths of a case, for that many runners.
data Use { thousandths: Int, runners: Int }

fn Use.covers(self, cases: Int, runners: Int) -> Bool {
  cases * 1_000 * @runners >= @thousandths * runners
}

fn Use.cases_for(self, runners: Int) -> Int {
  var cases = 0
  while not @covers(cases, runners) { cases += 1 }
  cases
}

fn Day.expected_per_1000(self, km: Int) -> Int {
  for earlier_km in reverse 0..km {
    uses = @stands.filter(it => it.km == earlier_km).filter_map(earlier => {
      word = try earlier.latest
      served = @passed(earlier_km, word.at, is_certain: false)
      if served * 4 < @entrants { return none }
      use = @use_at(earlier, is_certain: false)
      some(use.thousandths.ceil_div(use.runners))
    })

    if uses.max() is some(heaviest) { return max(heaviest, @planned_per_1000) }
  }

  @planned_per_1000
}

fn Day.served(self, stand: Stand, word: Word?, is_certain: Bool) -> Int {
  @passed(stand.km, word?.at else return 0, is_certain)
}

fn Day.use_by(self, stand: Stand, word: Word?, is_certain: Bool) -> Use {
  var seen = Use {
    thousandths: (word?.opened else 0) * 1_000,
    runners: @served(stand, word, is_certain),
  }

  expected = @expected_per_1000(stand.km)
  while seen.runners * 4 < @entrants {
    seen = Use { thousandths: seen.thousandths + expected, runners: seen.runners + 1 }
  }

  seen
}

fn Day.use_at(self, stand: Stand, is_certain: Bool) -> Use {
  var most = @use_by(stand, stand.latest, is_certain)
  for lull in stand.lulls {
    then = @use_by(stand, lull.after, is_certain)
    came = @passed(stand.km, lull.until, is_certain: false) - @served(stand, lull.after, is_certain)
    wanted = (lull.after?.opened else 0) + then.cases_for(came)
    if wanted == 0 or wanted < lull.supply { continue }
    if then.thousandths * most.runners > most.thousandths * then.runners { most = then }
  }

  most
}

// ## The forecast

data Figures {
  to_come: Int,
  has_crowd_passed: Bool,
  needed: Int,
  short: Int,
  spare: Int,
  dry_at: Moment?,
}

// Those who have come since the last report, and likely found nothing until a restock.
fn Day.gone_without(self, stand: Stand) -> Set<Int> {
  (likely, served) = (@use_at(stand, false), @served(stand, stand.latest, false))
  var missed = Set<Int>()
  for runner in (served + 1)..=@entrants {
    for lull in stand.lulls {
      left = lull.supply - (stand.latest?.opened else 0)
      if left < 0 or not @is_likely_past(runner, stand.km, lull.until) { continue }
      if likely.covers(left, runner - served - missed.size) { continue }
      missed.add(runner)
      break
    }
  }

  missed
}

// The cases for everyone since the station's last report. Only a guess says who went without.
fn Day.to_keep(self, stand: Stand, is_certain: Bool) -> Int {
  missed = if is_certain { 0 } else { @gone_without(stand).size }
  @use_at(stand, is_certain).cases_for(@field() - @served(stand, stand.latest, is_certain) - missed)
}

fn Day.dry_at(self, stand: Stand, extra: Int) -> Moment? {
  if @passed(stand.km, @now, is_certain: false) >= @field() { return none }

  (likely, served) = (@use_at(stand, false), @served(stand, stand.latest, false))
  missed = @gone_without(stand).size
  for runner in (served + missed + 1)..=@field() {
    if not likely.covers(stand.on_hand + extra, runner - served - missed) {
      return minute(@soonest_arrival(runner, stand.km, @fast_pace))
    }
  }

  none
}

fn Day.figures(self, stand: Stand, extra: Int) -> Figures {
  to_come = max(@field() - @passed(stand.km, @now, is_certain: false), 0)
  needed = @use_at(stand, is_certain: false).cases_for(to_come)
  Figures {
    to_come,
    has_crowd_passed: @passed(stand.km, @now, is_certain: true) * 2 >= @field(),
    needed,
    short: (@to_keep(stand, is_certain: false) - stand.on_hand).clamp(0, needed),
    spare: max(stand.on_hand - max(@to_keep(stand, false), @to_keep(stand, true)), 0),
    dry_at: @dry_at(stand, extra),
  }
}

// ## The comparison

// It keeps only to what holds of all saved rows. So markers may disagree with each other, counts
// may tie or beat the fast pace, and stations may share a spot or report before the gun.
fn random_day(edit rng: random.Rng) -> Day {
  (entrants, now) = (1 + rng.below(30), rng.below(30))
  var tallies = List<Tally>(), stands = List<Stand>()
  for km in 0..=6 {
    if rng.below(2) == 0 { continue }

    var at = 0, passed = 0
    for _ in 0..=rng.below(4) {
      at += rng.below(now - at + 1)
      if rng.below(3) > 0 { passed += rng.below(entrants - passed + 1) }
      tallies.push(Tally { km, at, passed, is_last: passed * 2 >= entrants and rng.below(8) == 0 })
    }
  }

  for _ in 0..4 {
    latest = Word { at: rng.below(now + 2) - 1, opened: rng.below(20) }
    lulls = List.filled_by(rng.below(3), _ => {
      word = Word { at: rng.below(latest.at + 2) - 1, opened: rng.below(latest.opened + 1) }
      Lull {
        after: if rng.below(4) > 0 { some(word) } else { none },
        until: word.at + rng.below(now - word.at + 1),
        supply: word.opened + rng.below(2) * rng.below(10),
      }
    })

    stands.push(Stand {
      km: rng.below(7),
      on_hand: rng.below(30),
      latest: if rng.below(4) > 0 { latest } else { none },
      lulls,
    })
  }

  rng.shuffle(edit tallies)
  (planned_per_1000, fast_pace) = (1 + rng.below(1_500), 1 + rng.below(4))
  Day { entrants, planned_per_1000, fast_pace, tallies, stands, now }
}

fn Day.course(self) -> Course {
  race = Race {
    ..samples.course_with([]).race,
    runners: @entrants,
    planned_cases_per_1000_runners: @planned_per_1000,
    fast_seconds_per_km: @fast_pace * 60,
  }

  counts =
    @tallies.map(it => Count { ..count_at(it.km * 1_000, it.at, it.passed), is_last: it.is_last })

  Course { race, counts }
}

fn Stand.station(self) -> Station {
  var station = station_at(@km, @on_hand, @latest.map(word => opened_by(word.at, word.opened)))
  station.log.dry_spells = @lulls.map(lull => DrySpell {
    after: lull.after.map(word => opened_by(word.at, word.opened)),
    until: minute(lull.until),
    supply: lull.supply,
  })

  station
}

test "the field, and who has passed each point, are as the model has them" (seed: u64) {
  var rng = random.new(seed)
  for _ in 0..20 {
    day = random_day(edit rng)
    (course, km, at) = (day.course(), rng.below(7), rng.below(day.now + 2) - 1)
    expect course.runners_in_race() == day.field()
    expect course.counted_past(km * 1_000, minute(at)) == day.passed(km, at, is_certain: true)
    for view in [course, course.near(km * 1_000)] {
      expect view.likely_past(km * 1_000, minute(at)) == day.passed(km, at, is_certain: false)
    }
  }
}

test "when each runner can reach each point, at any pace, is as the model has it" (seed: u64) {
  var rng = random.new(seed)
  for _ in 0..20 {
    day = random_day(edit rng)
    (runner, km, pace) = (1 + rng.below(day.entrants), rng.below(7), day.fast_pace + rng.below(4))
    expect Timetable(day.course()).arrival(runner, km * 1_000, pace * 60)
      == minute(day.soonest_arrival(runner, km, pace))
  }
}

test "each station's need, leftovers and dry time are the model's" (seed: u64) {
  var rng = random.new(seed)
  for _ in 0..10 {
    day = random_day(edit rng)
    (course, extra) = (day.course(), rng.below(5))
    for at, seen in forecast.project(course, day.stands.map(it => it.station()), minute(day.now)) {
      expect day.figures(day.stands[at], extra) == Figures {
        to_come: seen.runners_to_come,
        has_crowd_passed: seen.has_crowd_passed,
        needed: seen.cases_needed(),
        short: seen.cases_short(),
        spare: seen.cases_spare(),
        dry_at: seen.runs_dry_at(Timetable(course), extra),
      }
    }
  }
}
