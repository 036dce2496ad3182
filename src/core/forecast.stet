// Estimates each station's use per runner, and from that what it will lack or can spare.
import ./course { Course }
import ./report { Log, Report }
import ./timetable { Timetable, could_arrive_before }
import ./units { Cases, Meters, Place, Runners, StationId }

pub data Station {
  id: StationId,
  meters: Meters,
  place: Place,
  on_hand: Cases,  // on the books, which know nothing of the use since the last report
  log: Log = Log {},
}

// Use per runner, as an exact fraction.
pub data Rate { cases: Int, runners: Int } where cases >= 0 and runners >= 1

pub fn Rate.cases_for(self, runners: Runners) -> Int {
  // It's the least number of whole cases that's enough.
  claim (result - 1) * @runners < @cases * runners <= result * @runners

  (@cases * runners).ceil_div(@runners)
}

// How many runners the cases are enough for.
fn Rate.runners_for(self, cases: Int) -> Int {
  require cases >= 0 and @cases > 0

  cases * @runners / @cases
}

// The first runners drink little, and cases are opened before anyone arrives. So a station's own
// use only speaks for itself once it has served this many.
fn fair_sample(course: Course) -> Runners { Runners(course.race.runners.ceil_div(4)) }

// What a station had opened by some report, and for how many runners.
data Usage { opened: Cases, served: Runners }

// Tops up a sample that's too small with runners who use the expected amount.
fn Usage.rate(self, course: Course, expected_per_1000: Int) -> Rate {
  proved require expected_per_1000 >= course.race.planned_cases_per_1000_runners
  claim result.is_enough_for(course, @opened, @served)

  missing = max(fair_sample(course) - @served, 0)
  Rate {
    cases: @opened * 1_000 + expected_per_1000 * missing,
    runners: (@served + missing) * 1_000,
  }
}

// Runners between two markers may or may not have passed a station. A shortage is judged by the
// likely number, so that no van is sent in vain. Leftovers are judged by the counted number too,
// so that none is taken on a guess.
pub type Reading = likely | counted

fn usage(course: Course, meters: Meters, report: Report?, reading: Reading) -> Usage {
  made = report else return Usage { opened: 0, served: 0 }
  served = match reading {
    :likely => course.likely_past(meters, made.at)
    :counted => course.counted_past(meters, made.at)
  }

  Usage { opened: made.opened, served }
}

// A dry spell, with the use before it, and the runners who had likely come by its end.
data Spell { before: Usage, reached: Runners, supply: Int }

// Whether those runners would have taken the last case. Before the first is wanted, nobody has gone
// without.
fn Spell.empties_table(self, rate: Rate) -> Bool {
  @before.opened + rate.cases_for(runners_after(@reached, @before.served)) >= max(@supply, 1)
}

// If the report before the spell had the last case opened, the rate is no lower than that report's.
spec fn Spell.is_allowed_for(self, course: Course, rate: Rate) -> Bool {
  @before.opened < max(@supply, 1) or rate.is_enough_for(course, @before.opened, @before.served)
}

data History { latest: Usage, spells: List<Spell> }

fn history(course: Course, station: Station, reading: Reading) -> History {
  History {
    latest: usage(course, station.meters, station.log.last, reading),
    spells: station.log.dry_spells.map(spell => Spell {
      before: usage(course, station.meters, spell.after, reading),
      reached: course.likely_past(station.meters, spell.until),
      supply: spell.supply,
    }),
  }
}

// It's never lower than it was before the table was empty.
fn History.rate(self, course: Course, expected_per_1000: Int) -> Rate {
  proved require expected_per_1000 >= course.race.planned_cases_per_1000_runners
  claim result.is_enough_for(course, @latest.opened, @latest.served)
  claim every spell in @spells { spell.is_allowed_for(course, result) }

  var rate = @latest.rate(course, expected_per_1000)
  for spell in @spells {
    before = spell.before.rate(course, expected_per_1000)
    if spell.empties_table(before) { rate = higher(rate, before) }
  }

  rate
}

// What the cases on a station's books have to cover: every runner after the first `settled`.
pub data Demand { rate: Rate, settled: Runners, runners: Runners }

pub fn Demand.cases(self) -> Int { @rate.cases_for(@runners) }

pub spec fn Demand.is_met_by(self, cases: Int) -> Bool {
  cases * @rate.runners >= @rate.cases * @runners
}

fn Demand.new(rate: Rate, field: Runners, settled: Runners) -> Demand {
  Demand { rate, settled, runners: runners_after(field, settled) }
}

// The runners until the last report, and as many more as have since found the table empty before a
// restock. None of them takes anything from the cases on the books.
fn History.served_or_missed(self, rate: Rate) -> Runners {
  var settled = @latest.served
  for spell in @spells {
    left = spell.supply - @latest.opened
    if left < 0 or rate.cases == 0 { continue }
    settled = Runners(max(Int(settled), spell.reached - rate.runners_for(left)))
  }

  settled
}

fn higher(a: Rate, b: Rate) -> Rate {
  claim result.cases * a.runners >= a.cases * result.runners
  claim result.cases * b.runners >= b.cases * result.runners
  claim every course: Course, opened: Int, passed: Int {
    if a.is_enough_for(course, opened, passed) or b.is_enough_for(course, opened, passed) {
      result.is_enough_for(course, opened, passed)
    }
  }

  if i128(a.cases) * b.runners >= i128(b.cases) * a.runners { a } else { b }
}

// More may have passed than are still in the race, if some have since dropped out.
fn runners_after(field: Runners, passed: Runners) -> Runners { Runners(max(field - passed, 0)) }

pub data Outlook {
  station: Station,
  likely: Demand,
  counted: Demand,
  runners_to_come: Runners,
  has_crowd_passed: Bool,
}

// The rate is no lower than the station's use by that report, over the runners counted past it.
spec fn Rate.allows_for(self, course: Course, meters: Meters, report: Report?) -> Bool {
  match report {
    some(made) => @is_enough_for(course, made.opened, course.counted_past(meters, made.at))
    none => @is_enough_for(course, 0, 0)
  }
}

// If under a quarter of the field have passed, the rest of that quarter use what was planned.
spec fn Rate.is_enough_for(self, course: Course, opened: Int, passed: Int) -> Bool {
  opaque
  sample = max(passed, course.race.runners.ceil_div(4))
  thousandths = opened * 1_000 + course.race.planned_cases_per_1000_runners * (sample - passed)
  @cases * (sample * 1_000) >= thousandths * @runners
}

// It provides for every runner who hadn't been counted past the station by its last report, at no
// less than the use that it had seen by then, or by any report whose cases were its last.
pub spec fn Outlook.provides_for_all(self, course: Course) -> Bool {
  passed = match @station.log.last {
    some(report) => course.counted_past(@station.meters, report.at)
    none => 0
  }

  @counted.runners >= course.runners_in_race() - passed
    and @counted.rate.allows_for(course, @station.meters, @station.log.last)
    and every spell in @station.log.dry_spells {
      if spell.after is some(report) and report.opened >= max(spell.supply, 1) {
        @counted.rate.allows_for(course, @station.meters, report)
      }
    }
}

// Returns an outlook for each station, in the same order.
pub fn project(course: Course, stations: [Station], now: Moment) -> List<Outlook> {
  claim result.size == stations.size
  claim every at in 0..stations.size {
    result[at].station == stations[at] and result[at].provides_for_all(course)
  }

  // Nobody is still expected who has been counted past the station.
  claim every each in result {
    passed = course.counted_past(each.station.meters, now)
    each.runners_to_come <= max(course.runners_in_race() - passed, 0)
  }

  field = course.runners_in_race()

  // A station asks many times who had passed it, and each answer reads all the counts it's given.
  in_order = course.in_order_of_time()
  nearby = stations.map(station => in_order.near(station.meters))
  likely = List.filled_by(stations.size, at => history(nearby[at], stations[at], :likely))
  samples = fair_samples(course, stations, likely)

  List.filled_by(stations.size, at => {
    station = stations[at]
    expected = expected_use(course, samples, station)
    rate = likely[at].rate(course, expected)
    counted = history(nearby[at], station, :counted)
    Outlook {
      station,
      likely: Demand(rate, field, likely[at].served_or_missed(rate)),
      counted: Demand(counted.rate(course, expected), field, counted.latest.served),
      runners_to_come: runners_after(field, nearby[at].likely_past(station.meters, now)),
      has_crowd_passed: nearby[at].counted_past(station.meters, now) * 2 >= field,
    }
  })
}

// The use at a station that has served a fair sample.
data Sample { meters: Meters, cases_per_1000: Int }

// A station's use may rest on an earlier one's, so they're taken in the order of the course.
fn fair_samples(course: Course, stations: [Station], histories: [History]) -> List<Sample> {
  var samples = List<Sample>()
  for at in List.filled_by(stations.size, at => at).sorted_by(at => stations[at].meters) {
    if histories[at].latest.served < fair_sample(course) { continue }

    rate = histories[at].rate(course, expected_use(course, samples, stations[at]))
    samples.push(Sample { meters: stations[at].meters, cases_per_1000: rate.cases_for(1_000) })
  }

  samples
}

// Cases for 1,000 runners. Heavy use at an earlier station shows a hot day before the crowd
// arrives. Light use there shows little, since runners get thirstier as they go, so the plan is a
// floor. Of two stations at one spot, the one with the heavier use is believed.
fn expected_use(course: Course, samples: [Sample], station: Station) -> Int {
  earlier = samples.filter(sample => sample.meters < station.meters)
  nearest = earlier.max_by(sample => (sample.meters, sample.cases_per_1000))
  max(Int(course.race.planned_cases_per_1000_runners), nearest?.cases_per_1000 else 0)
}

// Whether the station would still have enough for its own runners if it gave these cases away.
pub spec fn Outlook.can_do_without(self, cases: Int) -> Bool {
  @likely.is_met_by(@station.on_hand - cases) and @counted.is_met_by(@station.on_hand - cases)
}

pub fn Outlook.cases_spare(self) -> Int {
  claim 0 <= result <= @station.on_hand
  claim every cases: Int {
    if cases > 0 { @can_do_without(cases) == (cases <= result) }
  }

  max(@station.on_hand - max(@likely.cases(), @counted.cases()), 0)
}

pub fn Outlook.cases_needed(self) -> Int { @likely.rate.cases_for(@runners_to_come) }

// Runners who have already gone by can't be served any more, however many went without.
pub fn Outlook.cases_short(self) -> Int {
  min(max(@likely.cases() - @station.on_hand, 0), @cases_needed())
}

// With `extra` more cases, the station has enough for each runner who could get there before then.
pub spec fn Outlook.lasts_until(self, course: Course, extra: Int, moment: Moment) -> Bool {
  pace = course.race.fast_seconds_per_km
  @runners_to_come == 0 or every nth in 1..=@likely.runners {
    if could_arrive_before(course, @likely.settled + nth, @station.meters, pace, moment) {
      nth * @likely.rate.cases <= (@station.on_hand + extra) * @likely.rate.runners
    }
  }
}

// When the first runner would find nothing, if the station had `extra` more cases. It's none if
// they would last.
pub fn Outlook.runs_dry_at(self, timetable: Timetable, extra: Int = 0) -> Moment? {
  require extra >= 0
  claim every moment: Moment {
    @lasts_until(timetable.course, extra, moment) == (moment <= (result else moment))
  }

  cases = @station.on_hand + extra
  if cases >= @likely.cases() or @runners_to_come == 0 { return none }

  can_serve = @likely.rate.runners_for(cases)
  pace = timetable.course.race.fast_seconds_per_km
  timetable.arrival(@likely.settled + can_serve + 1, @station.meters, pace)
}
