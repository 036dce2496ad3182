// Plays whole hot marathons, a minute at a time, and judges the plans by what happens to the
// runners. It knows where each runner really is, while the plans only see counts and reports.
import random
import ./course { Count }
import ./dispatch { Board, Facts, Trip }
import ./move { Move, Order }
import ./planner
import ./report { Event }
import ./routing { Closure, Leg, Road }
import ./samples {
  closed, count_at, course_with, depot_at, minute, opened_by, road_between, station_at, van_at,
}
import ./site { Depot }
import ./stock { Stock }
import ./units { Cases, MoveId, RoadId, StationId }

// ## What really happens

// None of them is at a marker.
const station_kms = [3, 8, 13, 18, 23, 28, 33, 38]

// The chief only learns of the closure at that minute.
data Notice { minute: Int, closure: Closure }

// The defaults are the race that the planner was tuned on. Thirst grows along its course, so 450
// cases each is enough in all, but too few for the last three stations.
data Setting {
  van_count: Int,
  delivered: List<Int> = [450, 450, 450, 450, 450, 450, 450, 450],
  cases_per_1000: List<Int> = [25, 30, 35, 40, 45, 50, 55, 60],
  first_seconds_per_km: Int = 270,
  last_seconds_per_km: Int = 510,
  dropouts_per_km: Int = 0,
  minutes_between_reports: Int = 5,
  side_roads: List<Road> = [],
  notices: List<Notice> = [],
  depots: List<Depot> = [],  // which start empty
  extra_cases: Cases = 0,
}

fn Setting.runners_reaching(self, km: Int) -> Int { 10_000 - km * @dropouts_per_km }

// The field takes 15 minutes to start.
fn Setting.runners_past(self, km: Int, minutes: Int) -> Int {
  (first, last) = (km * @first_seconds_per_km, 900 + km * @last_seconds_per_km)
  all = @runners_reaching(km)
  ((minutes * 60 - first) * all / (last - first)).clamp(0, all)
}

// ## The race

// `on_table` is what's really there, while the books only learn of `opened` from a report. A
// depot has one too, where nothing is opened.
data Stand { books: Stock, on_table: Int, opened: Int = 0, missed: Int = 0 }

type Activity = idle | driving(Leg) | handling(until: Moment)

// One move, and how it went.
data Errand {
  trip: Trip,  // as it was offered
  is_offered_in_time: Bool,
  missed_before: Int,  // at its destination
  activity: Activity = :idle,
  has_had_news: Bool = false,  // of a closure
  is_between_stops: Bool = false,
  has_skipped_a_wait: Bool = false,  // by asking for directions at a closed junction on the way
  unloaded_at: Moment? = none,
  missed_meanwhile: Int = 0,
}

type Rehearsal {
  setting: Setting,
  facts: Facts,
  stands: Map<StationId, Stand> = Map(),
  errands: List<Errand> = [],  // by the move's id
  legs_driven: List<Leg> = [],
}

fn Rehearsal.new(setting: Setting) -> Rehearsal {
  vans = List.filled_by(setting.van_count, id => van_at(id, 120, "km 3"))
  roads = setting.side_roads
  var day = Rehearsal {
    setting,
    facts: Facts { now: minute(0), course: course_with([]), stations: [], roads, vans },
  }

  for at, km in station_kms {
    var books = Stock.empty()
    books.record(:delivered, setting.delivered[at])
    day.stands[StationId(km)] = Stand { books, on_table: books.on_hand }
    day.facts.stations.push(station_at(km, books.on_hand))
    day.facts.roads.push(road_between(km, "km {km}", "km {km + 5}", 8))
  }

  day.facts.depots = setting.depots
  for depot in setting.depots {
    day.stands[depot.id] = Stand { books: Stock.empty(), on_table: 0 }
  }

  day
}

fn Rehearsal.serve_runners(edit self, now: Int) {
  for at, km in station_kms {
    edit stand = @stands[StationId(km)]
    wanted = @setting.runners_past(km, now) * @setting.cases_per_1000[at] / 1_000
      - stand.opened
      - stand.missed
    opened = min(wanted, stand.on_table)
    stand.on_table -= opened
    stand.opened += opened
    stand.missed += wanted - opened
  }
}

fn Rehearsal.update_books(edit self) {
  for edit station in @facts.stations { station.on_hand = @stands[station.id].books.on_hand }
  for edit depot in @facts.depots {
    depot.on_hand = @stands[depot.id].books.on_hand
    expect depot.on_hand <= depot.fill_to
  }
}

fn Rehearsal.take_reports(edit self, now: Int) {
  for km in 5..=40 by 5 {
    passed = @setting.runners_past(km, now)
    if @facts.course.counts.any(count => count.meters == km * 1_000 and count.is_last) { continue }
    is_last = passed == @setting.runners_reaching(km)
    @facts.course.counts.push(Count { ..count_at(km * 1_000, now, passed), is_last })
  }

  for edit station in @facts.stations {
    edit stand = @stands[station.id]
    more = stand.opened - stand.books.opened
    stand.books.record(:opened, more)
    station.log.add(
      Event.of_report(opened_by(now, stand.opened), is_correction: false, stock: stand.books)
    )
  }

  @update_books()
}

fn Rehearsal.announce(edit self, closure: Closure) {
  @facts.closures.push(closure)
  for job in @facts.moves { @errands[Int(job.id)].has_had_news = true }
}

fn Rehearsal.follow_plan(edit self) {
  made = planner.plan(Board(@facts), @setting.extra_cases)
  for offer in made.moves { @order(offer.order, offer.trip, is_offered_in_time: true) }
  for offer in made.late_moves { @order(offer.order, offer.trip, is_offered_in_time: false) }
  for offer in made.sweeps { @order(offer.order, offer.trip, is_offered_in_time: false) }
}

fn Rehearsal.order(edit self, order: Order, trip: Trip, is_offered_in_time: Bool) {
  @facts.moves.push(Move(MoveId(@errands.size), order))
  missed_before = @stands[order.to_station_id].missed
  @errands.push(Errand { trip, is_offered_in_time, missed_before })
}

// Only the roads from one station to the next are ever closed, so no two lead the same way.
fn Rehearsal.leaves_closed_junction(self, leg: Leg) -> Bool {
  arms = @facts.roads.filter(it => it.from_place == leg.from_place or it.to_place == leg.from_place)
  closed_arms = arms.count(road => {
    @facts.closures.any(it => it.road_id == road.id and it.starts_at <= leg.enters_at < it.ends_at)
  })

  closed_arms >= 2
}

// At each place the driver reports in, and asks for directions again. Those places are stations',
// so the van may then set out even if it's at a closed junction.
fn Rehearsal.drive(edit self, edit job: Move) {
  (id, now) = (Int(job.id), @facts.now)
  match copy @errands[id].activity {
    :idle => {}
    :driving(leg) => {
      if now < leg.leaves_at { return }
      @facts.vans[Int(job.order.van_id)].place = leg.to_place
      @errands[id].is_between_stops = true
    }
    :handling(until) => {
      if now < until { return }
      if job.state == :loaded { return @unload(edit job) }
      @load(edit job)
      @errands[id].is_between_stops = false
      if job.state == :canceled { return }
    }
  }

  trip = Board(@facts).directions(job) else panic("the roads are all joined up")
  ahead = if job.state == :loaded { trip.to_drop_off } else { trip.to_pickup }
  @errands[id].activity = match ahead.first() {
    none => :handling(now + 5m)
    some(leg) if leg.enters_at > now => :idle
    some(leg) => {
      if @errands[id].is_between_stops and @leaves_closed_junction(leg) {
        @errands[id].has_skipped_a_wait = true
      }

      @legs_driven.push(leg)
      :driving(leg)
    }
  }
}

fn Rehearsal.load(edit self, edit job: Move) {
  board = Board(@facts)
  source = board.site(job.order.from_station_id)
  edit stand = @stands[job.order.from_station_id]
  cases = min(Int(job.order.cases), min(source.cases_spare(), stand.on_table))
  if cases == 0 { return job.cancel() }
  job.load(cases, 120, edit stand.books, source)
  stand.on_table -= cases
  @update_books()
}

fn Rehearsal.unload(edit self, edit job: Move) {
  edit stand = @stands[job.order.to_station_id]
  before = copy stand.books
  stand.on_table += job.on_board
  job.unload(job.on_board, 0, none, edit stand.books)
  if edit @facts.stations.first_where(it => it.id == job.order.to_station_id) is some(station) {
    station.log.add(Event.of_change(:restock, @facts.now, before, stand.books))
  }

  edit errand = @errands[Int(job.id)]
  errand.unloaded_at = @facts.now
  errand.missed_meanwhile = stand.missed - errand.missed_before
  @update_books()
}

fn Rehearsal.drive_vans(edit self, from: Size) {
  for at in from..@facts.moves.size {
    var job = @facts.moves[at]
    @drive(edit job)
    @facts.moves[at] = job
  }

  @facts.moves.retain(job => job.state is :ordered | :loaded)
}

fn rehearse(setting: Setting) -> Rehearsal {
  var day = Rehearsal(setting)
  for now in 1..400 {
    day.facts.now = minute(now)
    for notice in setting.notices {
      if notice.minute == now { day.announce(notice.closure) }
    }

    day.serve_runners(now)
    day.drive_vans(from: 0)
    if now % setting.minutes_between_reports == 0 {
      day.take_reports(now)
      under_way = day.facts.moves.size
      day.follow_plan()
      day.drive_vans(from: under_way)
    }
  }

  day
}

fn Rehearsal.cases_missed(self) -> List<Int> {
  station_kms.map(km => @stands[StationId(km)].missed)
}

// ## The race that the planner was tuned on

test "without vans, the last three stations run dry" {
  expect rehearse(Setting { van_count: 0 }).cases_missed() == [0, 0, 0, 0, 0, 50, 100, 150]
}

test "with a few vans that follow the plans, no runner finds an empty table" {
  day = rehearse(Setting { van_count: each(2, 4) })
  expect day.cases_missed() == [0, 0, 0, 0, 0, 0, 0, 0]
  day.expect_no_harm()
}

// ## Races that it wasn't tuned on

// How use per runner varies along the course. At any one station it's steady all day.
type Thirst = even | growing | patchy

// The early stations tend to have too much, and the late ones too little.
fn random_setting(seed: u64, thirst: Thirst) -> Setting {
  var rng = random.new(seed)
  usual = 25 + rng.below(35)
  var setting = Setting {
    van_count: 1 + rng.below(4),
    delivered: List.filled_by(8, at => usual * ((if at < 4 { 10 } else { 4 }) + rng.below(8))),
    cases_per_1000: List.filled_by(8, at => match thirst {
      :even => usual
      :growing => usual + at * 3
      :patchy => usual - 10 + rng.below(21)
    }),
    first_seconds_per_km: 240 + rng.below(60),
    last_seconds_per_km: 420 + rng.below(120),
    dropouts_per_km: rng.below(40),
    minutes_between_reports: 3 + rng.below(13),
  }

  // Each bypass skips a station, and some cut across the road out of it.
  for km in station_kms[..6] {
    var bypass = road_between(100 + km, "km {km}", "km {km + 10}", 15 + rng.below(15))
    if rng.below(2) == 0 { bypass.crosses.push(RoadId(km + 5)) }
    setting.side_roads.push(bypass)
  }

  // Some closures are known from the start, and the rest just in time for a van to get clear.
  for _ in 0..rng.below(8) {
    (road, start) = (station_kms[rng.below(7)], 31 + rng.below(200))
    closure = closed(road, start, start + 10 + rng.below(60))
    setting.notices.push(Notice { minute: if rng.below(2) == 0 { 1 } else { start - 30 }, closure })
  }

  setting
}

fn Rehearsal.expect_no_van_met_a_closure(self) {
  for leg in @legs_driven {
    road = @facts.roads.first_where(each => each.id == leg.road_id) else panic("it's on the map")
    for Notice { closure, .. } in @setting.notices {
      if closure.road_id != road.id and not road.crosses.has(closure.road_id) { continue }
      expect max(leg.enters_at, closure.starts_at) >= min(leg.leaves_at, closure.ends_at)
    }
  }
}

// The moves that were carried out, with no news of a closure on the way.
fn Rehearsal.undisturbed(self) -> List<Errand> {
  @errands.filter(errand => errand.unloaded_at is not none and not errand.has_had_news)
}

fn Rehearsal.expect_no_harm(self) {
  @expect_no_van_met_a_closure()
  for errand in @undisturbed() {
    if errand.has_skipped_a_wait {
      expect errand.unloaded_at is some(at) and at <= errand.trip.ready_at
    } else {
      expect errand.unloaded_at == errand.trip.ready_at
    }

    expect not errand.is_offered_in_time or errand.missed_meanwhile == 0
  }

  on_vans = @facts.moves.sum(job => Int(job.on_board))
  at_sites = @stands.values().sum(stand => stand.on_table + stand.opened)
  expect on_vans + at_sites == @setting.delivered.sum()

  // So a station that had enough never runs dry for having given some away.
  for at, without_vans in rehearse(Setting { ..@setting, van_count: 0 }).cases_missed() {
    expect @cases_missed()[at] <= without_vans
  }
}

test "a move offered as in time comes before the table is empty, and no station is worse off" (
  seed: u64,
  thirst: Thirst,
) {
  rehearse(random_setting(seed, thirst)).expect_no_harm()
}

// A planner that offered nothing would pass the test above.
test "over thirty races with closures and dropouts, the vans make up a third of what's lacking" {
  var timely = 0, missed = 0, missed_without_vans = 0
  for seed in 0..30 {
    setting = random_setting(u64(seed), Thirst.all[seed % 3])
    day = rehearse(setting)
    day.expect_no_harm()
    timely += day.undisturbed().count(errand => errand.is_offered_in_time)
    missed += day.cases_missed().sum()
    missed_without_vans += rehearse(Setting { ..setting, van_count: 0 }).cases_missed().sum()
  }

  expect timely >= 60
  expect missed * 3 <= missed_without_vans * 2
}

test "a driver who asks again at a station's closed junction is early, and no other is" {
  day = rehearse(random_setting(429_496_729_640, :even))
  day.expect_no_harm()
  expect day.undisturbed().any(errand => errand.unloaded_at != errand.trip.ready_at)
}

// ## Races with a depot

fn Setting.with_depot(self, km: Int, fill_to: Int) -> Setting {
  Setting { ..self, depots: [depot_at(99, "km {km}", 0, fill_to)] }
}

test "sweeps to a depot anywhere on the course do none of those harms, and never overfill it" (
  seed: u64,
  thirst: Thirst,
  stop: u8,
  fill_to: u8,
) {
  km = station_kms[stop % 8]
  rehearse(random_setting(seed, thirst).with_depot(km, 5 * Int(fill_to))).expect_no_harm()
}

// In the random races a shortage shows before any station has finished, so their vans serve it
// first, and only sweep what nobody will need.
test "when the heat only shows late on the course, sweeping ahead of it saves most of the loss" {
  setting = Setting { van_count: 3, cases_per_1000: [15, 15, 15, 45, 45, 45, 70, 70] }
  (idle, swept) = (rehearse(setting), rehearse(setting.with_depot(33, 1_000)))
  swept.expect_no_harm()
  expect swept.cases_missed().sum() * 2 < idle.cases_missed().sum()
}

// ## Races with extra cases

test "extra cases do none of those harms" (seed: u64, thirst: Thirst, extra_cases: u8) {
  rehearse(Setting { ..random_setting(seed, thirst), extra_cases }).expect_no_harm()
}
