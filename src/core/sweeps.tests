// Compares the plan's sweeps with those of a slow model, which tries every van, station and depot.
// It takes the forecast and each trip's time from the board, and works out the rest itself.
import random
import ./dispatch { Board, Facts }
import ./forecast
import ./move { Move, Order }
import ./planner { Plan, Sweep }
import ./samples {
  closed, count_at, course_with, depot_at, minute, opened_by, order_of, road_between, station_at,
  van_at,
}
import ./site { Depot }
import ./units { Cases, MoveId, StationId }

// Four hours in, with six stations and three depots. The ids are in no order, and the numbers are
// round, so that there are many ties.
fn random_day(seed: u64) -> Facts {
  var rng = random.new(seed)
  var facts = Facts { now: minute(240), course: course_with([]), stations: [], roads: [], vans: [] }
  var ids = List.filled_by(9, id => id)
  rng.shuffle(edit ids)

  var passed = 10_000
  for km in 5..=30 by 5 {
    if km > 10 { passed = max(passed - 2_500 * rng.below(3), 0) }
    facts.course.counts.push(count_at(km * 1_000, 240, passed))
    needed = (10_000 - passed) / 25
    on_hand = if needed == 0 { 50 * rng.below(10) } else { needed - 100 + 50 * rng.below(5) }
    var station = station_at(km, on_hand, opened_by(240, passed / 25))
    station.id = StationId(ids[km / 5 - 1])
    facts.stations.push(station)
  }

  places = facts.stations.map(station => copy station.place) + ["yard", "barn"]
  for id in ids[6..] {
    facts.depots.push(depot_at(id, places[rng.below(8)], 50 * rng.below(3), 25 * rng.below(16)))
  }

  for id in 0..12 {
    facts.roads.push(
      road_between(id, places[rng.below(8)], places[rng.below(8)], 5 + 5 * rng.below(2))
    )
    if rng.below(3) == 0 { facts.closures.push(closed(id, 240, 250 + 5 * rng.below(4))) }
  }

  for id in reverse 0..7 {
    facts.vans.push(van_at(id, 50 + 50 * rng.below(3), places[rng.below(8)]))
  }

  // One van is out of service and one isn't, and either may have an order that can't be filled.
  facts.vans[0].is_in_service = false
  for van in 5..7 {
    if rng.below(2) == 0 {
      facts.add_order(order_of(van, ids[rng.below(7)], ids[7 + rng.below(2)], 50))
    }
  }

  facts
}

fn Facts.add_order(edit self, order: Order) { @moves.push(Move(MoveId(@moves.size), order)) }

fn Facts.room(self, depot: Depot) -> Int {
  coming = @moves.filter(job => job.order.to_station_id == depot.id)
  depot.fill_to - depot.on_hand - coming.sum(job => Int(job.order.cases))
}

fn Facts.possible_sweeps(self) -> List<Sweep> {
  board = Board(self)
  var sweeps = List<Sweep>()
  for van in @vans {
    if not van.is_in_service or @moves.any(job => job.order.van_id == van.id) { continue }

    for outlook in forecast.project(@course, @stations, @now) {
      if not outlook.has_crowd_passed or outlook.runners_to_come > 0 { continue }
      promised = @moves.filter(job => job.order.from_station_id == outlook.station.id)
      spare = outlook.cases_spare() - promised.sum(job => Int(job.order.cases))

      for depot in @depots {
        cases = [Int(van.capacity), spare, @room(depot)].sorted()[0]
        if cases < van.capacity.ceil_div(2) { continue }

        order = order_of(Int(van.id), Int(outlook.station.id), Int(depot.id), cases)
        trip = board.check(order, may_be_late: false) catch reason {
          expect reason == :no_route
          continue
        }

        sweeps.push(Sweep { order, trip })
      }
    }
  }

  sweeps
}

fn slow_sweeps(take facts: Facts) -> List<Sweep> {
  var sweeps = List<Sweep>()
  loop {
    // Each sort is stable, so the last one matters most.
    ranked = facts.possible_sweeps()
      .sorted_by(each => Int(each.order.to_station_id))
      .sorted_by(each => Int(each.order.from_station_id))
      .sorted_by(each => Int(each.order.van_id))
      .sorted_by(each => each.trip.ready_at)
      .sorted_by(each => -Int(each.order.cases))
    next = ranked.first() else return sweeps
    facts.add_order(next.order)
    sweeps.push(next)
  }
}

fn expect_sweeps_by_the_rules(seed: u64, extra_cases: Cases = 0) -> Plan {
  var facts = random_day(seed)
  made = planner.plan(Board(facts), extra_cases)

  // Depots that only give leave nothing to sweep, and make no other difference.
  var only_giving = copy facts
  for edit depot in only_giving.depots { depot.fill_to = 0 }
  expect planner.plan(Board(only_giving), extra_cases) == Plan { ..made, sweeps: [] }

  for at, each in made.moves + made.late_moves {
    expect Board(facts).check(each.order, may_be_late: at >= made.moves.size) == each.trip
    facts.add_order(each.order)
  }

  expect made.sweeps == slow_sweeps(facts)
  made
}

test "a plan's sweeps are the slow model's, and change nothing else in it" (seed: u64, extra: u8) {
  _ = expect_sweeps_by_the_rules(seed, each(0, Int(extra)))
}

// Days with nothing to offer would pass the test above.
test "many of those days have several sweeps beside other moves" {
  plans = List.filled_by(100, seed => expect_sweeps_by_the_rules(u64(seed)))
  expect plans.count(made => made.sweeps.size >= 2 and not made.moves.is_empty()) >= 20
}

test "a station isn't swept until its crowd has been counted past, even if all have likely gone" {
  facts = Facts {
    now: minute(240),
    course: course_with([count_at(4_000, 50, 10_000)]),
    stations: [station_at(5, 900)],
    depots: [depot_at(99, "km 5", 0, fill_to: 500)],
    roads: [],
    vans: [van_at(1, 100, "km 5")],
  }

  outlook = Board(facts).outlooks[0]
  expect outlook.runners_to_come == 0 and outlook.cases_spare() == 500
  expect planner.plan(Board(facts)).sweeps.is_empty()
}
