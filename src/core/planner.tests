import random
import ./dispatch { Facts }
import ./move { Move }
import ./samples {
  closed, count_at, course_with, depot_at, hot_day, minute, opened_by, order_of, road_between,
  station_at, van_at,
}
import ./units { MoveId }

fn orders(suggestions: [Suggestion]) -> List<Order> { suggestions.map(each => each.order) }

fn reasons(facts: Facts) -> List<Obstacle> { plan(Board(facts)).unmet.map(each => each.reason) }

test "a shortage is met by the nearest van that can carry all of it" {
  vans = [van_at(1, 200, "depot"), van_at(2, 50, "km 5"), van_at(3, 100, "km 5")]
  made = plan(Board(Facts { ..hot_day(), vans }))
  expect orders(made.moves) == [order_of(3, 5, 30, 100)]
  expect made.late_moves.is_empty() and made.unmet.is_empty()
}

test "a van goes full, but only from a station that has seen its last runner" {
  expect orders(plan(Board(hot_day())).moves) == [order_of(1, 5, 30, 200)]

  course = course_with([count_at(5_000, 55, 9_000)])
  stations = [station_at(5, 300, opened_by(60, 360)), station_at(30, 300)]
  made = plan(Board(Facts { ..hot_day(), course, stations }))
  expect orders(made.moves) == [order_of(1, 5, 30, 100)]
}

test "a few cases that are near only get a van that has nothing better to do" {
  var facts = Facts { ..hot_day(), closures: [closed(2, 0, 100)] }
  facts.stations.push(station_at(4, 10, opened_by(60, 400)))
  facts.roads += [road_between(3, "depot", "km 4", 1), road_between(4, "km 4", "km 30", 45)]
  made = plan(Board(facts))
  expect orders(made.moves).is_empty() and orders(made.late_moves) == [order_of(1, 5, 30, 200)]

  facts.stations[0].on_hand = 0
  expect orders(plan(Board(facts)).moves) == [order_of(1, 4, 30, 10)]
}

test "small vans share a shortage" {
  made = plan(Board(Facts { ..hot_day(), vans: [van_at(1, 30, "depot"), van_at(2, 60, "depot")] }))
  expect orders(made.moves) == [order_of(2, 5, 30, 60), order_of(1, 5, 30, 30)]
  expect made.unmet == [Unmet { station_id: StationId(30), cases: 10, reason: :no_free_van }]
}

test "the station that would run dry first gets the scarce cases" {
  var facts = Facts { ..hot_day(), vans: [van_at(1, 300, "depot"), van_at(2, 300, "depot")] }
  facts.stations.push(station_at(26, 150))
  facts.roads.push(road_between(3, "km 5", "km 26", 20))
  expect orders(plan(Board(facts)).moves) == [order_of(1, 5, 26, 250), order_of(2, 5, 30, 50)]
  expect reasons(facts) == [:no_leftovers]
}

test "a move that a closure makes late is offered apart, and only while runners remain" {
  made = plan(Board(Facts { ..hot_day(), closures: [closed(2, 0, 275)] }))
  expect made.moves.is_empty() and orders(made.late_moves) == [order_of(1, 5, 30, 200)]
  expect reasons(Facts { ..hot_day(), closures: [closed(2, 0, 276)] }) == [:out_of_reach]
}

test "nothing is taken from ahead of the crowd, or sent backward" {
  early = [station_at(5, 900), station_at(30, 300)]
  expect reasons(Facts { ..hot_day(), course: course_with([]), stations: early }) == [:no_leftovers]

  course = course_with([count_at(5_000, 59, 6_000), count_at(30_000, 59, 6_000)])
  stations = [station_at(5, 0, opened_by(60, 240)), station_at(30, 900, opened_by(60, 240))]
  expect reasons(Facts { ..hot_day(), course, stations }) == [:no_leftovers]
}

type Advantage = sooner | larger_load | smaller_van

test "a station's leftovers go before a depot's cases, but only if all else is equal" {
  // The first van is at the depot, and the second at km 5. Each is 20 minutes from km 30.
  var facts = Facts { ..hot_day(), depots: [depot_at(99, "depot", 500)] }
  facts.vans[1].place = "km 5"
  facts.roads.push(road_between(3, "depot", "km 30", 20))
  expect orders(plan(Board(facts)).moves) == [order_of(2, 5, 30, 200)]

  match each(Advantage.all) {
    :sooner => facts.roads[2].seconds -= 1
    :larger_load => facts.stations[0].on_hand = 99
    :smaller_van => facts.vans[0].capacity = 199
  }

  expect orders(plan(Board(facts)).moves) == [order_of(1, 99, 30, 100)]
}

test "a depot makes a late move too, and counts as a source of what's unmet" {
  var facts = Facts { ..hot_day(), depots: [depot_at(99, "depot", 60)] }
  facts.stations[0].on_hand = 0
  late = Facts { ..facts, closures: [closed(2, 0, 275)] }
  expect orders(plan(Board(late)).late_moves) == [order_of(1, 99, 30, 60)]
  expect reasons(late) == [:no_leftovers]
  expect reasons(Facts { ..facts, closures: [closed(2, 0, 276)] }) == [:out_of_reach]
  expect reasons(Facts { ..facts, vans: [] }) == [:no_free_van]
}

test "an empty race has an empty plan" {
  made = plan(Board(Facts { ..hot_day(), stations: [], roads: [], vans: [] }))
  expect made == Plan { moves: [], late_moves: [], unmet: [] }
}

// ## Extra cases

// Km 5 still has runners to come, so its vans aren't filled up. It needs 40 of its cases.
fn day_with_spare(cases: Int) -> Facts {
  Facts {
    ..hot_day(),
    course: course_with([count_at(5_000, 55, 9_000)]),
    stations: [station_at(5, 40 + cases, opened_by(60, 360)), station_at(30, 300)],
  }
}

fn loads(facts: Facts, extra_cases: Cases) -> List<Int> {
  made = plan(Board(facts), extra_cases)
  (made.moves + made.late_moves).map(each => Int(each.order.cases))
}

test "a move carries the extra as far as its van's capacity goes" {
  for (extra, cases) in [(0, 100), (1, 101), (99, 199), (100, 200), (1_000_000_000, 200)] {
    expect loads(day_with_spare(300), extra) == [cases]
  }
}

test "the extra is never what a station's runners need, or more than a depot has" {
  (spare, cases) = each((60, 60), (100, 100), (119, 119), (120, 120), (121, 120))
  expect loads(day_with_spare(spare), 20) == [cases]
  expect loads(Facts { ..day_with_spare(0), depots: [depot_at(99, "depot", spare)] }, 20) == [cases]
}

test "the extra takes nothing that's promised to a move under way" {
  var facts = Facts { ..day_with_spare(160), depots: [depot_at(99, "depot", 0, fill_to: 50)] }
  facts.moves.push(Move(MoveId(1), order_of(2, 5, 99, 50)))
  expect loads(facts, 20) == [110]
}

test "the extra takes nothing from another move, and the more urgent gets it first" {
  (spare, expected) = each((150, [50, 100]), (160, [60, 100]), (180, [70, 110]), (200, [70, 120]))
  var facts = day_with_spare(spare)
  facts.stations.push(station_at(26, 350))
  facts.roads.push(road_between(3, "km 5", "km 26", 20))
  expect loads(facts, 20) == expected
}

test "what the extra takes is no longer there for a shortage that's unmet" {
  var facts = Facts { ..day_with_spare(120), vans: [van_at(1, 200, "depot")] }
  facts.stations.push(station_at(35, 390))
  expect reasons(facts) == [:no_free_van]
  expect plan(Board(facts), 20).unmet
    == [Unmet { station_id: StationId(35), cases: 10, reason: :no_leftovers }]
}

test "a move's deadline allows for the extra that an earlier one brings" {
  // A van that's held up will bring 90 of the 100, but long after km 30 could run dry. Km 5 has too
  // few for a timely load, and the yard is too far until km 5's cases have put the deadline off.
  var facts = day_with_spare(40)
  facts.course.counts += [count_at(5_000, 25, 7_600), count_at(5_000, 35, 8_000)]
  facts.depots = [depot_at(98, "barn", 90), depot_at(99, "yard", 500)]
  facts.roads += [road_between(3, "barn", "km 30", 200), road_between(4, "yard", "km 30", 51)]
  facts.vans = [van_at(1, 200, "km 5"), van_at(2, 200, "yard"), van_at(3, 200, "barn")]
  facts.moves.push(Move(MoveId(1), order_of(3, 98, 30, 90)))

  (extra, deadline) = each((0, 125), (20, 135))
  moves = plan(Board(facts), extra).moves
  expect orders(moves) == [order_of(1, 5, 30, 10 + extra), order_of(2, 99, 30, 90 + extra)]
  expect moves.map(move => move.deadline) == [minute(120), minute(deadline)]
}

// ## Random days

// Eight stations 5 km apart, with the crowd somewhere among the first four, an hour in.
fn random_day(seed: u64) -> Facts {
  var rng = random.new(seed)
  var facts = Facts { now: minute(60), course: course_with([]), stations: [], roads: [], vans: [] }
  var passed = 10_000
  for km in 5..=40 by 5 {
    passed = if km > 20 { 0 } else { passed - rng.below(2_500) }
    facts.course.counts.push(count_at(km * 1_000, 60, passed))
    facts.stations.push(
      station_at(km, rng.below(600), opened_by(60, passed * (20 + rng.below(50)) / 1_000))
    )
  }

  places = facts.stations.map(station => station.place)
  for id in 0..14 {
    facts.roads.push(
      road_between(id, places[rng.below(8)], places[rng.below(8)], 1 + rng.below(30))
    )
    start = rng.below(120)
    facts.closures.push(closed(rng.below(14), start, start + 1 + rng.below(90)))
  }

  for id in 0..5 {
    facts.vans.push(van_at(id, 1 + rng.below(300), places[rng.below(8)]))
  }

  facts
}

test "a whole plan can be ordered, harms no source, and leaves nothing more to offer" (
  seed: u64,
  extra: u8,
) {
  var facts = random_day(seed)
  made = plan(Board(facts), each(0, Int(extra)))
  all = made.moves + made.late_moves
  for at, each in all {
    expect Board(facts).check(each.order, may_be_late: at >= made.moves.size) == each.trip
    facts.moves.push(Move(MoveId(at), each.order))
  }

  // Each source can go on at the rate that it has seen, for all who haven't passed it.
  for at, station in facts.stations {
    given = orders(all).filter(it => it.from_station_id == station.id).sum(it => Int(it.cases))
    passed = facts.course.counts[at].passed
    if given > 0 and station.log.last is some(report) {
      expect (station.on_hand - given) * passed >= report.opened * (10_000 - passed)
    }
  }

  again = plan(Board(facts))
  expect again == Plan { moves: [], late_moves: [], unmet: made.unmet }
}

type Limit = all_of_it | over_capacity | not_spare

// Compares a plan with extra cases with the one without, and says what limited each move's extra.
// It asks the check for orders whether there was room for more, and does no sums of its own.
fn limits_on_extra(seed: u64, extra: Cases) -> List<Limit> {
  depots = [depot_at(99, "km 20", Int(seed % 400))]
  facts = Facts { ..random_day(seed), depots }
  (plain, made) = (plan(Board(facts), 0), plan(Board(facts), extra))
  (before, after) = (orders(plain.moves + plain.late_moves), orders(made.moves + made.late_moves))
  expect after.size == before.size

  before.map(smaller => {
    larger = after.first_where(it => it.van_id == smaller.van_id) else panic("its van has a move")
    expect larger == Order { ..smaller, cases: larger.cases }
    expect smaller.cases <= larger.cases <= smaller.cases + extra

    var others = Board(facts)
    for order in after.filter(it => it != larger) { _ = others.book(order, may_be_late: true) }
    _ = others.check(larger, may_be_late: true)
    if larger.cases == smaller.cases + extra { return Limit.all_of_it }

    _ = others.check(Order { ..larger, cases: larger.cases + 1 }, may_be_late: true) catch reason {
      return Limit.from_name(reason.name) else panic("it was refused for its size")
    }

    panic("a move got less than it could have")
  })
}

test "each move keeps its van and its ends, and gets all of the extra that could be ordered" (
  seed: u64,
  extra: u8,
) {
  _ = limits_on_extra(seed, each(Int(extra), 1_000_000_000))
}

// Days with nothing to offer would pass the test above.
test "those days meet each limit on the extra many times" {
  limits = List.filled_by(100, seed => limits_on_extra(u64(seed * 7), 20)).flat_map(day => day)
  for limit in Limit.all { expect limits.count(it => it == limit) >= 20 }
}

// ## Several vans for one shortage

// Three short stations, and depots and vans at all distances, so that some loads are in time and
// others late. Nothing is filled up, since no station has finished.
fn scattered_day(seed: u64) -> Facts {
  var rng = random.new(seed)
  counts = List.filled_by(6, at => count_at(20_000, 105 + 5 * at, 1_000 * at + rng.below(1_000)))
  var facts = Facts {
    now: minute(130),
    course: course_with(counts),
    stations: [],
    roads: [],
    vans: [],
  }

  for km in 30..33 {
    facts.stations.push(station_at(km, 20 + rng.below(200)))
    facts.roads.push(road_between(km, "km {km}", "km {km + 1}", 1 + rng.below(5)))
  }

  for id in 0..8 {
    cases = if id < 3 { 300 + rng.below(300) } else { 10 + rng.below(70) }
    minutes = if id < 3 { 10 + rng.below(30) } else { 1 + rng.below(5) }
    facts.depots.push(depot_at(id, "depot {id}", cases))
    facts.roads.push(road_between(id, "depot {id}", "km {30 + rng.below(3)}", minutes))
    facts.vans.push(van_at(id, 100 + rng.below(200), "depot {id}"))
    if rng.below(8) == 0 {
      facts.moves.push(Move(MoveId(id), order_of(id, id, 30 + rng.below(3), min(cases, 50))))
    }
  }

  facts
}

fn expect_no_station_overfilled(seed: u64) {
  var facts = scattered_day(seed)
  board = Board(facts)
  made = plan(board)
  all = orders(made.moves + made.late_moves)
  for outlook in board.outlooks {
    id = outlook.station.id
    coming =
      facts.moves.filter(job => job.order.to_station_id == id).map(job => board.progress(job))
    sent = all.filter(it => it.to_station_id == id).sum(it => Int(it.cases))
    expect sent
      <= max(outlook.cases_short() - coming.filter(it => it.is_in_time).sum(it => it.cases), 0)
  }

  // No van or case is held back that some station could still use.
  for at, order in all {
    _ = Board(facts).check(order, may_be_late: at >= made.moves.size)
    facts.moves.push(Move(MoveId(100 + at), order))
  }

  expect plan(Board(facts)) == Plan { moves: [], late_moves: [], unmet: made.unmet }
}

test "no station is sent more than it's short, and nothing is left that one could use" (seed: u64) {
  expect_no_station_overfilled(seed)
}

test "the load that's ready last is dropped before another is cut, and its van goes elsewhere" {
  // Km 30 lacks 300. Vans 4 and 5 would bring 290 late, and van 1 the rest. Its 10 then keep the
  // table stocked until vans 2 and 3 can be there.
  facts = Facts {
    now: minute(130),
    course: course_with([count_at(20_000, 105, 2_500), count_at(20_000, 130, 2_700)]),
    stations: [station_at(30, 100), station_at(31, 300)],
    depots: [depot_at(98, "near", 60), depot_at(99, "far", 390)],
    roads: [
      road_between(1, "near", "km 30", 1),
      road_between(2, "far", "km 30", 25),
      road_between(3, "km 30", "km 31", 60),
      road_between(4, "garage", "far", 20),
      road_between(5, "barn", "far", 25),
    ],
    vans: [
      van_at(1, 130, "near"),
      van_at(2, 100, "far"),
      van_at(3, 100, "far"),
      van_at(4, 150, "garage"),
      van_at(5, 140, "barn"),
    ],
  }

  made = plan(Board(facts))
  expect orders(made.moves)
    == [order_of(1, 98, 30, 10), order_of(2, 99, 30, 100), order_of(3, 99, 30, 100)]
  expect orders(made.late_moves) == [order_of(4, 99, 30, 90), order_of(5, 99, 31, 100)]
  expect made.unmet.is_empty()
}
