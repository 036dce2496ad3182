import ./samples { closed, count_at, hot_day, minute, order_of, road_between }

test "a trip allows for the drive to the pickup, the loading and the unloading" {
  trip = Board(hot_day()).check(order_of(1, 5, 30, 100), may_be_late: false)
  expect trip.to_pickup[0].leaves_at == minute(70) and trip.to_drop_off[0].enters_at == minute(75)
  expect trip.ready_at == minute(100)
}

test "neither a van nor a case is promised twice" {
  var board = Board(hot_day())
  expect board.check(order_of(1, 5, 5, 1), false) fails OrderError.same_station
  expect board.check(order_of(1, 5, 30, 201), false) fails OrderError.over_capacity
  _ = board.book(order_of(1, 5, 30, 200), false)
  expect board.check(order_of(1, 5, 30, 1), false) fails OrderError.van_not_free
  expect board.check(order_of(2, 5, 30, 101), false) fails OrderError.not_spare
  _ = board.check(order_of(2, 5, 30, 100), false)
}

test "a move that would arrive after the station runs dry has to be accepted as late" {
  order = order_of(1, 5, 30, 100)
  just = Board(Facts { ..hot_day(), closures: [closed(2, 0, 95)] })
  expect just.check(order, may_be_late: false).ready_at == minute(120)

  late = Board(Facts { ..hot_day(), closures: [closed(2, 0, 96)] })
  expect late.check(order, may_be_late: false) fails OrderError.too_late
  expect late.check(order, may_be_late: true).ready_at == minute(121)
  expect Board(Facts { ..hot_day(), roads: [] }).check(order, true) fails OrderError.no_route
}

fn with_order(cases: Load) -> Facts {
  Facts { ..hot_day(), moves: [Move(MoveId(1), order_of(1, 5, 30, cases))] }
}

fn gap_at_30(facts: Facts) -> Gap? {
  board = Board(facts)
  board.gap_before_dry(board.outlook(StationId(30)))
}

test "a load that comes in time narrows the gap, and puts off the deadline" {
  var facts = with_order(60)
  facts.course.counts.push(count_at(5_000, 50, 9_000))
  expect gap_at_30(facts) == Gap { cases: 40, deadline: minute(150) }
  expect gap_at_30(with_order(100)) is none
}

test "a station doesn't count on a van that's held up, has broken down or will find less to load" {
  whole_gap = Gap { cases: 100, deadline: minute(120) }
  expect gap_at_30(Facts { ..with_order(100), closures: [closed(2, 0, 200)] }) == whole_gap

  var broken = with_order(100)
  broken.vans[0].is_in_service = false
  expect gap_at_30(broken) == whole_gap

  var depleted = with_order(100)
  depleted.stations[0].on_hand = 30
  expect gap_at_30(depleted)?.cases == 70
}

fn is_shown_in_time(facts: Facts) -> List<Bool> {
  board = Board(facts)
  facts.moves.map(job => board.progress(job).is_in_time)
}

test "a station that isn't short has no use for a load after its last runner" {
  var facts = hot_day()
  facts.stations[1].on_hand = 400
  order = order_of(1, 5, 30, 100)

  // The last runner passes at minute 300, and the load is ready at 80 plus this road's time.
  for (minutes, is_in_time) in [(220, true), (221, false), (22 * 60, false)] {
    facts.roads[1].seconds = minutes * 60
    if is_in_time {
      _ = Board(facts).check(order, may_be_late: false)
    } else {
      expect Board(facts).check(order, may_be_late: false) fails OrderError.too_late
    }

    expect is_shown_in_time(Facts { ..facts, moves: [Move(MoveId(1), order)] }) == [is_in_time]
  }
}

test "a van isn't in time just because another has closed the gap" {
  var facts = with_order(100)
  facts.moves.push(Move(MoveId(2), order_of(2, 5, 30, 100)))
  expect is_shown_in_time(facts) == [true, true]

  facts.vans[1].place = "far"
  facts.roads.push(road_between(3, "far", "km 5", 22 * 60))
  expect is_shown_in_time(facts) == [true, false]
}

test "a load doesn't put off a deadline that it misses, and one that's just in time does" {
  var facts = with_order(60)
  facts.course.counts.push(count_at(5_000, 50, 9_000))
  expect gap_at_30(Facts { ..facts, closures: [closed(2, 0, 95)] })?.deadline == minute(150)

  late = Facts { ..facts, closures: [closed(2, 0, 96)] }
  expect gap_at_30(late) == Gap { cases: 100, deadline: minute(120) }
  expect is_shown_in_time(late) == [false]
}
