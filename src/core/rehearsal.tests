// Plays a whole hot marathon, a minute at a time, and judges the plans by what happens to the
// runners. It knows where each runner really is, while the plans only see counts and reports.
import ./dispatch { Board, Facts, Trip }
import ./move { Move }
import ./planner
import ./samples { count_at, course_with, minute, opened_by, road_between, station_at, van_at }
import ./stock { Stock }
import ./units { MoveId, StationId }

// The field takes 15 minutes to start, and runs a km in 4.5 to 8.5 minutes.
fn runners_past(km: Int, minutes: Int) -> Int {
  first = km * 270
  last = 900 + km * 510
  ((minutes * 60 - first) * 10_000 / (last - first)).clamp(0, 10_000)
}

// Thirst grows along the course, from 25 cases for 1,000 runners to 60.
fn cases_wanted(km: Int, minutes: Int) -> Int { runners_past(km, minutes) * (22 + km) / 1_000 }

// None of them is at a marker.
const station_kms = [3, 8, 13, 18, 23, 28, 33, 38]

type Rehearsal {
  facts: Facts,
  stocks: Map<StationId, Stock> = Map(),
  trips: List<Trip> = [],  // by the move's id
  cases_missed: Map<StationId, Int> = Map(),
}

// Every station starts with 450 cases, which is enough in all, but too few for the last three.
fn Rehearsal.new(van_count: Int) -> Rehearsal {
  vans = List.filled_by(van_count, id => van_at(id, 120, "km 3"))
  var day = Rehearsal {
    facts: Facts { now: minute(0), course: course_with([]), stations: [], roads: [], vans },
  }

  for km in station_kms {
    day.facts.stations.push(station_at(km, 450))
    day.facts.roads.push(road_between(km, "km {km}", "km {km + 5}", 8))
    day.stocks.get_or_insert(StationId(km), Stock.empty()).record(:delivered, 450)
  }

  day
}

fn Rehearsal.serve_runners(edit self, now: Int) {
  for km in station_kms {
    edit held = @stocks[StationId(km)]
    wanted = cases_wanted(km, now) - cases_wanted(km, now - 1)
    opened = min(wanted, held.on_hand)
    held.record(:opened, opened)
    @cases_missed.get_or_insert(StationId(km), 0) += wanted - opened
  }
}

fn Rehearsal.update_books(edit self) {
  for edit station in @facts.stations { station.on_hand = @stocks[station.id].on_hand }
}

fn Rehearsal.take_reports(edit self, now: Int) {
  for km in 5..=40 by 5 {
    @facts.course.counts.push(count_at(km * 1_000, now, runners_past(km, now)))
  }

  for edit station in @facts.stations {
    station.last_report = opened_by(now, @stocks[station.id].opened)
    if station.on_hand == 0 {
      station.dry_report = station.dry_report else station.last_report
    }
  }
}

fn Rehearsal.follow_plan(edit self) {
  made = planner.plan(Board(@facts))
  for each in made.moves + made.late_moves {
    @facts.moves.push(Move(MoveId(@trips.size), each.order))
    @trips.push(each.trip)
  }
}

// Loads or unloads the van, if its directions say that it's time.
fn Rehearsal.drive(edit self, edit job: Move) {
  (order, trip) = (job.order, @trips[Int(job.id)])
  if job.state == :ordered and @facts.now >= trip.to_drop_off[0].enters_at {
    board = Board(@facts)
    outlook = board.outlook(order.from_station_id)
    cases = min(Int(order.cases), outlook.cases_spare())
    if cases == 0 { return job.cancel() }
    job.load(cases, 120, edit @stocks[order.from_station_id], outlook)
  } else if job.state == :loaded and @facts.now >= trip.ready_at {
    job.unload(job.on_board, 0, edit @stocks[order.to_station_id])
    @facts.vans[Int(order.van_id)].place = "km {Int(order.to_station_id)}"
  }

  @update_books()
}

fn rehearse(van_count: Int) -> Rehearsal {
  var day = Rehearsal(van_count)
  for now in 1..360 {
    day.facts.now = minute(now)
    day.serve_runners(now)
    day.update_books()

    for at in 0..day.facts.moves.size {
      var job = day.facts.moves[at]
      day.drive(edit job)
      day.facts.moves[at] = job
    }

    day.facts.moves.retain(job => job.state is :ordered | :loaded)
    if now % 5 == 0 {
      day.take_reports(now)
      day.follow_plan()
    }
  }

  day
}

test "without vans, the last three stations run dry" {
  expect rehearse(0).cases_missed.values() == [0, 0, 0, 0, 0, 50, 100, 150]
}

test "with a few vans that follow the plans, no runner finds an empty table" {
  expect rehearse(each(2, 4)).cases_missed.values() == [0, 0, 0, 0, 0, 0, 0, 0]
}
