// Values that the core's tests share.
import ./course { Count, Course }
import ./dispatch { Facts, Van }
import ./forecast { Station }
import ./move { Order }
import ./race { Race }
import ./report { Event, Log, Report }
import ./routing { Closure, Road }
import ./site { Depot }
import ./units { Cases, Load, Meters, RoadId, Runners, StationId, VanId }

// That many minutes after the gun.
pub fn minute(n: Int) -> Moment { Moment.epoch() + n * 1m }

pub fn count_at(meters: Meters, minutes: Int, passed: Runners) -> Count {
  Count { meters, at: minute(minutes), passed }
}

// Each station is planned to use 400 cases for 10,000 runners, who take 4 to 10 minutes for a km.
pub fn course_with(counts: [Count]) -> Course {
  race = Race {
    starts_at: minute(0),
    runners: 10_000,
    planned_cases_per_1000_runners: 40,
    fast_seconds_per_km: 240,
    slow_seconds_per_km: 600,
    handling_seconds: 300,
  }

  Course { race, counts }
}

pub fn two_markers() -> Course {
  course_with([count_at(10_000, 50, 1_000), count_at(5_000, 50, 6_000), count_at(5_000, 30, 2_000)])
}

// Its id is its kilometer, and its place is named after that, as in "km 5".
pub fn station_at(km: Int, on_hand: Cases, last_report: Report? = none) -> Station {
  log = Log { last: last_report }
  Station { id: StationId(km), meters: km * 1_000, place: "km {km}", on_hand, log }
}

pub fn depot_at(id: Int, place: Str, on_hand: Cases, fill_to: Cases = 0) -> Depot {
  Depot { id: StationId(id), place, fill_to, on_hand }
}

pub fn opened_by(minutes: Int, opened: Cases) -> Report { Report { at: minute(minutes), opened } }

// In these events, `supply` is all of the cases that the station has had until then.
pub fn reported(minutes: Int, opened: Cases, supply: Cases) -> Event {
  Event { kind: :report, at: minute(minutes), supply, opened }
}

pub fn corrected(minutes: Int, opened: Cases, supply: Cases) -> Event {
  Event { ..reported(minutes, opened, supply), kind: :correction }
}

pub fn restocked(minutes: Int, supply: Cases) -> Event {
  Event { kind: :restock, at: minute(minutes), supply }
}

pub fn log_after(events: [Event]) -> Log { report.replay(Log {}, events) }

pub fn road_between(id: Int, from_place: Str, to_place: Str, minutes: Int) -> Road {
  Road { id: RoadId(id), from_place, to_place, seconds: minutes * 60 }
}

pub fn closed(road: Int, from_minute: Int, to_minute: Int) -> Closure {
  Closure { road_id: RoadId(road), starts_at: minute(from_minute), ends_at: minute(to_minute) }
}

pub fn order_of(van: Int, from_km: Int, to_km: Int, cases: Load) -> Order {
  Order {
    van_id: VanId(van),
    from_station_id: StationId(from_km),
    to_station_id: StationId(to_km),
    cases,
  }
}

pub fn van_at(id: Int, capacity: Load, place: Str) -> Van { Van { id: VanId(id), capacity, place } }

// An hour in, everyone has passed km 5, which has 300 cases left. Km 30 lacks 100, and could run
// dry at minute 120. Either van can have cases ready there at minute 100.
pub fn hot_day() -> Facts {
  Facts {
    now: minute(60),
    course: course_with([count_at(5_000, 55, 10_000)]),
    stations: [station_at(5, 300, opened_by(60, 400)), station_at(30, 300)],
    roads: [road_between(1, "depot", "km 5", 10), road_between(2, "km 5", "km 30", 20)],
    vans: [van_at(1, 200, "depot"), van_at(2, 200, "depot")],
  }
}
