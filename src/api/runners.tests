// Where the forecast has the runners, when a marker misses some or they haven't all started.
import keys
import server/scenarios
import ./scene {
  add_person, chief, clock_time, count_at_new_marker, new_depot, new_road, new_station, new_van,
  order_cases, report_at, report_opened, set_race, supply, with_server,
}

with scenarios
with Keys, keys.KeyChecks = scene.fake_keys()

// ## A stuck marker

// It's 200 minutes after the gun, and km 10 has just repeated an old total. The hill is station 1,
// and van 1 is 5 minutes from it, at depot 2.
fn stuck_marker(at_hill: Int, repeated_at: Str = "09:00") {
  set_race(gun: "05:40")
  ann = add_person("ann", :captain)
  supply(new_station("Hill", 30_000, ann), at_hill)
  supply(new_depot("Yard", 0, ann), 500)
  _ = new_van("Blue", 150, "Yard", add_person("dee", :driver))
  _ = new_road("Yard", "Hill", 5)
  count_at_new_marker(10_000, [(4_000, "06:40"), (4_000, repeated_at)])
}

fn see_crowd_at_hill() {
  count_at_new_marker(30_000, [(7_500, "08:59"), (7_600, "09:00")])
  report_at(1, "08:59", 300)
}

fn hill_runs_dry_at() -> Text { clock_time(chief().get("/forecast"), "0.runs_dry_at") }

test "a stuck marker doesn't make a van in time for a station that's already empty" {
  repeated_at = each("09:00", "08:58")
  with_server(() => {
    stuck_marker(at_hill: 300, repeated_at)
    see_crowd_at_hill()
    expect hill_runs_dry_at() == "08:59"

    offered = chief().get("/plan")
    expect offered.json_at("moves") == "[]" and offered.int_at("late_moves.0.order.cases") == 96
    expect clock_time(offered, "late_moves.0.trip.ready_at") == "09:15"
    expect order_cases(1, 2, 1, 96).text_at("code") == "too_late"

    // Nor does it hold back the last runner, who is due 300 minutes after the gun.
    expect clock_time(offered, "late_moves.0.deadline") == "10:40"
  })
}

test "a stuck marker is believed until one further on shows that it's low" {
  with_server(() => {
    stuck_marker(at_hill: 320)
    expect hill_runs_dry_at() == "10:20"
    see_crowd_at_hill()
    expect hill_runs_dry_at() == "09:00"
  })
}

test "a count is only low while the one that shows it up is saved" {
  with_server(() => {
    set_race(gun: "05:40")
    supply(new_station("Hill", 25_000, add_person("ann", :captain)), 300)
    count_at_new_marker(10_000, [(4_000, "06:40"), (4_000, "09:00")])
    count_at_new_marker(30_000, [(7_600, "09:00")])
    expect hill_runs_dry_at() == "07:40"
    expect chief().delete("/markers/2").status() == 204
    expect hill_runs_dry_at() == "10:00"
  })
}

// ## A start in waves

// The station's runners to come, use and shortage, half an hour after the gun.
fn figures_in_wave_start(meters: Int, is_start_counted: Bool) -> List<Int> {
  set_race(gun: "08:30")
  supply(new_station("Gate", meters, add_person("ann", :captain)), 200)
  if is_start_counted { count_at_new_marker(0, [(3_000, "09:00")]) }
  count_at_new_marker(5_000, [(500, "08:59")])
  expect report_opened(chief(), 1, 120).status() == 200

  seen = chief().get("/forecast")
  ["runners_to_come", "cases_per_1000_runners", "cases_short"].map(it => seen.int_at("0.{it}"))
}

test "runners who are waiting to start haven't passed any station" {
  (meters, expected) = each((0, [7_000, 40, 200]), (1_000, [7_500, 48, 280]))
  with_server(() => {
    expect figures_in_wave_start(meters, is_start_counted: true) == expected
  })
}

test "with no count at the start line, the whole field is taken to have set out" {
  with_server(() => {
    expect figures_in_wave_start(1_000, is_start_counted: false)[0] == 1_900
  })
}

fn runners_to_come() -> List<Int> {
  seen = chief().get("/forecast")
  List.filled_by(seen.int_at("size"), at => seen.int_at("{at}.runners_to_come"))
}

test "the start line's count only matters before the next marker" {
  with_server(() => {
    set_race(gun: "08:30")
    ann = add_person("ann", :captain)
    for (name, meters) in [("Gate", 2_500), ("Park", 5_000)] { _ = new_station(name, meters, ann) }
    count_at_new_marker(5_000, [(500, "08:59")])
    count_at_new_marker(0, [(3_000, "09:00")])
    expect runners_to_come() == [8_250, 9_500]
    expect chief().delete("/markers/2").status() == 204
    expect runners_to_come() == [4_750, 9_500]
  })
}
