// What the forecast makes of a station whose table has been empty.
import json
import keys
import random
import sql
import server/db { Schema }
import server/scenarios { move_clock, wait }
import server/test_db
import ../database
import ../main
import ./scene {
  RaceDay, add_person, bridge_day, cases_body, chief, count_at_new_marker, enter_count, hill,
  hot_day, new_id, new_marker, new_station, park, report_opened, set_race, supply, today_at,
  with_server,
}

with scenarios
with Keys, keys.KeyChecks = scene.fake_keys()

// Station 1. By 08:25, 3,000 runners had passed it, 3,800 by 08:29, 4,000 by 08:30, and 8,000 by
// 08:50.
fn set_up_park(cases: Int) {
  set_race()
  supply(new_station("Park", 5_000, add_person("ann", :captain)), cases)
  marker = new_marker(5_000)
  for (passed, at) in [(3_000, "08:25"), (3_800, "08:29"), (4_000, "08:30"), (8_000, "08:50")] {
    _ = new_id(enter_count(chief(), marker, passed, at))
  }
}

fn report_at(clock_time: Str, opened: Int, is_correction: Bool = false) {
  body = json.object()
    .put("opened", opened)
    .put("at", today_at(clock_time))
    .put("is_correction", is_correction)
    .finish()
  expect chief().post("/stations/1/reports", body).status() == 200
}

fn RaceDay.bring_to_hill(self, cases: Int) {
  order = json.object()
    .put("van_id", 1)
    .put("from_station_id", park)
    .put("to_station_id", hill)
    .put("cases", cases)
    .finish()
  id = new_id(chief().post("/moves?may_be_late=true", order))
  for step in ["load", "unload"] {
    expect @driver.client.post("/moves/{id}/{step}", cases_body(cases)).status() == 200
  }
}

fn forecast_of(field: Str) -> Int { chief().get("/forecast").int_at(field) }

test "a station whose delivery never came is short, and keeps what it then gets" {
  with_server(() => {
    set_up_park(cases: 0)
    report_at("08:50", 0)
    expect forecast_of("0.cases_short") == 80
    supply(1, 80)
    expect forecast_of("0.cases_spare") == 0
  })
}

// Of the park: its cases on hand, use for 1,000 runners, need, shortage and leftovers.
fn park_figures() -> List<Int> {
  fields = ["on_hand", "cases_per_1000_runners", "cases_needed", "cases_short", "cases_spare"]
  fields.map(field => forecast_of("0.{field}"))
}

test "a restock before a station's first report doesn't hide that its table was empty" {
  with_server(() => {
    _ = bridge_day(at_park: 100)
    count_at_new_marker(5_000, [(5_000, "09:00")])
    supply(park, 200)
    expect report_opened(chief(), park, 100).status() == 200
    expect park_figures() == [200, 40, 200, 0, 0]
  })
}

test "a first delivery that's entered late was there from the start, if there's been no report" {
  with_server(() => {
    _ = bridge_day(at_park: 0)
    count_at_new_marker(5_000, [(5_000, "09:00")])
    supply(park, 300)
    expect report_opened(chief(), park, 100).status() == 200
    expect park_figures() == [200, 20, 100, 0, 100]
  })
}

test "a delivery isn't the first just because the one before it was taken back" {
  with_server(() => {
    _ = bridge_day(at_park: 100)
    supply(park, -100)
    count_at_new_marker(5_000, [(5_000, "09:00")])
    supply(park, 200)
    expect report_opened(chief(), park, 0).status() == 200
    expect park_figures() == [200, 40, 200, 0, 0]
  })
}

type Emptying = by_write_off | reported_late | reported_at_the_wrong_time | never_reported

test "however a table came to be empty, its station keeps the use that it had before" {
  how = each(Emptying.all)
  with_server(() => {
    set_up_park(cases: 200)
    match how {
      :by_write_off => {
        report_at("08:29", 190)
        expect chief().post("/stations/1/write-offs", cases_body(10)).status() == 200
        report_at("08:50", 190)
      }
      :reported_late => {
        report_at("08:25", 150)
        report_at("08:50", 200)
      }
      :reported_at_the_wrong_time => {
        report_at("08:50", 200)
        report_at("08:30", 200, is_correction: true)
      }
      :never_reported => report_at("08:25", 150)
    }

    supply(1, 100)
    expect report_opened(chief(), 1, if how == :by_write_off { 190 } else { 200 }).status() == 200
    expect forecast_of("0.cases_per_1000_runners") == 50 and forecast_of("0.cases_spare") == 0
  })
}

test "a station that has run dry still shows the next one how hot it is" {
  with_server(() => {
    set_up_park(cases: 240)
    supply(new_station("Hill", 30_000, add_person("bo", :captain)), 600)
    for clock_time in ["08:25", "08:50"] {
      report_at(clock_time, 240)
      expect forecast_of("1.cases_short") == 200 and forecast_of("1.cases_spare") == 0
    }
  })
}

test "a shortage that a van has filled isn't offered again before the next report" {
  with_server(() => {
    (day, marker) = (hot_day(), new_marker(30_000))
    move_clock(2h)
    _ = new_id(enter_count(chief(), marker, 6_000, "10:30"))
    _ = day.captain.client.post(
      "/stations/{hill}/reports",
      `{"opened":300,"at":"2027-03-01T10:30:00Z"}`,
    )
    _ = new_id(enter_count(chief(), marker, 8_000, "10:55"))
    expect forecast_of("1.cases_short") == 100

    day.bring_to_hill(100)
    expect forecast_of("1.cases_short") == 0
    offered = chief().get("/plan")
    expect ["moves", "late_moves", "unmet"].all(list => offered.int_at("{list}.size") == 0)
  })
}

test "a database from before there were dry spells still knows when a station ran dry" {
  rows: Sql = """
    insert into race values (1, '2027-03-01T08:00:00Z', 10000, 40, 240, 600, 300);
    insert into station (name, meters, place) values ('Park', 5000, 'Park');
    insert into stock values (1, 300, 0, 0, 200, 0, 100);
    insert into report values (1, '2027-03-01T08:50:00Z', '2027-03-01T08:30:00Z', 200);
    insert into marker (meters) values (5000);
    insert into runner_count (marker_id, at, passed, is_last)
      values (1, '2027-03-01T08:30:00Z', 4000, false), (1, '2027-03-01T08:50:00Z', 8000, false)
    """
  test_db.run(main.main, database.Migrations.steps[..14], inserts: [rows], () => {
    expect forecast_of("0.cases_per_1000_runners") == 50
  })
}

// ## Against a real table

data Tally is json.Json { opened: Int, at: Moment, is_correction: Bool = false }

// What really happens at the hill, which has a marker of its own. Runners come 500 at a time.
data Table {
  day: RaceDay,
  marker: Int,
  cases_per_500: Int,
  cases: Int,
  opened: Int = 0,
  passed: Int = 0,
  unsent: Tally? = none,  // what the captain has written down
}

fn Table.cases_needed(self) -> Int { (10_000 - @passed) / 500 * @cases_per_500 }

fn Table.count_runners(self) {
  body = json.object().put("passed", @passed).finish()
  _ = new_id(chief().post("/markers/{@marker}/counts", body))
}

// The counts before and after leave no doubt about who had passed when.
fn Table.serve(edit self, groups: Int) {
  @count_runners()
  wait(1m)
  opened = min(groups * @cases_per_500, @cases)
  @cases -= opened
  @opened += opened
  @passed += groups * 500
  @count_runners()
}

fn Table.tally(self) -> Tally { Tally { opened: @opened, at: Clock.now() } }

fn Table.send(edit self, tally: Tally) {
  expect @day.captain.client.post("/stations/{hill}/reports", json.encode(tally)).status() == 200
  @unsent = none
}

fn Table.act(edit self, edit rng: random.Rng, may_report: Bool = true) {
  cases = 10 + 10 * rng.below(3)
  match if may_report { rng.below(8) } else { 5 + rng.below(3) } {
    0 | 1 => @send(@tally())
    2 => @unsent = @tally()
    3 => @send(@unsent else @tally())
    4 => {
      right = @unsent else @tally()
      @send(Tally { ..right, at: Clock.now() })
      @send(Tally { ..right, is_correction: true })
    }
    5 => {
      path = "/stations/{hill}/write-offs"
      expect @day.captain.client.post(path, cases_body(@cases)).status() == 200
      @cases = 0
    }
    6 => {
      supply(hill, cases)
      @cases += cases
    }
    else => {
      @day.bring_to_hill(cases)
      @cases += cases
    }
  }
}

// Its use is steady. It's the planned one, or a heavier one that a fair sample has shown.
fn set_up_table(edit rng: random.Rng, cases_per_500: Int) -> Table {
  day = hot_day()
  sample = if cases_per_500 == 20 { 0 } else { 5 }
  cases = sample * cases_per_500 + 20 * rng.below(4)
  supply(park, 1_000)
  supply(hill, cases - 300)
  _ = new_station("Bridge", 35_000, add_person("bo", :captain))

  move_clock(1h)  // The fast pace is at the hill now.
  var table = Table { day, marker: new_marker(30_000), cases_per_500, cases }
  table.serve(sample)
  if sample > 0 { table.send(table.tally()) }
  table
}

fn Table.expect_true_forecast(self) {
  seen = chief().get("/forecast")
  expect seen.int_at("1.cases_per_1000_runners") == @cases_per_500 * 2
  expect seen.int_at("1.cases_needed") == @cases_needed()
  expect seen.int_at("1.cases_short") == max(@cases_needed() - @cases, 0)
  expect seen.int_at("1.cases_spare") <= max(@cases - @cases_needed(), 0)

  // The bridge has seen nobody yet, and expects what the hill really uses.
  expect seen.int_at("2.cases_per_1000_runners") == @cases_per_500 * 2
}

test "whenever its table is empty or refilled, a station's use and shortage are the real ones" (
  seed: u64,
) {
  set_time_limit(5m)
  with_server(() => {
    var rng = random.new(seed)
    cases_per_500 = 20 + 10 * rng.below(3)
    var table = set_up_table(edit rng, cases_per_500)
    while table.passed < 9_000 {
      table.serve(groups: rng.below(3))
      table.act(edit rng)
      table.expect_true_forecast()
    }
  })
}

test "whatever came before a station's first report, its use and shortage are the real ones" (
  seed: u64,
) {
  set_time_limit(5m)
  with_server(() => {
    var rng = random.new(seed)
    var table = set_up_table(edit rng, cases_per_500: 20)
    for _ in 0..=rng.below(4) {
      table.serve(groups: rng.below(5))
      table.act(edit rng, may_report: false)
    }

    table.send(table.tally())
    table.expect_true_forecast()
  })
}
