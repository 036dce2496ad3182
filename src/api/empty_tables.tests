// What the forecast makes of a station whose table has been empty, and of the later entries that
// change whether it was.
import keys
import sql
import tasks
import server/scenarios { move_clock }
import ./scene {
  RaceDay, Tally, bridge_day, cases_body, chief, count_at_new_marker, enter_count, hill, hot_day,
  moment_at, new_id, new_marker, new_road, order_cases, park, race_day, report_at, report_opened,
  send_tally, supply, with_old_database, with_server, write_off,
}

with scenarios
with Keys, keys.KeyChecks = scene.fake_keys()

// By 08:25, 3,000 runners had passed the park, 3,800 by 08:29, 4,000 by 08:30, and 8,000 by 08:50.
fn set_up(at_park: Int, at_hill: Int = 300) -> RaceDay {
  day = race_day(at_park, at_hill)
  counts = [(3_000, "08:25"), (3_800, "08:29"), (4_000, "08:30"), (8_000, "08:50")]
  count_at_new_marker(5_000, counts)
  day
}

fn forecast_of(field: Str) -> Int { chief().get("/forecast").int_at(field) }

// The park's use for 1,000 runners, its shortage and its leftovers, and then the hill's shortage.
fn figures() -> List<Int> {
  seen = chief().get("/forecast")
  fields = ["0.cases_per_1000_runners", "0.cases_short", "0.cases_spare", "1.cases_short"]
  fields.map(field => seen.int_at(field))
}

// ## Deliveries and restocks

test "a station whose delivery never came is short, and keeps what it then gets" {
  with_server(() => {
    _ = set_up(at_park: 0)
    report_at(park, "08:50", 0)
    expect forecast_of("0.cases_short") == 80
    supply(park, 80)
    expect forecast_of("0.cases_spare") == 0
  })
}

// Of the park: its cases on hand, use for 1,000 runners, need, shortage and leftovers.
fn park_figures() -> List<Int> {
  fields = ["on_hand", "cases_per_1000_runners", "cases_needed", "cases_short", "cases_spare"]
  fields.map(field => forecast_of("0.{field}"))
}

test "a restock before a station's first report doesn't hide that its table was empty" {
  with_server(() => {
    _ = bridge_day(at_park: 100)
    count_at_new_marker(5_000, [(5_000, "09:00")])
    supply(park, 200)
    expect report_opened(chief(), park, 100).status() == 200
    expect park_figures() == [200, 40, 200, 0, 0]
  })
}

test "a first delivery that's entered late was there from the start, if there's been no report" {
  with_server(() => {
    _ = bridge_day(at_park: 0)
    count_at_new_marker(5_000, [(5_000, "09:00")])
    supply(park, 300)
    expect report_opened(chief(), park, 100).status() == 200
    expect park_figures() == [200, 20, 100, 0, 100]
  })
}

test "a delivery isn't the first just because the one before it was taken back" {
  with_server(() => {
    _ = bridge_day(at_park: 100)
    supply(park, -100)
    count_at_new_marker(5_000, [(5_000, "09:00")])
    supply(park, 200)
    expect report_opened(chief(), park, 0).status() == 200
    expect park_figures() == [200, 40, 200, 0, 0]
  })
}

type Emptying = by_write_off | reported_late | reported_at_the_wrong_time | never_reported

test "however a table came to be empty, its station keeps the use that it had before" {
  how = each(Emptying.all)
  with_server(() => {
    _ = set_up(at_park: 200)
    match how {
      :by_write_off => {
        report_at(park, "08:29", 190)
        write_off(park, 10)
        report_at(park, "08:50", 190)
      }
      :reported_late => {
        report_at(park, "08:25", 150)
        report_at(park, "08:50", 200)
      }
      :reported_at_the_wrong_time => {
        report_at(park, "08:50", 200)
        report_at(park, "08:30", 200, is_correction: true)
      }
      :never_reported => report_at(park, "08:25", 150)
    }

    supply(park, 100)
    expect report_opened(chief(), park, if how == :by_write_off { 190 } else { 200 }).status()
      == 200
    expect forecast_of("0.cases_per_1000_runners") == 50 and forecast_of("0.cases_spare") == 0
  })
}

test "a station that has run dry still shows the next one how hot it is" {
  with_server(() => {
    _ = set_up(at_park: 240, at_hill: 600)
    for clock_time in ["08:25", "08:50"] {
      report_at(park, clock_time, 240)
      expect forecast_of("1.cases_short") == 200 and forecast_of("1.cases_spare") == 0
    }
  })
}

test "a shortage that a van has filled isn't offered again before the next report" {
  with_server(() => {
    (day, marker) = (hot_day(), new_marker(30_000))
    move_clock(2h)
    _ = new_id(enter_count(chief(), marker, 6_000, "10:30"))
    report_at(hill, "10:30", 300)
    _ = new_id(enter_count(chief(), marker, 8_000, "10:55"))
    expect forecast_of("1.cases_short") == 100

    day.bring_to_hill(100)
    expect forecast_of("1.cases_short") == 0
    offered = chief().get("/plan")
    expect ["moves", "late_moves", "unmet"].all(list => offered.int_at("{list}.size") == 0)
  })
}

// ## Write-offs

// Its use was 50 by its first report, and its second leaves it 10 cases.
fn set_up_with_10_left() {
  _ = set_up(at_park: 200)
  report_at(park, "08:25", 150)
  report_at(park, "08:50", 190)
}

test "writing off the last cases after a report shows that the table was empty" {
  amounts: List<Int> = each([10], [6, 4], [10, 0])
  with_server(() => {
    set_up_with_10_left()
    for cases in amounts { write_off(park, cases) }
    expect figures() == [50, 100, 0, 200]
    supply(park, 100)
    expect figures() == [50, 0, 0, 200]
  })
}

test "so does taking back a delivery" {
  with_server(() => {
    _ = set_up(at_park: 300)
    report_at(park, "08:25", 150)
    report_at(park, "08:50", 200)
    supply(park, -100)
    supply(park, 100)
    expect figures() == [50, 0, 0, 200]
  })
}

test "taking that write-off back undoes it, in whole or in part, until it's made again" {
  (cases, short) = each((10, 38), (1, 47))
  with_server(() => {
    set_up_with_10_left()
    write_off(park, 10)
    write_off(park, -cases)
    expect figures() == [24, short, 0, 100]
    write_off(park, cases)
    expect figures() == [50, 100, 0, 200]
  })
}

test "once anything else has been entered, taking that write-off back doesn't undo it" {
  is_delivery = each(true, false)
  with_server(() => {
    set_up_with_10_left()
    write_off(park, 10)
    if is_delivery { supply(park, 100) } else { report_at(park, "08:55", 190) }
    write_off(park, -10)
    expect figures()[0] == 50
  })
}

test "a write-off shows nothing if it leaves some cases, or if more have come since the report" {
  with_server(() => {
    set_up_with_10_left()
    write_off(park, 9)
    expect figures() == [24, 47, 0, 100]
    supply(park, 100)
    write_off(park, 101)
    expect figures() == [24, 48, 0, 100]
  })
}

test "a write-off after a late report counts just as it does before that report" {
  is_entered_first = each(true, false)
  with_server(() => {
    _ = set_up(at_park: 500)
    report_at(park, "08:25", 150)
    supply(park, 100)
    if is_entered_first { write_off(park, 410) }
    report_at(park, "08:50", 190)
    if not is_entered_first { write_off(park, 410) }
    expect figures() == [50, 100, 0, 200]
  })
}

test "a load that takes the last cases isn't a loss, as a write-off of them is" {
  (is_loaded, use, hill_short) = each((true, 40, 100), (false, 50, 200))
  with_server(() => {
    day = set_up(at_park: 500)
    report_at(park, "08:25", 150)
    _ = new_id(enter_count(chief(), 1, 10_000, "08:55"))
    report_at(park, "08:55", 400)
    van = day.add_van("Blue", 150)
    _ = new_road("Park", "Hill", 20)
    if is_loaded {
      id = new_id(order_cases(van, park, hill, 100))
      expect chief().post("/moves/{id}/load", cases_body(100)).status() == 200
    } else {
      write_off(park, 100)
    }

    expect figures() == [use, 0, 0, hill_short]
  })
}

test "a refused report or a delivery of 0 isn't an entry, so the write-off can still be undone" {
  with_server(() => {
    set_up_with_10_left()
    write_off(park, 10)
    expect figures() == [50, 100, 0, 200]
    for (at, opened, code) in [
      ("09:10", 100, "wrong_time"),
      ("08:40", 191, "old_report"),
      ("08:55", 191, "not_enough_stock"),
    ] {
      expect send_tally(chief(), park, Tally { opened, at: moment_at(at) }).text_at("code") == code
    }

    supply(park, 0)
    write_off(park, -10)
    expect figures() == [24, 38, 0, 100]
  })
}

// ## Corrections

test "a correction after a write-off shows an empty table only if it leaves no cases" {
  with_server(() => {
    set_up_with_10_left()
    write_off(park, 10)
    report_at(park, "08:50", 180, is_correction: true)
    expect figures() == [23, 35, 0, 100]
    report_at(park, "08:50", 190, is_correction: true)
    expect figures() == [50, 100, 0, 200]
  })
}

test "a report that's corrected, however often, gives the forecast that the right one would" {
  totals: List<Int> = each([200], [190, 200], [200, 20, 200])
  with_server(() => {
    _ = set_up(at_park: 200)
    report_at(park, "08:25", 150)
    for at, opened in totals { report_at(park, "08:50", opened, is_correction: at > 0) }
    supply(park, 100)
    expect report_opened(chief(), park, 200).status() == 200
    expect figures() == [50, 0, 0, 200]
  })
}

test "a mistaken report doesn't stand in for the use before the table was empty" {
  with_server(() => {
    _ = set_up(at_park: 320)
    report_at(park, "08:25", 300)
    report_at(park, "08:50", 320, is_correction: true)
    expect figures() == [40, 80, 0, 100]
  })
}

test "an earlier report that's higher than a correction is ignored while that stands" {
  with_server(() => {
    _ = set_up(at_park: 200)
    report_at(park, "08:25", 150)
    report_at(park, "08:50", 200)
    report_at(park, "08:50", 120, is_correction: true)
    expect figures() == [15, 0, 50, 100]
    report_at(park, "08:50", 200, is_correction: true)
    expect figures() == [50, 100, 0, 200]
  })
}

test "so is one that's later than a correction" {
  with_server(() => {
    _ = set_up(at_park: 100)
    report_at(park, "08:50", 90)
    report_at(park, "08:50", 95)
    report_at(park, "08:25", 100, is_correction: true)
    expect figures()[0] == 40  // As planned, since its table was empty before any other report.
    report_at(park, "08:50", 100, is_correction: true)
    expect figures()[0] == 13
  })
}

test "a mistaken report doesn't make a restock of the first delivery" {
  with_server(() => {
    _ = set_up(at_park: 0)
    report_at(park, "08:25", 0)
    supply(park, 300)
    report_at(park, "08:50", 160, is_correction: true)
    expect figures() == [20, 0, 100, 100]
  })
}

test "a correction and two losses that are sent together empty the table, in any sequence" {
  with_server(() => {
    _ = set_up(at_park: 200)
    report_at(park, "08:25", 150)
    report_at(park, "08:50", 160)
    supply(park, -5)
    _ = tasks.map_index(3, job => match job {
      0 => report_at(park, "08:50", 190, is_correction: true)
      1 => write_off(park, 3)
      else => supply(park, -2)
    })

    expect figures() == [50, 100, 0, 200]
  })
}

// ## Entries that an older release saved

// The park had 200 cases. It reported 150 opened at 08:25, and all 200 at 08:50.
fn with_old_log(steps: fn()) {
  rows: Sql = """
    insert into race values (1, '2027-03-01T08:00:00Z', 10000, 40, 240, 600, 300);
    insert into station (name, meters, place) values ('Park', 5000, 'Park'), ('Hill', 30000, 'Hill');
    insert into stock values (1, 200, 0, 0, 200, 0, 0), (2, 300, 0, 0, 0, 0, 300);
    insert into report values (1, '2027-03-01T08:50:00Z');
    insert into dry_spell (station_id, reported_at, opened, ends_at, supply)
      values (1, '2027-03-01T08:25:00Z', 150, '2027-03-01T08:50:00Z', 200);
    insert into marker (meters) values (5000);
    insert into runner_count (marker_id, at, passed, is_last)
      values (1, '2027-03-01T08:25:00Z', 3000, false), (1, '2027-03-01T08:50:00Z', 8000, false)
    """
  with_old_database(before: "create table event", rows, steps)
}

test "an old log outlasts new mistakes, even one that contradicted it" {
  with_old_log(() => {
    expect figures() == [50, 100, 0, 200]
    supply(park, 100)
    report_at(park, "08:55", 290)
    report_at(park, "08:55", 120, is_correction: true)
    expect figures() == [15, 0, 150, 100]
    report_at(park, "08:55", 200, is_correction: true)
    expect figures() == [50, 0, 0, 200]
  })
}

test "an old log's last report can still be corrected" {
  with_old_log(() => {
    report_at(park, "08:50", 160, is_correction: true)
    expect figures() == [20, 0, 0, 100]
    report_at(park, "08:50", 200, is_correction: true)
    expect figures() == [50, 100, 0, 200]
  })
}

test "a database from before there were dry spells still knows when a station ran dry" {
  rows: Sql = """
    insert into race values (1, '2027-03-01T08:00:00Z', 10000, 40, 240, 600, 300);
    insert into station (name, meters, place) values ('Park', 5000, 'Park');
    insert into stock values (1, 300, 0, 0, 200, 0, 100);
    insert into report values (1, '2027-03-01T08:50:00Z', '2027-03-01T08:30:00Z', 200);
    insert into marker (meters) values (5000);
    insert into runner_count (marker_id, at, passed, is_last)
      values (1, '2027-03-01T08:30:00Z', 4000, false), (1, '2027-03-01T08:50:00Z', 8000, false)
    """
  with_old_database(before: "create table dry_spell", rows, () => {
    expect forecast_of("0.cases_per_1000_runners") == 50
  })
}
