// What the forecast makes of entries that change the meaning of a station's earlier reports.
import json
import keys
import random
import sql
import tasks
import time
import server/db { Schema }
import server/scenarios { wait }
import server/test_db
import ../database
import ../main
import ./scene {
  add_person, cases_body, chief, enter_count, new_id, new_marker, new_road, new_station, new_van,
  on_hand, order_cases, report_opened, set_race, supply, today_at, with_server,
}

with scenarios
with Keys, keys.KeyChecks = scene.fake_keys()

const park = 1

// By 08:25, 3,000 runners had passed the park, and 8,000 by 08:50. The hill has 300 cases.
fn set_up(at_park: Int) {
  set_race()
  ann = add_person("ann", :captain)
  supply(new_station("Park", 5_000, ann), at_park)
  supply(new_station("Hill", 30_000, ann), 300)
  marker = new_marker(5_000)
  for (passed, at) in [(3_000, "08:25"), (8_000, "08:50")] {
    _ = new_id(enter_count(chief(), marker, passed, at))
  }
}

data Tally is json.Json { opened: Int, at: Moment, is_correction: Bool = false }

fn send(station: Int, tally: Tally) {
  expect chief().post("/stations/{station}/reports", json.encode(tally)).status() == 200
}

fn report_at(clock_time: Str, opened: Int, is_correction: Bool = false) {
  at = time.parse(today_at(clock_time)) else panic("it's a time of day")
  send(park, Tally { opened, at, is_correction })
}

fn write_off(station: Int, cases: Int) {
  expect chief().post("/stations/{station}/write-offs", cases_body(cases)).status() == 200
}

// The park's use for 1,000 runners, its shortage and its leftovers, and then the hill's shortage.
fn figures() -> List<Int> {
  seen = chief().get("/forecast")
  fields = ["0.cases_per_1000_runners", "0.cases_short", "0.cases_spare", "1.cases_short"]
  fields.map(field => seen.int_at(field))
}

// ## Write-offs

// Its use was 50 by its first report, and its second leaves it 10 cases.
fn set_up_with_10_left() {
  set_up(at_park: 200)
  report_at("08:25", 150)
  report_at("08:50", 190)
}

test "writing off the last cases after a report shows that the table was empty" {
  amounts: List<Int> = each([10], [6, 4], [10, 0])
  with_server(() => {
    set_up_with_10_left()
    for cases in amounts { write_off(park, cases) }
    expect figures() == [50, 100, 0, 200]
    supply(park, 100)
    expect figures() == [50, 0, 0, 200]
  })
}

test "so does taking back a delivery" {
  with_server(() => {
    set_up(at_park: 300)
    report_at("08:25", 150)
    report_at("08:50", 200)
    supply(park, -100)
    supply(park, 100)
    expect figures() == [50, 0, 0, 200]
  })
}

test "taking that write-off back undoes it, in whole or in part, until it's made again" {
  (cases, short) = each((10, 38), (1, 47))
  with_server(() => {
    set_up_with_10_left()
    write_off(park, 10)
    write_off(park, -cases)
    expect figures() == [24, short, 0, 100]
    write_off(park, cases)
    expect figures() == [50, 100, 0, 200]
  })
}

test "once anything else has been entered, taking that write-off back doesn't undo it" {
  is_delivery = each(true, false)
  with_server(() => {
    set_up_with_10_left()
    write_off(park, 10)
    if is_delivery { supply(park, 100) } else { report_at("08:55", 190) }
    write_off(park, -10)
    expect figures()[0] == 50
  })
}

test "a write-off shows nothing if it leaves some cases, or if more have come since the report" {
  with_server(() => {
    set_up_with_10_left()
    write_off(park, 9)
    expect figures() == [24, 47, 0, 100]
    supply(park, 100)
    write_off(park, 101)
    expect figures() == [24, 48, 0, 100]
  })
}

test "a write-off after a late report counts just as it does before that report" {
  is_entered_first = each(true, false)
  with_server(() => {
    set_up(at_park: 500)
    report_at("08:25", 150)
    supply(park, 100)
    if is_entered_first { write_off(park, 410) }
    report_at("08:50", 190)
    if not is_entered_first { write_off(park, 410) }
    expect figures() == [50, 100, 0, 200]
  })
}

test "a load that takes the last cases isn't a loss, as a write-off of them is" {
  (is_loaded, use, hill_short) = each((true, 40, 100), (false, 50, 200))
  with_server(() => {
    set_up(at_park: 500)
    report_at("08:25", 150)
    _ = new_id(enter_count(chief(), 1, 10_000, "08:55"))
    report_at("08:55", 400)
    van = new_van("Blue", 150, "Park", add_person("dee", :driver))
    _ = new_road("Park", "Hill", 20)
    if is_loaded {
      id = new_id(order_cases(van, park, 2, 100))
      expect chief().post("/moves/{id}/load", cases_body(100)).status() == 200
    } else {
      write_off(park, 100)
    }

    expect figures() == [use, 0, 0, hill_short]
  })
}

test "a refused report or a delivery of 0 isn't an entry, so the write-off can still be undone" {
  with_server(() => {
    set_up_with_10_left()
    write_off(park, 10)
    expect figures() == [50, 100, 0, 200]
    for (at, opened, code) in [
      ("09:10", 100, "wrong_time"),
      ("08:40", 191, "old_report"),
      ("08:55", 191, "not_enough_stock"),
    ] {
      body = json.object().put("opened", opened).put("at", today_at(at)).finish()
      expect chief().post("/stations/{park}/reports", body).text_at("code") == code
    }

    supply(park, 0)
    write_off(park, -10)
    expect figures() == [24, 38, 0, 100]
  })
}

// ## Corrections

test "a correction after a write-off shows an empty table only if it leaves no cases" {
  with_server(() => {
    set_up_with_10_left()
    write_off(park, 10)
    report_at("08:50", 180, is_correction: true)
    expect figures() == [23, 35, 0, 100]
    report_at("08:50", 190, is_correction: true)
    expect figures() == [50, 100, 0, 200]
  })
}

test "a report that's corrected, however often, gives the forecast that the right one would" {
  totals: List<Int> = each([200], [190, 200], [200, 20, 200])
  with_server(() => {
    set_up(at_park: 200)
    report_at("08:25", 150)
    for at, opened in totals { report_at("08:50", opened, is_correction: at > 0) }
    supply(park, 100)
    expect report_opened(chief(), park, 200).status() == 200
    expect figures() == [50, 0, 0, 200]
  })
}

test "a mistaken report doesn't stand in for the use before the table was empty" {
  with_server(() => {
    set_up(at_park: 320)
    report_at("08:25", 300)
    report_at("08:50", 320, is_correction: true)
    expect figures() == [40, 80, 0, 100]
  })
}

test "an earlier report that's higher than a correction is ignored while that stands" {
  with_server(() => {
    set_up(at_park: 200)
    report_at("08:25", 150)
    report_at("08:50", 200)
    report_at("08:50", 120, is_correction: true)
    expect figures() == [15, 0, 50, 100]
    report_at("08:50", 200, is_correction: true)
    expect figures() == [50, 100, 0, 200]
  })
}

test "so is one that's later than a correction" {
  with_server(() => {
    set_up(at_park: 100)
    report_at("08:50", 90)
    report_at("08:50", 95)
    report_at("08:25", 100, is_correction: true)
    expect figures()[0] == 40  // As planned, since its table was empty before any other report.
    report_at("08:50", 100, is_correction: true)
    expect figures()[0] == 13
  })
}

test "a mistaken report doesn't make a restock of the first delivery" {
  with_server(() => {
    set_up(at_park: 0)
    report_at("08:25", 0)
    supply(park, 300)
    report_at("08:50", 160, is_correction: true)
    expect figures() == [20, 0, 100, 100]
  })
}

test "a correction and two losses that are sent together empty the table, in any sequence" {
  with_server(() => {
    set_up(at_park: 200)
    report_at("08:25", 150)
    report_at("08:50", 160)
    supply(park, -5)
    _ = tasks.map_index(3, job => match job {
      0 => report_at("08:50", 190, is_correction: true)
      1 => write_off(park, 3)
      else => supply(park, -2)
    })

    expect figures() == [50, 100, 0, 200]
  })
}

// ## Entries that an older release saved

// The park had 200 cases. It reported 150 opened at 08:25, and all 200 at 08:50.
fn with_old_database(steps: fn()) {
  rows: Sql = """
    insert into race values (1, '2027-03-01T08:00:00Z', 10000, 40, 240, 600, 300);
    insert into station (name, meters, place) values ('Park', 5000, 'Park'), ('Hill', 30000, 'Hill');
    insert into stock values (1, 200, 0, 0, 200, 0, 0), (2, 300, 0, 0, 0, 0, 300);
    insert into report values (1, '2027-03-01T08:50:00Z');
    insert into dry_spell (station_id, reported_at, opened, ends_at, supply)
      values (1, '2027-03-01T08:25:00Z', 150, '2027-03-01T08:50:00Z', 200);
    insert into marker (meters) values (5000);
    insert into runner_count (marker_id, at, passed, is_last)
      values (1, '2027-03-01T08:25:00Z', 3000, false), (1, '2027-03-01T08:50:00Z', 8000, false)
    """
  test_db.run(main.main, database.Migrations.steps[..17], inserts: [rows], steps)
}

test "an old log outlasts new mistakes, even one that contradicted it" {
  with_old_database(() => {
    expect figures() == [50, 100, 0, 200]
    supply(park, 100)
    report_at("08:55", 290)
    report_at("08:55", 120, is_correction: true)
    expect figures() == [15, 0, 150, 100]
    report_at("08:55", 200, is_correction: true)
    expect figures() == [50, 0, 0, 200]
  })
}

test "an old log's last report can still be corrected" {
  with_old_database(() => {
    report_at("08:50", 160, is_correction: true)
    expect figures() == [20, 0, 0, 100]
    report_at("08:50", 200, is_correction: true)
    expect figures() == [50, 100, 0, 200]
  })
}

// ## Two stations at one spot
// The same things happen at both. The park's are entered in a muddle and its twin's plainly, which
// mustn't make any difference to their forecasts.

const twin = 2

// `moments` are those that a report may be dated at, and `last` is the last one that both made.
data Twins { marker: Int, moments: List<Moment>, last: Tally, passed: Int = 0 }

fn Twins.new(edit rng: random.Rng) -> Twins {
  set_race()
  (ann, cases) = (add_person("ann", :captain), 50 * rng.below(5))
  for name in ["Park", "Twin"] { supply(new_station(name, 5_000, ann), cases) }
  now = Clock.now()
  Twins { marker: new_marker(5_000), moments: [now], last: Tally { opened: 0, at: now } }
}

// Nobody passes outside this minute, so it doesn't matter which station's entry comes first.
fn Twins.let_runners_by(edit self, edit rng: random.Rng) {
  path = "/markers/{@marker}/counts"
  _ = new_id(chief().post(path, json.object().put("passed", @passed).finish()))
  wait(1m)
  @passed = min(@passed + 500 * rng.below(4), 9_500)
  _ = new_id(chief().post(path, json.object().put("passed", @passed).finish()))
  @moments.push(Clock.now())
}

// All of them as often as not, and otherwise any number.
fn some_of(edit rng: random.Rng, cases: Int) -> Int {
  if rng.below(2) == 0 { cases } else { rng.below(cases + 1) }
}

fn remove(station: Int, cases: Int, is_write_off: Bool) {
  if is_write_off { write_off(station, cases) } else { supply(station, -cases) }
}

fn change_both_stocks(edit rng: random.Rng) {
  (kind, more) = (rng.below(5), 10 + 10 * rng.below(10))
  lost = some_of(edit rng, min(on_hand(park), on_hand(twin)))
  found = some_of(edit rng, chief().get("/stations/{park}/stock").int_at("written_off"))
  for station in [park, twin] {
    match kind {
      0 | 1 => supply(station, more)
      2 | 3 => remove(station, lost, is_write_off: kind == 2)
      else => write_off(station, -found)
    }
  }
}

// It's no lower or older than the one given, which has to be the station's last.
fn Twins.draw_report(self, edit rng: random.Rng, station: Int, last: Tally) -> Tally {
  at = rng.choice(@moments.filter(it => it >= last.at)) else panic("the last one's time will do")
  Tally { opened: last.opened + some_of(edit rng, on_hand(station)), at }
}

fn Twins.go_on_alike(edit self, edit rng: random.Rng) {
  @let_runners_by(edit rng)
  if rng.below(2) == 0 { return change_both_stocks(edit rng) }

  @last = @draw_report(edit rng, twin, @last)
  for station in [park, twin] { send(station, @last) }
}

fn expect_same_forecasts() {
  seen = chief().get("/forecast")
  expect seen.json_at("0").replace(`"station_id":1`, `"station_id":2`) == seen.json_at("1")
}

// The park reports, and only then enters the loss of its last cases, which its twin did first.
fn Twins.lose_last_cases(edit self, edit rng: random.Rng) {
  opened = 1 + rng.below(on_hand(park) - 1)
  left = on_hand(park) - opened
  @last = Tally { opened: @last.opened + opened, at: Clock.now() }
  @moments.push(@last.at)
  send(park, @last)
  @let_runners_by(edit rng)

  first = rng.below(left)
  for cases in [first, left - first] {
    is_write_off = rng.below(2) == 0
    for station in [park, twin] { remove(station, cases, is_write_off) }
  }

  send(twin, @last)
  expect_same_forecasts()

  // Until something else is entered, only the park could undo it by taking a write-off back.
  is_restocked = rng.below(2) == 0
  for station in [park, twin] {
    if is_restocked { supply(station, 100) } else { send(station, @last) }
  }
}

// The park writes off all that it has and at once takes some back, and its twin gets it right.
fn write_off_too_many(edit rng: random.Rng) {
  all = on_hand(park)
  lost = rng.below(all)
  write_off(park, all)
  write_off(park, lost - all)
  write_off(twin, lost)
}

test "it makes no difference when a table's last cases are written off, or if too many were" (
  seed: u64,
) {
  set_time_limit(5m)
  with_server(() => {
    var rng = random.new(seed)
    var twins = Twins(edit rng)
    for _ in 0..12 {
      match if on_hand(park) < 2 { 0 } else { rng.below(4) } {
        0 | 1 => twins.go_on_alike(edit rng)
        2 => twins.lose_last_cases(edit rng)
        else => write_off_too_many(edit rng)
      }

      expect_same_forecasts()
    }
  })
}

// Any total that the books allow, at any time so far.
fn Twins.draw_correction(self, edit rng: random.Rng) -> Tally {
  most = on_hand(park) + chief().get("/stations/{park}/stock").int_at("opened")
  at = rng.choice(@moments) else panic("there's always one")
  Tally { opened: some_of(edit rng, most), at, is_correction: true }
}

// The park makes wrong reports while the day goes on, and corrects them to the only one that its
// twin makes.
fn Twins.muddle_reports(edit self, edit rng: random.Rng) {
  var wrong = @draw_report(edit rng, park, @last), uncorrected = List<Tally>()
  send(park, wrong)
  for _ in 0..rng.below(5) {
    @let_runners_by(edit rng)
    if rng.below(2) == 0 {
      change_both_stocks(edit rng)
      continue
    }

    // An ordinary report leaves the one before it for the last correction to contradict.
    if wrong.is_contradicted_by(@last) and rng.below(2) == 0 {
      uncorrected.push(wrong)
      wrong = @draw_report(edit rng, park, wrong)
    } else {
      wrong = @draw_correction(edit rng)
    }

    send(park, wrong)
  }

  right = @draw_report(edit rng, twin, @last)
  if uncorrected.all(it => it.is_contradicted_by(right)) { @last = right }
  send(park, Tally { ..@last, is_correction: true })
  send(twin, @last)
}

fn Tally.is_contradicted_by(self, next: Tally) -> Bool { @opened > next.opened or @at > next.at }

test "whatever was reported by mistake, and whatever came meanwhile, it leaves no trace" (
  seed: u64,
) {
  set_time_limit(5m)
  with_server(() => {
    var rng = random.new(seed)
    var twins = Twins(edit rng)
    for _ in 0..12 {
      if rng.below(3) == 0 { twins.muddle_reports(edit rng) } else { twins.go_on_alike(edit rng) }
      expect_same_forecasts()
    }
  })
}
