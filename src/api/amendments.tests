// What the forecast makes of entries that change the meaning of a station's earlier reports.
import json
import keys
import server/scenarios
import ./scene {
  add_person, cases_body, chief, enter_count, new_id, new_marker, new_station, set_race, supply,
  today_at, with_server,
}

with scenarios
with Keys, keys.KeyChecks = scene.fake_keys()

const park = 1

// By 08:25, 3,000 runners had passed the park, and 8,000 by 08:50. The hill has 300 cases.
fn set_up(at_park: Int) {
  set_race()
  ann = add_person("ann", :captain)
  supply(new_station("Park", 5_000, ann), at_park)
  supply(new_station("Hill", 30_000, ann), 300)
  marker = new_marker(5_000)
  for (passed, at) in [(3_000, "08:25"), (8_000, "08:50")] {
    _ = new_id(enter_count(chief(), marker, passed, at))
  }
}

fn report_at(clock_time: Str, opened: Int, is_correction: Bool = false) {
  body = json.object()
    .put("opened", opened)
    .put("at", today_at(clock_time))
    .put("is_correction", is_correction)
    .finish()
  expect chief().post("/stations/{park}/reports", body).status() == 200
}

fn write_off(station: Int, cases: Int) {
  expect chief().post("/stations/{station}/write-offs", cases_body(cases)).status() == 200
}

// The park's use for 1,000 runners, its shortage and its leftovers, and then the hill's shortage.
fn figures() -> List<Int> {
  seen = chief().get("/forecast")
  fields = ["0.cases_per_1000_runners", "0.cases_short", "0.cases_spare", "1.cases_short"]
  fields.map(field => seen.int_at(field))
}

// ## Write-offs

// Its use was 50 by its first report, and its second leaves it 10 cases.
fn set_up_with_10_left() {
  set_up(at_park: 200)
  report_at("08:25", 150)
  report_at("08:50", 190)
}

test "writing off the last cases after a report shows that the table was empty" {
  amounts: List<Int> = each([10], [6, 4], [10, 0])
  with_server(() => {
    set_up_with_10_left()
    for cases in amounts { write_off(park, cases) }
    expect figures() == [50, 100, 0, 200]
    supply(park, 100)
    expect figures() == [50, 0, 0, 200]
  })
}

test "so does taking back a delivery" {
  with_server(() => {
    set_up(at_park: 300)
    report_at("08:25", 150)
    report_at("08:50", 200)
    supply(park, -100)
    supply(park, 100)
    expect figures() == [50, 0, 0, 200]
  })
}

test "taking that write-off back undoes it, in whole or in part, until it's made again" {
  (cases, short) = each((10, 38), (1, 47))
  with_server(() => {
    set_up_with_10_left()
    write_off(park, 10)
    write_off(park, -cases)
    expect figures() == [24, short, 0, 100]
    write_off(park, cases)
    expect figures() == [50, 100, 0, 200]
  })
}

test "once anything else has been entered, taking that write-off back doesn't undo it" {
  is_delivery = each(true, false)
  with_server(() => {
    set_up_with_10_left()
    write_off(park, 10)
    if is_delivery { supply(park, 100) } else { report_at("08:55", 190) }
    write_off(park, -10)
    expect figures()[0] == 50
  })
}

test "a write-off shows nothing if it leaves some cases, or if more have come since the report" {
  with_server(() => {
    set_up_with_10_left()
    write_off(park, 9)
    expect figures() == [24, 47, 0, 100]
    supply(park, 100)
    write_off(park, 101)
    expect figures() == [24, 48, 0, 100]
  })
}
