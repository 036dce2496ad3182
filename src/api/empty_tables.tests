// What the forecast makes of a station whose table has been empty.
import json
import keys
import server/scenarios
import ./scene {
  add_person, cases_body, chief, enter_count, new_id, new_marker, new_station, report_opened,
  set_race, supply, today_at, with_server,
}

with scenarios
with Keys, keys.KeyChecks = scene.fake_keys()

// Station 1. By 08:25, 3,000 runners had passed it, 3,800 by 08:29, 4,000 by 08:30, and 8,000 by
// 08:50.
fn set_up_park(cases: Int) {
  set_race()
  supply(new_station("Park", 5_000, add_person("ann", :captain)), cases)
  marker = new_marker(5_000)
  for (passed, at) in [(3_000, "08:25"), (3_800, "08:29"), (4_000, "08:30"), (8_000, "08:50")] {
    _ = new_id(enter_count(chief(), marker, passed, at))
  }
}

fn report_at(clock_time: Str, opened: Int, is_correction: Bool = false) {
  body = json.object()
    .put("opened", opened)
    .put("at", today_at(clock_time))
    .put("is_correction", is_correction)
    .finish()
  expect chief().post("/stations/1/reports", body).status() == 200
}

fn forecast_of(field: Str) -> Int { chief().get("/forecast").int_at(field) }

test "a station whose delivery never came is short, and keeps what it then gets" {
  with_server(() => {
    set_up_park(cases: 0)
    report_at("08:50", 0)
    expect forecast_of("0.cases_short") == 80
    supply(1, 80)
    expect forecast_of("0.cases_spare") == 0
  })
}

type Emptying = by_write_off | reported_late | reported_at_the_wrong_time | never_reported

test "however a table came to be empty, its station keeps the use that it had before" {
  how = each(Emptying.all)
  with_server(() => {
    set_up_park(cases: 200)
    match how {
      :by_write_off => {
        report_at("08:29", 190)
        expect chief().post("/stations/1/write-offs", cases_body(10)).status() == 200
        report_at("08:50", 190)
      }
      :reported_late => {
        report_at("08:25", 150)
        report_at("08:50", 200)
      }
      :reported_at_the_wrong_time => {
        report_at("08:50", 200)
        report_at("08:30", 200, is_correction: true)
      }
      :never_reported => report_at("08:25", 150)
    }

    supply(1, 100)
    expect report_opened(chief(), 1, if how == :by_write_off { 190 } else { 200 }).status() == 200
    expect forecast_of("0.cases_per_1000_runners") == 50 and forecast_of("0.cases_spare") == 0
  })
}
