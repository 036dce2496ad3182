import keys
import server/scenarios
import ./scene {
  add_person, chief, enter_count, new_marker, new_station, report_opened, set_race, supply,
  today_at, with_server,
}

with scenarios
with Keys, keys.KeyChecks = scene.fake_keys()

test "counts and reports show leftovers behind the crowd, and a shortage ahead of it" {
  with_server(() => {
    set_race()
    ann = add_person("ann", :captain)
    (hill, park) = (new_station("Hill", 30_000, ann), new_station("Park", 5_000, ann))
    supply(park, 800)
    supply(hill, 400)
    expect ann.client.get("/forecast").json_at("1.runs_dry_at") == "null"

    _ = enter_count(chief(), new_marker(5_000), 9_000, "08:45")
    _ = report_opened(ann.client, park, 450)
    seen = ann.client.get("/forecast")
    expect seen.int_at("0.runners_to_come") == 1_000 and seen.int_at("0.cases_spare") == 300
    expect seen.int_at("1.cases_per_1000_runners") == 50 and seen.int_at("1.cases_short") == 100
    expect seen.text_at("1.runs_dry_at") == today_at("10:00")
  })
}

test "a station's use until it ran dry is remembered, unless that report was a mistake" {
  with_server(() => {
    set_race()
    (park, marker) = (new_station("Park", 5_000, add_person("ann", :captain)), new_marker(5_000))
    path = "/stations/{park}/reports"
    supply(park, 200)
    _ = enter_count(chief(), marker, 4_000, "08:30")
    _ = chief().post(path, `{"opened":200,"at":"2027-03-01T08:30:00Z"}`)
    _ = enter_count(chief(), marker, 8_000, "08:45")
    supply(park, 100)
    _ = report_opened(chief(), park, 200)
    expect chief().get("/forecast").int_at("0.cases_per_1000_runners") == 50

    // That leaves no report from before the restock, by when the planned use had emptied the table.
    _ = chief().post(path, `{"opened":160,"is_correction":true}`)
    expect chief().get("/forecast").int_at("0.cases_per_1000_runners") == 40
  })
}
