// RFC 3339 has no time after the year 9999.
import json
import keys
import server/scenarios
import ./scene {
  add_person, chief, new_depot, new_id, new_road, new_station, new_van, race_body, set_race, supply,
  today_at, with_server, yard_day,
}

with scenarios
with Keys, keys.KeyChecks = scene.fake_keys()

fn close_until(road: Int, last_day_at: Str) {
  body = json.object()
    .put("starts_at", today_at("08:00"))
    .put("ends_at", "9999-12-31T{last_day_at}")
    .finish()
  _ = new_id(chief().post("/roads/{road}/closures", body))
}

// Van 1 is at depot 2, which has 100 cases. Its only road takes 20 minutes to station 1.
fn one_road() -> Int {
  set_race()
  ann = add_person("ann", :captain)
  _ = new_station("Hill", 30_000, ann)
  supply(new_depot("Yard", 0, ann), 100)
  _ = new_van("Blue", 150, "Yard", add_person("dee", :driver))
  new_road("Yard", "Hill", 20)
}

const order: Str = `{"van_id":1,"from_station_id":2,"to_station_id":1,"cases":100}`

test "a closure may end after 9999 in UTC, and is then shown with a longer year" {
  with_server(() => {
    close_until(one_road(), "23:59:00-05:00")
    expect chief().get("/closures").text_at("0.ends_at") == "+010000-01-01T04:59:00.000Z"
  })
}

test "an order that wouldn't be ready before the year 10000 has no route" {
  opens_at = each("23:59:00Z", "23:35:00Z", "23:59:00-05:00")
  with_server(() => {
    close_until(one_road(), opens_at)
    expect chief().post("/moves?may_be_late=true", order).text_at("code") == "no_route"
  })
}

test "one that just would is accepted, and loses its route if it's held up any longer" {
  with_server(() => {
    road = one_road()
    close_until(road, "23:34:00Z")
    id = new_id(chief().post("/moves?may_be_late=true", order))
    ready_at = "9999-12-31T23:59:00.000Z"
    expect chief().get("/moves/{id}/directions").text_at("ready_at") == ready_at
    expect chief().get("/plan").text_at("under_way.0.ready_at") == ready_at

    close_until(road, "23:35:00Z")
    expect chief().get("/moves/{id}/directions").text_at("code") == "no_route"
    expect chief().get("/plan").json_at("under_way.0.ready_at") == "null"
  })
}

test "no sweep is offered that wouldn't be ready before the year 10000" {
  (opens_at, sweeps) = each(("23:44:00Z", 1), ("23:45:00Z", 0))
  with_server(() => {
    yard_day(at_hill: 400).finish_park()
    for road in [2, 3] { close_until(road, opens_at) }
    expect chief().get("/plan").int_at("sweeps.size") == sweeps
  })
}

test "a race that runs into the year 10000 shows no time that's in it" {
  with_server(() => {
    _ = one_road()
    late_race = race_body().replace(today_at("08:00"), "9999-12-31T23:00:00Z")
    expect chief().put("/race", late_race).status() == 204
    last = "9999-12-31T23:59:59.999999Z"
    expect chief().get("/forecast").text_at("0.runs_dry_at") == last
    expect chief().get("/plan").text_at("moves.0.deadline") == last
  })
}
