import json
import keys
import sql
import tasks
import server/scenarios { Reply }
import ./scene {
  add_person, avenue, bridge, cases_body, chief, close_road, database_refuses, hill, hill_wants_100,
  hot_day, ledger_totals, new_id, new_road, on_hand, order_cases, park, race_body, unloading_at,
  with_old_database, with_server,
}

with scenarios
with Keys, keys.KeyChecks = scene.fake_keys()

test "the cases add up at each stage of a move" {
  with_server(() => {
    day = hot_day()
    path = "/moves/{new_id(order_cases(1, park, hill, 100))}"
    expect ledger_totals() == [600, 0, 0, 400, 0]
    expect day.driver.client.get("/moves?van_id=1&state=ordered").int_at("items.0.order.cases")
      == 100
    expect add_person("eli", :driver).client.post("{path}/load", cases_body(90)).status() == 403

    expect day.driver.client.post("{path}/load", cases_body(90)).text_at("state") == "loaded"
    expect ledger_totals() == [510, 0, 90, 400, 0]
    expect day.driver.client.post("{path}/unload", cases_body(88)).text_at("code") == "wrong_total"
    expect day.driver.client.post("{path}/unload", `{"cases":88,"written_off":2}`).status() == 200
    expect ledger_totals() == [598, 0, 0, 400, 2]

    expect chief().get("/forecast").int_at("1.cases_short") == 12
    expect chief().get("/vans").text_at("0.place") == "Hill"
    expect day.driver.client.get("{path}/directions").text_at("code") == "wrong_state"
  })
}

test "a station whose need has grown since the order keeps its cases" {
  with_server(() => {
    day = hot_day()
    path = "/moves/{new_id(order_cases(1, park, hill, 200))}/load"
    expect chief().put("/race", race_body(runners: 15_000)).status() == 204
    expect day.driver.client.post(path, cases_body(101)).text_at("code") == "not_spare"
    expect day.driver.client.post(path, cases_body(100)).status() == 200
  })
}

test "a loaded van is sent around a road that closes after it has set out" {
  with_server(() => {
    day = hot_day()
    (bypass, high_street) = (new_road("Park", "Hill", 30), new_road("X", "Y", 5, [avenue]))
    path = "/moves/{new_id(order_cases(1, park, hill, 100))}"
    _ = day.driver.client.post("{path}/load", cases_body(100))
    expect day.driver.client.get("{path}/directions").int_at("to_drop_off.0.road_id") == avenue
    _ = close_road(high_street, "09:15", "12:00")
    expect day.driver.client.get("{path}/directions").int_at("to_drop_off.0.road_id") == bypass
  })
}

test "an order can be canceled, and a loaded van can only be sent elsewhere" {
  with_server(() => {
    day = hot_day()
    expect chief().post("/moves/{new_id(order_cases(1, park, hill, 200))}/cancel", "").status()
      == 200
    path = "/moves/{new_id(order_cases(1, park, hill, 200))}"
    _ = day.driver.client.post("{path}/load", cases_body(200))
    expect chief().post("{path}/cancel", "").text_at("code") == "wrong_state"

    expect redirect(path, park).status() == 200
    _ = day.driver.client.post("{path}/unload", unloading_at(park, 200))
    expect on_hand(park) == 300
  })
}

test "two orders at once can't promise the same cases" {
  with_server(() => {
    _ = hot_day()
    statuses = simulate(
      only: [],
      () => tasks.map_index(2, i => order_cases(i + 1, park, hill, 200).status()),
    )
    expect statuses.sorted() == [201, 409]
  })
}

test "two vans that load at once leave the station what it needs" {
  with_server(() => {
    day = hot_day()
    paths = [1, 2].map(van => "/moves/{new_id(order_cases(van, park, hill, 100))}/load")
    _ = chief().put("/race", race_body(runners: 15_000))
    statuses = simulate(only: [], () => {
      tasks.map_index(2, i => day.driver.client.post(paths[i], cases_body(100)).status())
    })

    expect statuses.sorted() == [200, 409] and ledger_totals() == [500, 0, 100, 400, 0]
  })
}

test "whatever fails, a load that's confirmed again is counted once" {
  set_time_limit(5m)
  with_server(() => {
    day = hot_day()
    path = "/moves/{new_id(order_cases(1, park, hill, 100))}/load"
    driver = day.driver.client.with_header("idempotency-key", "k")
    _ = simulate(() => driver.post(path, cases_body(100)))
    expect driver.post(path, cases_body(100)).status() == 200
    expect ledger_totals() == [500, 0, 100, 400, 0]
  })
}

test "the database refuses cases that are on a van but left no station, or the reverse" {
  with_server(() => {
    _ = hot_day()
    _ = order_cases(1, park, hill, 100)
    expect database_refuses("update move set on_board = 5 where id = 1")
    expect database_refuses("update move set loaded = 5, on_board = 5 where id = 1")
    expect database_refuses("update stock set sent = 5, on_hand = on_hand - 5 where id = 1")
    expect database_refuses("update stock set received = 5, on_hand = on_hand + 5 where id = 2")
    expect not database_refuses("update move set to_station_id = 1 where id = 1")
  })
}

// ## Where the cases are booked

fn redirect(path: Str, station: Int) -> Reply {
  chief().post("{path}/redirect", json.object().put("to_station_id", station).finish())
}

test "a driver who misses a redirect has the cases booked where they were unloaded" {
  with_server(() => {
    day = hill_wants_100()
    for place in ["Hill", "Bridge"] { _ = new_road("Park", place, 20) }
    path = day.load_planned_move()
    expect redirect(path, bridge).status() == 200

    unnamed = day.driver.client.post("{path}/unload", cases_body(100))
    expect unnamed.status() == 409 and unnamed.text_at("code") == "station_needed"
    expect day.driver.client.post("{path}/unload", unloading_at(99, 100)).status() == 404
    expect ledger_totals() == [940, 0, 100, 360, 0]

    unloaded = day.driver.client.post("{path}/unload", unloading_at(hill, 100))
    expect unloaded.int_at("order.to_station_id") == hill
    expect on_hand(hill) == 400 and on_hand(bridge) == 400
    expect chief().get("/moves").int_at("items.0.order.to_station_id") == hill
    expect chief().get("/vans").text_at("0.place") == "Hill"
  })
}

test "a redirect and an unloading at once can't book the cases at the new station" {
  with_server(() => {
    day = hot_day()
    path = "/moves/{new_id(order_cases(1, park, hill, 100))}"
    _ = day.driver.client.post("{path}/load", cases_body(100))
    statuses = simulate(only: [], () => tasks.map_index(2, i => {
      if i == 0 { return redirect(path, park).status() }
      day.driver.client.post("{path}/unload", cases_body(100)).status()
    }))

    expect on_hand(park) == 200
    expect (statuses, on_hand(hill)) == ([200, 409], 300)
      or (statuses, on_hand(hill)) == ([409, 200], 400)
  })
}

test "a move that was redirected before that was recorded needn't name its station" {
  rows: Sql = """
    insert into station (name, meters, place) values ('Park', 1, 'Park'), ('Hill', 2, 'Hill');
    insert into stock values (1, 90, 0, 0, 0, 0, 90), (2, 0, 0, 0, 0, 0, 0);
    insert into van (name, capacity, place, is_in_service) values ('Blue', 60, 'Park', true);
    with loading as (update stock set sent = 60, on_hand = 30 where id = 1)
    insert into move (van_id, from_station_id, to_station_id, cases, state, loaded, on_board)
      values (1, 1, 1, 60, 'loaded', 60, 60)
    """
  with_old_database(before: "add column is_redirected", rows, () => {
    expect chief().post("/moves/1/unload", cases_body(60)).status() == 200
    expect on_hand(1) == 90
  })
}
