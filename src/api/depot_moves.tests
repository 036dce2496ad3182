// The moves that the chief orders to a depot, and from one.
import keys
import tasks
import server/scenarios
import ./scene {
  add_person, cases_body, chief, clock_time, close_road, hill, ledger_totals, new_depot, new_id,
  new_road, order_cases, park, supply, with_server, yard, yard_day, yard_room,
}

with scenarios
with Keys, keys.KeyChecks = scene.fake_keys()

test "a depot gives all of the cases that it hasn't promised, and no more than it has" {
  with_server(() => {
    day = yard_day()
    supply(yard, 100)
    red = day.add_van("Red", 120)
    expect order_cases(1, yard, hill, 101).text_at("code") == "not_spare"
    load = "/moves/{new_id(order_cases(1, yard, hill, 100))}/load"
    expect order_cases(red, yard, hill, 1).text_at("code") == "not_spare"

    write_offs = "/stations/{yard}/write-offs"
    expect add_person("bo", :captain).client.post(write_offs, cases_body(10)).status() == 403
    expect day.captain.client.post(write_offs, cases_body(10)).status() == 200
    expect day.driver.client.post(load, cases_body(100)).text_at("code") == "not_spare"
    expect day.driver.client.post(load, cases_body(90)).status() == 200
    expect chief().get("/vans").text_at("0.place") == "Yard"
    expect ledger_totals() == [1_000, 0, 90, 0, 10]

    unmet = chief().get("/plan").json_at("unmet")
    expect unmet == `[{"station_id":2,"cases":10,"reason":"no_leftovers"}]`
  })
}

test "a move to a depot is in time whenever it has a ready_at, and its cases wait to be unloaded" {
  with_server(() => {
    day = yard_day()
    for road in [1, 2] { _ = new_id(close_road(road, "09:00", "23:00")) }
    path = "/moves/{new_id(order_cases(1, park, yard, 100))}"
    progress = chief().get("/plan")
    expect clock_time(progress, "under_way.0.ready_at") == "23:20"
    expect progress.json_at("under_way.0.is_in_time") == "true"

    red = day.add_van("Red", 120)
    expect day.driver.client.post("{path}/load", cases_body(100)).status() == 200
    expect order_cases(red, yard, hill, 1).text_at("code") == "not_spare"
    expect chief().patch("/vans/1", `{"is_in_service":false}`).status() == 204
    expect chief().get("/plan").json_at("under_way.0.is_in_time") == "false"

    expect day.driver.client.post("{path}/unload", cases_body(100)).status() == 200
    expect order_cases(red, yard, hill, 100).text_at("code") == "too_late"
  })
}

test "a loaded van can be redirected to a depot, and unloads there" {
  with_server(() => {
    day = yard_day(at_hill: 400, fill_to: 100)
    day.finish_park()
    path = "/moves/{new_id(order_cases(1, park, hill, 150))}"
    expect day.driver.client.post("{path}/load", cases_body(150)).status() == 200
    expect yard_room() == 100
    expect chief().post("{path}/redirect", `{"to_station_id":3}`).status() == 200
    expect yard_room() == 0
    expect day.driver.client.get("{path}/directions").text_at("to_drop_off.0.to_place") == "Yard"

    unloading = `{"cases":148,"written_off":2,"station_id":3}`
    expect day.driver.client.post("{path}/unload", unloading).status() == 200
    expect ledger_totals() == [550, 148, 0, 400, 2]
    expect chief().get("/vans").text_at("0.place") == "Yard"
  })
}

test "a van doesn't set out from a depot's closed junction, unless a station is there too" {
  with_server(() => {
    day = yard_day()
    supply(yard, 100)
    day.move_van(1, "Yard")
    for road in [new_road("W", "Yard", 5), new_road("Yard", "E", 5)] {
      _ = new_id(close_road(road, "08:00", "09:30"))
    }

    directions = "/moves/{new_id(order_cases(1, yard, hill, 100))}/directions"
    expect clock_time(chief().get(directions), "to_drop_off.0.enters_at") == "09:30"
    expect chief().patch("/stations/{park}", `{"place":"Yard"}`).status() == 204
    expect clock_time(chief().get(directions), "to_drop_off.0.enters_at") == "09:05"
  })
}

test "two orders at once can't promise a depot's same cases" {
  with_server(() => {
    day = yard_day()
    supply(yard, 100)
    _ = day.add_van("Red", 120)
    statuses = simulate(only: [], () => {
      tasks.map_index(2, i => order_cases(i + 1, yard, hill, 60).status())
    })

    expect statuses.sorted() == [201, 409]
  })
}

// ## Room

test "an order for more than a depot's room is refused, after not_spare and before no_route" {
  with_server(() => {
    _ = yard_day()
    barn = new_depot("Barn", 50, add_person("bo", :captain))
    supply(yard, 60)
    for (cases, code) in [(61, "not_spare"), (51, "no_room"), (50, "no_route")] {
      refusal = order_cases(1, yard, barn, cases)
      expect refusal.status() == 409 and refusal.text_at("code") == code
    }

    _ = new_road("Yard", "Barn", 5)
    _ = new_id(order_cases(1, yard, barn, 50))
    expect chief().get("/depots").int_at("1.room") == 0 and yard_room() == 140
  })
}

test "an order takes up room in full, even if its source has run low" {
  with_server(() => {
    day = yard_day(fill_to: 100)
    day.finish_park()
    _ = new_id(order_cases(1, park, yard, 100))
    _ = day.captain.client.post("/stations/{park}/write-offs", cases_body(290))
    expect chief().get("/plan").int_at("under_way.0.cases") == 10 and yard_room() == 0

    supply(hill, 101)
    expect order_cases(day.add_van("Red", 120), hill, yard, 1).text_at("code") == "no_room"
  })
}

test "a lower fill_to stops no load or unloading" {
  with_server(() => {
    day = yard_day()
    path = "/moves/{new_id(order_cases(1, park, yard, 150))}"
    expect chief().patch("/depots/{yard}", `{"fill_to":0}`).status() == 204
    for step in ["load", "unload"] {
      expect day.driver.client.post("{path}/{step}", cases_body(150)).status() == 200
    }

    expect ledger_totals() == [850, 150, 0, 0, 0] and yard_room() == 0
  })
}

test "two orders at once can't take the same room" {
  with_server(() => {
    day = yard_day(at_hill: 600, fill_to: 199)
    _ = day.add_van("Red", 120)
    statuses = simulate(only: [], () => {
      tasks.map_index(2, i => order_cases(i + 1, [park, hill][i], yard, 100).status())
    })

    expect statuses.sorted() == [201, 409] and yard_room() == 99
  })
}
