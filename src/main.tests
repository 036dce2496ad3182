// Tests that find every route by themselves, including any that's added later.
import json
import keys
import server/access_test { Customer }
import server/request_search
import server/scenarios
import server/test_db
import ./api/scene {
  add_person, cases_body, chief, close_road, enter_count, new_depot, new_id, new_marker, new_road,
  new_station, new_van, order_cases, report_opened, set_race, supply, unloading_at, with_server,
}

with scenarios
with Keys, keys.KeyChecks = scene.fake_keys()

// A crew with two stations and a depot, and a move at each stage. All crews work at the same race.
fn set_up_crew(name: Str) -> Customer {
  set_race()
  timer = add_person("{name} timer", :timer)
  (captain, driver) = (add_person("{name} captain", :captain), add_person("{name} driver", :driver))
  park = new_station("{name} park", 5_000, captain)
  hill = new_station("{name} hill", 30_000, captain)
  yard = new_depot("{name} yard", 20, captain)
  avenue = new_road("{name} park", "{name} hill", 20)
  _ = close_road(new_road("{name} east", "{name} west", 5, [avenue]), "11:00", "12:00")

  supply(park, 700)
  supply(yard, 10)
  _ = enter_count(timer.client, new_marker(5_000 + park), 9_000, "08:55")
  _ = report_opened(captain.client, park, 360)
  _ = captain.client.post("/stations/{park}/write-offs", cases_body(1))

  back = json.object().put("to_station_id", park).finish()
  for steps_done in 0..3 {
    van = new_van("{name} van {steps_done}", 50, "{name} park", driver)
    id = new_id(order_cases(van, park, hill, 2))
    for step in ["load", "unload"][..steps_done] {
      body = if step == "load" { cases_body(2) } else { unloading_at(park, 2) }
      expect driver.client.post("/moves/{id}/{step}", body).status() == 200
      if step == "load" {
        expect chief().post("/moves/{id}/redirect", back).status() == 200
      }
    }
  }

  free_van = new_van("{name} free van", 50, "{name} park", driver)
  canceled = new_id(order_cases(free_van, park, hill, 2))
  expect chief().post("/moves/{canceled}/cancel", "").status() == 200

  writes = "POST PUT PATCH DELETE /* except"
  chiefs_reads = "GET /plan /accounts"
  Customer {
    people: [chief(), captain.client, timer.client, driver.client],
    refused: [
      (captain.client, "{writes} /stations/:id/reports /stations/:id/write-offs"),
      (timer.client, "{writes} /markers/:id/counts /counts/:id"),
      (driver.client, "{writes} /vans/:id/place /moves/:id/load /moves/:id/unload"),
      (captain.client, chiefs_reads),
      (timer.client, chiefs_reads),
      (driver.client, chiefs_reads),
    ],
  }
}

test "each role may only write its own part" {
  set_time_limit(10m)
  access_test.run(with_server, set_up_crew, [:shared("/*")], read_rows: test_db.rows)
}

test "no series of requests breaks a rule or gets a 500" (seed: request_search.Seed) {
  set_time_limit(10m)
  request_search.run(with_server, seed, set_up_crew, requests: 150)
}
