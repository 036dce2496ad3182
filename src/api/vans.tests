import json
import keys
import tasks
import server/scenarios { Reply }
import ./scene {
  add_person, cases_body, chief, database_refuses, hill, hot_day, new_id, new_van, order_cases,
  park, with_old_database, with_server,
}

with scenarios
with Keys, keys.KeyChecks = scene.fake_keys()

test "a driver says where their own van is, until it's taken from them" {
  with_server(() => {
    (dee, eli) = (add_person("dee", :driver), add_person("eli", :driver))
    van = new_van("Blue", 100, "Garage", dee)
    expect dee.client.put("/vans/{van}/place", `{"place":"Park"}`).status() == 204
    expect eli.client.put("/vans/{van}/place", `{"place":"Hill"}`).status() == 403

    expect chief().patch("/vans/{van}", `{"driver_id":null}`).status() == 204
    expect dee.client.put("/vans/{van}/place", `{"place":"Hill"}`).status() == 403
    expect eli.client.get("/vans").text_at("0.place") == "Park"
  })
}

fn set_capacity(van: Int, capacity: Int) -> Reply {
  chief().patch("/vans/{van}", json.object().put("capacity", capacity).finish())
}

test "a van's capacity can't fall below its order, or below what's on board" {
  with_server(() => {
    day = hot_day()
    path = "/moves/{new_id(order_cases(1, park, hill, 100))}"
    expect set_capacity(1, 99).text_at("code") == "over_capacity"
    expect set_capacity(1, 100).status() == 204 and set_capacity(2, 1).status() == 204

    expect day.driver.client.post("{path}/load", cases_body(60)).status() == 200
    expect set_capacity(1, 59).text_at("code") == "over_capacity"
    expect set_capacity(1, 60).status() == 204

    expect day.driver.client.post("{path}/unload", cases_body(60)).status() == 200
    expect set_capacity(1, 1).status() == 204
  })
}

test "once its order is canceled a van may shrink, and the plan sends another" {
  with_server(() => {
    _ = hot_day()
    expect chief().post("/moves/{new_id(order_cases(1, park, hill, 100))}/cancel", "").status()
      == 200
    expect set_capacity(1, 10).status() == 204
    expect chief().get("/plan").int_at("moves.0.order.van_id") == 2
  })
}

test "a van can't be given an order and made too small for it at once" {
  with_server(() => {
    _ = hot_day()
    statuses = simulate(only: [], () => {
      tasks.map_index(
        2,
        i => (if i == 0 { order_cases(1, park, hill, 100) } else { set_capacity(1, 10) }).status(),
      )
    })

    expect statuses == [201, 409] or statuses == [409, 204]
  })
}

test "the database refuses a van that's too small for its job, or a second job" {
  with_server(() => {
    day = hot_day()
    _ = new_id(order_cases(1, park, hill, 100))
    expect database_refuses("update van set capacity = 99 where id = 1")
    expect database_refuses("update move set cases = 201 where id = 1")
    expect not database_refuses("update van set capacity = 100 where id = 1")

    _ = day.driver.client.post(
      "/moves/{new_id(order_cases(2, park, hill, 100))}/load",
      cases_body(60),
    )
    expect database_refuses("update van set capacity = 59 where id = 2")
    expect database_refuses("update move set van_id = 1 where id = 2")
    expect not database_refuses("update van set capacity = 60 where id = 2")
  })
}

test "a database whose vans were already too small for their jobs is repaired" {
  rows: Sql = """
    insert into station (name, meters, place) values ('Park', 1, 'Park'), ('Hill', 2, 'Hill');
    insert into stock values (1, 90, 0, 0, 0, 0, 90), (2, 0, 0, 0, 0, 0, 0);
    insert into van (name, capacity, place, is_in_service)
      values ('Blue', 10, 'Park', true), ('Red', 10, 'Park', true);
    with loading as (update stock set sent = 60, on_hand = 30 where id = 1)
    insert into move (van_id, from_station_id, to_station_id, cases, state, loaded, on_board)
      values (1, 1, 2, 100, 'ordered', 0, 0), (2, 1, 2, 100, 'loaded', 60, 60)
    """
  with_old_database(before: "set cases = capacity", rows, () => {
    (vans, moves) = (chief().get("/vans"), chief().get("/moves"))
    expect vans.int_at("0.capacity") == 10 and moves.int_at("items.0.order.cases") == 10
    expect vans.int_at("1.capacity") == 60 and moves.int_at("items.1.on_board") == 60
  })
}
