import keys
import server/scenarios { move_clock }
import ./scene { chief, close_road, hot_day, new_id, today_at, with_server }

with scenarios
with Keys, keys.KeyChecks = scene.fake_keys()

test "the chief orders a planned move, and it isn't offered again" {
  with_server(() => {
    day = hot_day()
    offered = chief().get("/plan")
    expect offered.int_at("moves.size") == 1 and offered.int_at("moves.0.order.cases") == 200
    expect offered.text_at("moves.0.deadline") == today_at("10:00")
    expect offered.int_at("moves.0.trip.to_drop_off.0.road_id") == day.avenue

    id = new_id(chief().post("/moves", offered.json_at("moves.0.order")))
    after = chief().get("/plan")
    expect after.int_at("moves.size") == 0 and after.int_at("unmet.size") == 0
    expect after.int_at("under_way.0.move_id") == id
    expect after.json_at("under_way.0.is_in_time") == "true"

    _ = close_road(day.avenue, "09:00", "10:30")
    expect chief().get("/plan").json_at("under_way.0.is_in_time") == "false"
  })
}

test "a planned move that a new closure has made late can only be ordered as late" {
  with_server(() => {
    day = hot_day()
    order = chief().get("/plan").json_at("moves.0.order")
    _ = close_road(day.avenue, "09:00", "10:30")
    expect chief().post("/moves", order).text_at("code") == "too_late"

    revised = chief().get("/plan")
    expect revised.int_at("moves.size") == 0
    expect revised.text_at("late_moves.0.trip.to_drop_off.0.enters_at") == today_at("10:30")
    expect chief().post("/moves?may_be_late=true", order).status() == 201
  })
}

test "a move that arrives after the race isn't in time, even if its station isn't short" {
  with_server(() => {
    day = hot_day()
    scene.supply(day.hill, 100)
    expect chief().patch("/roads/{day.avenue}", `{"seconds":79200}`).status() == 204
    order = `{"van_id":1,"from_station_id":1,"to_station_id":2,"cases":100}`
    expect chief().post("/moves", order).text_at("code") == "too_late"
    expect chief().post("/moves?may_be_late=true", order).status() == 201
    expect chief().get("/plan").json_at("under_way.0.is_in_time") == "false"
  })
}

test "no move is in time once the last runner has gone by, even ahead of the slow pace" {
  with_server(() => {
    day = hot_day()
    _ = close_road(day.avenue, "09:00", "10:30")
    order = `{"van_id":1,"from_station_id":1,"to_station_id":2,"cases":100}`
    expect chief().post("/moves?may_be_late=true", order).status() == 201
    expect chief().get("/plan").json_at("under_way.0.is_in_time") == "false"

    move_clock(1h)
    _ = new_id(scene.enter_count(chief(), scene.new_marker(30_000), 10_000, "10:00"))
    expect chief().get("/plan").json_at("under_way.0.is_in_time") == "false"
    expect day.order(2, 100).text_at("code") == "too_late"
  })
}
