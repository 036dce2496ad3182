// How vans get past a place where the closed course runs through.
import keys
import server/scenarios
import ./scene { chief, clock_time, close_road, hill_wants_100, new_id, new_road, with_server }

with scenarios
with Keys, keys.KeyChecks = scene.fake_keys()

fn add_closed_road(from_place: Str, to_place: Str, until: Str) {
  _ = new_id(close_road(new_road(from_place, to_place, 5), "08:00", until))
}

// The course is closed on both sides of the place.
fn close_junction(place: Str, until: Str) {
  add_closed_road("west of {place}", place, until)
  add_closed_road(place, "east of {place}", until)
}

fn add_way_through(place: Str) {
  _ = new_road("Park", place, 5)
  _ = new_road(place, "Hill", 5)
}

fn planned_for() -> Text { clock_time(chief().get("/plan"), "moves.0.trip.ready_at") }

test "a van waits at a closed junction, unless there's a quicker way around" {
  with_server(() => {
    _ = hill_wants_100()
    add_way_through("X")
    close_junction("X", until: "09:30")
    expect clock_time(chief().get("/plan"), "moves.0.trip.to_drop_off.0.leaves_at") == "09:10"
    expect planned_for() == "09:40"

    around = new_road("Park", "Hill", 20)
    expect chief().get("/plan").int_at("moves.0.trip.to_drop_off.0.road_id") == around
    expect planned_for() == "09:30"
  })
}

test "closed roads that all lead to one other place don't close a junction" {
  with_server(() => {
    _ = hill_wants_100()
    add_way_through("X")
    for (from_place, to_place) in [("W", "X"), ("X", "W"), ("X", "X")] {
      add_closed_road(from_place, to_place, until: "09:30")
      expect planned_for() == "09:20"
    }
  })
}

test "a van that has driven up to a closed junction doesn't leave until it opens" {
  with_server(() => {
    day = hill_wants_100()
    add_way_through("X")
    close_junction("X", until: "09:30")
    path = day.load_planned_move()
    expect day.driver.client.put("/vans/1/place", `{"place":"X"}`).status() == 204
    expect clock_time(day.driver.client.get("{path}/directions"), "to_drop_off.0.enters_at")
      == "09:30"
    expect clock_time(chief().get("/plan"), "under_way.0.ready_at") == "09:40"
  })
}

test "an order that a closed junction makes late is refused" {
  with_server(() => {
    _ = hill_wants_100()
    add_way_through("X")
    order = chief().get("/plan").json_at("moves.0.order")
    close_junction("X", until: "11:00")
    expect chief().post("/moves", order).text_at("code") == "too_late"
  })
}

test "stations on the closed course can still give and get cases" {
  with_server(() => {
    day = hill_wants_100()
    _ = new_road("Park", "Hill", 20)
    for place in ["Park", "Hill"] { close_junction(place, until: "23:59") }
    expect planned_for() == "09:30"
    expect clock_time(day.driver.client.get("{day.load_planned_move()}/directions"), "ready_at")
      == "09:25"
  })
}

test "a van may set out from any station's closed junction, but not drive through one" {
  with_server(() => {
    day = hill_wants_100()
    add_way_through("Bridge")
    for place in ["Park", "Bridge"] { close_junction(place, until: "09:30") }
    expect day.driver.client.put("/vans/1/place", `{"place":"Bridge"}`).status() == 204

    offered = chief().get("/plan")
    expect clock_time(offered, "moves.0.trip.to_pickup.0.enters_at") == "09:00"
    expect clock_time(offered, "moves.0.trip.to_drop_off.0.enters_at") == "09:10"
    expect clock_time(offered, "moves.0.trip.to_drop_off.1.enters_at") == "09:30"
  })
}
