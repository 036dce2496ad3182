import json
import keys
import server/scenarios { Reply, move_clock }
import ./scene {
  RaceDay, add_person, avenue, cases_body, chief, clock_time, close_road, count_at_new_marker, hill,
  hill_wants_100, hot_day, new_depot, new_id, new_road, new_station, new_van, order_cases, park,
  report_at, set_race, supply, today_at, with_server, yard, yard_day, yard_room,
}

with scenarios
with Keys, keys.KeyChecks = scene.fake_keys()

test "the chief orders a planned move, and it isn't offered again" {
  with_server(() => {
    _ = hot_day()
    offered = chief().get("/plan")
    expect offered.int_at("moves.size") == 1 and offered.int_at("moves.0.order.cases") == 200
    expect offered.json_at("sweeps") == "[]"
    expect offered.text_at("moves.0.deadline") == today_at("10:00")
    expect offered.int_at("moves.0.trip.to_drop_off.0.road_id") == avenue

    id = new_id(chief().post("/moves", offered.json_at("moves.0.order")))
    after = chief().get("/plan")
    expect after.int_at("moves.size") == 0 and after.int_at("unmet.size") == 0
    expect after.int_at("under_way.0.move_id") == id
    expect after.json_at("under_way.0.is_in_time") == "true"

    _ = close_road(avenue, "09:00", "10:30")
    expect chief().get("/plan").json_at("under_way.0.is_in_time") == "false"
  })
}

test "a planned move that a new closure has made late can only be ordered as late" {
  with_server(() => {
    _ = hot_day()
    order = chief().get("/plan").json_at("moves.0.order")
    _ = close_road(avenue, "09:00", "10:30")
    expect chief().post("/moves", order).text_at("code") == "too_late"

    revised = chief().get("/plan")
    expect revised.int_at("moves.size") == 0
    expect revised.text_at("late_moves.0.trip.to_drop_off.0.enters_at") == today_at("10:30")
    expect chief().post("/moves?may_be_late=true", order).status() == 201
  })
}

test "a move that arrives after the race isn't in time, even if its station isn't short" {
  with_server(() => {
    _ = hot_day()
    supply(hill, 100)
    expect chief().patch("/roads/{avenue}", `{"seconds":79200}`).status() == 204
    order = `{"van_id":1,"from_station_id":1,"to_station_id":2,"cases":100}`
    expect chief().post("/moves", order).text_at("code") == "too_late"
    expect chief().post("/moves?may_be_late=true", order).status() == 201
    expect chief().get("/plan").json_at("under_way.0.is_in_time") == "false"
  })
}

test "no move is in time once the last runner has gone by, even ahead of the slow pace" {
  with_server(() => {
    _ = hot_day()
    _ = close_road(avenue, "09:00", "10:30")
    order = `{"van_id":1,"from_station_id":1,"to_station_id":2,"cases":100}`
    expect chief().post("/moves?may_be_late=true", order).status() == 201
    expect chief().get("/plan").json_at("under_way.0.is_in_time") == "false"

    move_clock(1h)
    count_at_new_marker(30_000, [(10_000, "10:00")])
    expect chief().get("/plan").json_at("under_way.0.is_in_time") == "false"
    expect order_cases(2, park, hill, 100).text_at("code") == "too_late"
  })
}

// ## Depots

// Each as (van, source, destination, cases, when it's ready).
fn offers(plan: Reply, list: Str) -> List<(Int, Int, Int, Int, Text)> {
  List.filled_by(
    plan.int_at("{list}.size"),
    at => (
      plan.int_at("{list}.{at}.order.van_id"),
      plan.int_at("{list}.{at}.order.from_station_id"),
      plan.int_at("{list}.{at}.order.to_station_id"),
      plan.int_at("{list}.{at}.order.cases"),
      clock_time(plan, "{list}.{at}.trip.ready_at"),
    ),
  )
}

test "a depot supplies just what's short, even before the gun" {
  with_server(() => {
    _ = yard_day(gun: "10:00")
    supply(yard, 500)
    expect offers(chief().get("/plan"), "moves") == [(1, yard, hill, 100, "09:35")]
    expect chief().get("/plan").json_at("sweeps") == "[]"

    expect chief().patch("/vans/1", `{"is_in_service":false}`).status() == 204
    unmet = chief().get("/plan").json_at("unmet")
    expect unmet == `[{"station_id":2,"cases":100,"reason":"no_free_van"}]`
  })
}

test "a nearer depot goes before a station, and one that's no nearer doesn't" {
  with_server(() => {
    day = yard_day()
    day.finish_park()
    supply(yard, 100)
    day.move_van(1, "Yard")
    expect offers(chief().get("/plan"), "moves") == [(1, yard, hill, 100, "09:20")]

    day.move_van(1, "Park")
    expect chief().patch("/depots/{yard}", `{"place":"Park"}`).status() == 204
    expect offers(chief().get("/plan"), "moves") == [(1, park, hill, 150, "09:30")]
  })
}

test "a planned move waits at a depot's closed junction" {
  with_server(() => {
    day = yard_day()
    supply(yard, 100)
    day.move_van(1, "Yard")
    for road in [new_road("W", "Yard", 5), new_road("Yard", "E", 5)] {
      _ = new_id(close_road(road, "08:00", "09:30"))
    }

    offered = chief().get("/plan")
    expect offers(offered, "moves") == [(1, yard, hill, 100, "09:45")]
    expect clock_time(offered, "moves.0.trip.to_drop_off.0.enters_at") == "09:30"
  })
}

// ## Sweeps

test "a van that's left over sweeps what's left, if that's at least half a load" {
  with_server(() => {
    day = yard_day()
    day.finish_park()
    red = day.add_van("Red", 120)
    for (fill_to, cases) in [(200, 150), (75, 75), (74, 0)] {
      _ = chief().patch("/depots/{yard}", json.object().put("fill_to", fill_to).finish())
      offered = chief().get("/plan")
      expect offers(offered, "moves") == [(red, park, hill, 120, "09:30")]
      expect offers(offered, "sweeps")
        == if cases > 0 { [(1, park, yard, cases, "09:25")] } else { [] }
    }
  })
}

test "sweeps fill a depot's room, which only comes back with a smaller load or a cancellation" {
  with_server(() => {
    day = yard_day(at_hill: 400, fill_to: 250)
    day.finish_park()
    (red, green) = (day.add_van("Red", 120), day.add_van("Green", 50))
    offered = chief().get("/plan")
    expect offers(offered, "sweeps")
      == [(1, park, yard, 150, "09:25"), (red, park, yard, 100, "09:25")]

    ids = [0, 1].map(at => new_id(chief().post("/moves", offered.json_at("sweeps.{at}.order"))))
    after = chief().get("/plan")
    for at in [0, 1] { expect after.json_at("under_way.{at}.is_in_time") == "true" }
    expect after.json_at("sweeps") == "[]" and yard_room() == 0

    expect order_cases(green, park, yard, 1).text_at("code") == "no_room"
    expect chief().patch("/vans/{red}", `{"is_in_service":false}`).status() == 204
    expect order_cases(green, park, yard, 1).text_at("code") == "no_room"

    expect day.driver.client.post("/moves/{ids[0]}/load", cases_body(140)).status() == 200
    expect yard_room() == 10
    expect order_cases(green, park, yard, 11).text_at("code") == "no_room"
    expect chief().post("/moves/{ids[1]}/cancel", "").status() == 200
    expect yard_room() == 110
  })
}

test "a station with runners to come isn't swept, though the chief may order that" {
  with_server(() => {
    day = yard_day(at_hill: 400)
    day.pass_park()
    expect chief().get("/plan").json_at("sweeps") == "[]"
    expect order_cases(1, park, yard, 150).status() == 201
  })
}

// ## Extra cases

fn plan_with(extra_cases: Int) -> Reply { chief().get("/plan?extra_cases={extra_cases}") }

test "extra cases are in the order of that one reading, and the order is accepted" {
  with_server(() => {
    day = yard_day()
    day.pass_park()
    offered = plan_with(20)
    expect offers(offered, "moves") == [(1, park, hill, 120, "09:30")]

    for plain in [plan_with(0), chief().get("/plan")] {
      expect offers(plain, "moves") == [(1, park, hill, 100, "09:30")]
    }

    expect chief().get("/forecast").int_at("1.cases_short") == 100
    ordered = chief().post("/moves", offered.json_at("moves.0.order"))
    expect ordered.status() == 201 and ordered.int_at("order.cases") == 120
  })
}

test "extra cases stop at the van's capacity" {
  with_server(() => {
    day = yard_day()
    day.pass_park()
    for (extra, cases) in [(49, 149), (50, 150), (51, 150), (1_000_000_000, 150)] {
      expect offers(plan_with(extra), "moves") == [(1, park, hill, cases, "09:30")]
    }
  })
}

test "extra cases are a whole number from 0 to a billion" {
  with_server(() => {
    _ = yard_day()
    for extra in [
      "-1", "1.5", "lots", "1000000001", "", "1e3", "99999999999999999999", "1&extra_cases=2",
    ] {
      expect chief().get("/plan?extra_cases={extra}").status() == 400
    }
  })
}

test "a second van gets the extra too, and a full one leaves as much unmet" {
  with_server(() => {
    day = yard_day(at_hill: 200)
    day.pass_park()
    red = day.add_van("Red", 120)
    full = (1, park, hill, 150, "09:30")
    expect offers(chief().get("/plan"), "moves") == [full, (red, park, hill, 50, "09:30")]
    expect offers(plan_with(20), "moves") == [full, (red, park, hill, 70, "09:30")]

    expect chief().patch("/vans/{red}", `{"is_in_service":false}`).status() == 204
    offered = plan_with(20)
    expect offers(offered, "moves") == [full]
    expect offered.json_at("unmet") == `[{"station_id":2,"cases":50,"reason":"no_free_van"}]`
  })
}

test "a late move gets the extra" {
  with_server(() => {
    _ = hill_wants_100()
    _ = new_road("Park", "Hill", 60)
    offered = plan_with(20)
    expect offered.json_at("moves") == "[]"
    expect offers(offered, "late_moves") == [(1, park, hill, 120, "10:10")]
  })
}

test "a move from a depot gets the extra" {
  with_server(() => {
    _ = yard_day(gun: "10:00")
    supply(yard, 500)
    expect offers(plan_with(20), "moves") == [(1, yard, hill, 120, "09:35")]
  })
}

test "a sweep gets no extra, and a station that isn't short gets no move" {
  with_server(() => {
    day = yard_day(at_hill: 400, fill_to: 100)
    day.finish_park()
    offered = plan_with(20)
    expect offered.json_at("moves") == "[]" and offered.json_at("late_moves") == "[]"
    expect offers(offered, "sweeps") == [(1, park, yard, 100, "09:25")]
  })
}

test "a station gives no more extra than it can spare, so its order can be loaded" {
  with_server(() => {
    day = yard_day()
    day.pass_park()
    expect day.captain.client.post("/stations/{park}/write-offs", cases_body(190)).status() == 200
    offered = plan_with(20)
    expect offers(offered, "moves") == [(1, park, hill, 110, "09:30")]

    id = new_id(chief().post("/moves", offered.json_at("moves.0.order")))
    expect day.driver.client.post("/moves/{id}/load", cases_body(110)).status() == 200
    expect chief().get("/forecast").int_at("0.cases_short") == 0
  })
}

// ## A load that's cut

const short = 1
const near = 2
const far = 3

// It's 130 minutes after the gun, and the station at km 30 is 300 short. Near has 60 cases and Far
// can spare 390. Each has a van for 150, and van 3 holds 240 but would be late.
fn three_vans_for_one_station(is_far_a_station: Bool = false) -> RaceDay {
  set_race(gun: "06:50")
  (ann, dee) = (add_person("ann", :captain), add_person("dee", :driver))
  supply(new_station("Hill", 30_000, ann), 100)
  supply(new_depot("Near", 0, ann), 60)
  if is_far_a_station {
    supply(new_station("Far", 5_000, ann), 790)
    count_at_new_marker(5_000, [(10_000, "07:45")])
    report_at(far, "07:45", 400)
  } else {
    supply(new_depot("Far", 0, ann), 390)
  }

  count_at_new_marker(20_000, [(2_500, "08:35"), (4_000, "09:00")])
  _ = new_road("Near", "Hill", 1)
  _ = new_road("Far", "Hill", 25)
  _ = new_road("Far", "Garage", 20)
  for (place, capacity) in [("Near", 150), ("Far", 150), ("Garage", 240)] {
    _ = new_van(place, capacity, place, dee)
  }

  RaceDay { captain: ann, driver: dee }
}

test "a station gets no more than it's short, and the next has the cases that this frees" {
  with_server(() => {
    day = three_vans_for_one_station()
    next = new_station("Bridge", 31_000, day.captain)
    _ = new_road("Far", "Bridge", 25)
    _ = new_road("Far", "Barn", 30)

    offered = chief().get("/plan")
    expect offers(offered, "moves")
      == [(1, near, short, 60, "09:11"), (2, far, short, 150, "09:35")]
    expect offers(offered, "late_moves") == [(3, far, short, 90, "09:55")]
    expect offered.json_at("unmet") == `[{"station_id":4,"cases":385,"reason":"no_free_van"}]`

    _ = new_van("Barn", 150, "Barn", day.driver)
    revised = chief().get("/plan")
    expect offers(revised, "moves") == offers(offered, "moves")
    expect offers(revised, "late_moves")
      == [(3, far, short, 90, "09:55"), (4, far, next, 150, "10:05")]
    expect revised.json_at("unmet") == `[{"station_id":4,"cases":235,"reason":"no_leftovers"}]`
  })
}

test "a load that was cut still gets its extra" {
  with_server(() => {
    _ = three_vans_for_one_station()
    for (extra, late) in [(0, 90), (20, 110), (1_000, 240)] {
      offered = plan_with(extra)
      expect offers(offered, "moves")
        == [(1, near, short, 60, "09:11"), (2, far, short, 150, "09:35")]
      expect offers(offered, "late_moves") == [(3, far, short, late, "09:55")]
    }
  })
}

test "a load that was cut is still filled up" {
  with_server(() => {
    _ = three_vans_for_one_station(is_far_a_station: true)
    for offered in [chief().get("/plan"), plan_with(20)] {
      expect offers(offered, "moves")
        == [(1, near, short, 60, "09:11"), (2, far, short, 150, "09:35")]
      expect offers(offered, "late_moves") == [(3, far, short, 240, "09:55")]
    }
  })
}
