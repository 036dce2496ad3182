import keys
import server/scenarios
import ./scene { chief, close_road, new_id, new_road, with_server }

with scenarios
with Keys, keys.KeyChecks = scene.fake_keys()

test "a crossing belongs to both of its roads, and outlasts a change of travel time" {
  with_server(() => {
    avenue = new_road("A", "B", 10)
    lane = new_road("X", "Y", 5, crosses: [avenue])
    expect chief().patch("/roads/{avenue}", `{"seconds":900}`).status() == 204
    listed = chief().get("/roads")
    expect listed.int_at("0.seconds") == 900
    expect listed.int_at("0.crosses.0") == lane and listed.int_at("1.crosses.0") == avenue

    expect chief().patch("/roads/{avenue}", `{"crosses":[99]}`).text_at("code") == "unknown_road"
    expect chief().patch("/roads/{avenue}", `{"crosses":[]}`).status() == 204
    expect chief().get("/roads").int_at("1.crosses.size") == 0
  })
}

test "a closure needs a road and a length, and doesn't vanish with its road" {
  with_server(() => {
    avenue = new_road("A", "B", 10)
    expect close_road(99, "09:00", "10:00").status() == 404
    expect close_road(avenue, "10:00", "10:00").status() == 400
    closure = new_id(close_road(avenue, "09:00", "10:00"))
    expect chief().get("/closures").int_at("0.road_id") == avenue

    expect chief().delete("/roads/{avenue}").text_at("code") == "has_closures"
    expect chief().delete("/closures/{closure}").status() == 204
    expect chief().delete("/roads/{avenue}").status() == 204
  })
}
