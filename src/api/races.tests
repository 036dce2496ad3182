import keys
import server/scenarios
import ./scene { chief, race_body, set_race, with_server }

with scenarios
with Keys, keys.KeyChecks = scene.fake_keys()

test "the chief sets the race, and may change it to any other that makes sense" {
  with_server(() => {
    expect chief().get("/race").status() == 404
    set_race()
    expect chief().put("/race", race_body(runners: 9_000)).status() == 204
    expect chief().put("/race", race_body(runners: 0)).status() == 400
    expect chief().put("/race", race_body(fast_seconds_per_km: 601)).status() == 400
    expect chief().get("/race").int_at("runners") == 9_000
  })
}
