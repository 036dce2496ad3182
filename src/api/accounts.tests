import keys
import server/scenarios { anonymous }
import ./scene { add_person, chief, set_race, with_server }

with scenarios
with Keys, keys.KeyChecks = scene.fake_keys()

test "only a chief hands out tokens, and a new token ends the last one" {
  with_server(() => {
    set_race()
    ann = add_person("ann", :captain)
    expect ann.client.get("/race").status() == 200 and anonymous().get("/race").status() == 401
    expect ann.client.post("/accounts/{ann.id}/token", "").status() == 403
    expect chief().post("/accounts/{ann.id}/token", "").status() == 201
    expect ann.client.get("/race").status() == 401
  })
}
