import keys
import server/scenarios
import ./scene { add_person, chief, new_station, station_body, with_server }

with scenarios
with Keys, keys.KeyChecks = scene.fake_keys()

test "stations are listed in the order that runners meet them, even after one is moved" {
  with_server(() => {
    ann = add_person("ann", :captain)
    (hill, park) = (new_station("Hill", 30_000, ann), new_station("Park", 5_000, ann))
    expect ann.client.get("/stations").int_at("0.id") == park
    expect chief().patch("/stations/{park}", `{"meters":35000}`).status() == 204
    expect ann.client.get("/stations").int_at("0.id") == hill
    expect ann.client.get("/stations").int_at("1.captain_id") == ann.id
  })
}

test "a station has a name of its own, and only a captain can run it" {
  with_server(() => {
    (ann, dee) = (add_person("ann", :captain), add_person("dee", :driver))
    expect chief().get("/accounts").text_at("items.2.role") == "driver"
    park = new_station("Park", 5_000, ann)
    expect chief().post("/stations", station_body("Park", 6_000, ann.id)).status() == 409
    expect chief().post("/stations", station_body("Hill", 6_000, dee.id)).status() == 400
    expect chief().patch("/stations/{park}", `{"captain_id":99}`).text_at("code") == "wrong_role"
    expect chief().patch("/stations/{park}", `{"captain_id":null}`).status() == 204
  })
}
