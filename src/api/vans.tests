import keys
import server/scenarios
import ./scene { add_person, chief, new_van, with_server }

with scenarios
with Keys, keys.KeyChecks = scene.fake_keys()

test "a driver says where their own van is, until it's taken from them" {
  with_server(() => {
    (dee, eli) = (add_person("dee", :driver), add_person("eli", :driver))
    van = new_van("Blue", 100, "Depot", dee)
    expect dee.client.put("/vans/{van}/place", `{"place":"Park"}`).status() == 204
    expect eli.client.put("/vans/{van}/place", `{"place":"Hill"}`).status() == 403

    expect chief().patch("/vans/{van}", `{"driver_id":null}`).status() == 204
    expect dee.client.put("/vans/{van}/place", `{"place":"Hill"}`).status() == 403
    expect eli.client.get("/vans").text_at("0.place") == "Park"
  })
}
