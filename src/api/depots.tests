import keys
import sql
import tasks
import server/scenarios
import server/test_db
import ./scene {
  add_person, cases_body, chief, database_refuses, depot_body, hill, ledger_totals, new_depot,
  new_id, report_opened, station_body, supply, with_old_database, with_server, yard, yard_day,
  yard_room,
}

with scenarios
with Keys, keys.KeyChecks = scene.fake_keys()

test "the crew sees the depots by id, as the chief last changed them" {
  with_server(() => {
    ann = add_person("ann", :captain)
    id = new_depot("Yard", 200, ann)
    _ = new_id(chief().post("/depots", `{"name":"Barn","place":"Farm","fill_to":1000000000}`))
    expect chief().patch("/depots/{id}", `{"place":"Gate","fill_to":0}`).status() == 204

    listed = ann.client.get("/depots")
    expect listed.json_at("0")
      == `{"id":1,"name":"Yard","place":"Gate","fill_to":0,"captain_id":2,"on_hand":0,"room":0}`
    expect listed.text_at("1.name") == "Barn" and listed.int_at("size") == 2
  })
}

test "a depot's details are checked, and it shares no name with a station" {
  with_server(() => {
    _ = yard_day()
    (bo, eli) = (add_person("bo", :captain), add_person("eli", :driver))
    for fill_to in [-1, 1_000_000_001] {
      expect chief().post("/depots", depot_body("Barn", fill_to, bo.id)).status() == 400
    }

    expect chief().post("/depots", depot_body("Barn", 1, eli.id)).text_at("code") == "wrong_role"
    expect chief().patch("/depots/{yard}", `{"captain_id":99}`).text_at("code") == "wrong_role"

    expect chief().post("/depots", depot_body("Park", 1, bo.id)).status() == 409
    expect chief().post("/stations", station_body("Yard", 1, bo.id)).status() == 409
    expect chief().patch("/depots/{yard}", `{"name":"Hill"}`).status() == 409
    expect chief().patch("/stations/{hill}", `{"name":"Yard"}`).status() == 409
  })
}

test "a depot isn't a station, and a station isn't a depot" {
  with_server(() => {
    day = yard_day()
    expect chief().get("/stations").int_at("size") == 2
    expect chief().get("/forecast").int_at("size") == 2
    expect chief().get("/depots").int_at("size") == 1
    expect report_opened(day.captain.client, yard, 0).status() == 404
    expect chief().patch("/stations/{yard}", `{"place":"X"}`).status() == 404
    expect chief().patch("/depots/{hill}", `{"place":"X"}`).status() == 404

    expect database_refuses("update station set meters = 1 where name = 'Yard'")
    expect database_refuses("update station set fill_to = 1 where name = 'Hill'")
  })
}

test "a race has ten depots besides its stations, even if the last two are added at once" {
  with_server(() => {
    _ = yard_day()
    bo = add_person("bo", :captain)
    for n in 2..=9 { _ = new_depot("{n}", 0, bo) }

    statuses = simulate(only: [], () => {
      tasks.map_index(2, n => chief().post("/depots", depot_body("last {n}", 0, bo.id)).status())
    })

    expect statuses.sorted() == [201, 409]
    expect chief().post("/depots", depot_body("11", 0, bo.id)).text_at("code") == "over_quota"
  })
}

test "a depot keeps books as a station does, and the ledger shows its cases apart" {
  with_server(() => {
    day = yard_day(gun: "10:00")
    supply(yard, 500)
    expect yard_room() == 0
    expect ledger_totals() == [1_000, 500, 0, 0, 0]

    path = "/stations/{yard}"
    expect add_person("bo", :captain).client.post("{path}/write-offs", cases_body(10)).status()
      == 403
    expect day.captain.client.post("{path}/write-offs", cases_body(10)).status() == 200
    expect day.captain.client.post("{path}/deliveries", cases_body(10)).status() == 403
    supply(yard, 5)
    expect ledger_totals() == [1_000, 495, 0, 0, 10]
    expect day.driver.client.get("{path}/stock").int_at("on_hand") == 495
    expect day.driver.client.get("{path}/journal").text_at("items.1.kind") == "written_off"
    expect test_db.rows("select id from dry_spell").is_empty()
  })
}

test "a database from before depots keeps its stations, and a depot gets the next id" {
  rows: Sql = """
    insert into station (name, meters, place) values ('Park', 1, 'Park');
    insert into stock values (1, 90, 0, 0, 0, 0, 90)
    """
  with_old_database(before: "add column is_depot", rows, () => {
    expect new_id(chief().post("/depots", `{"name":"Yard","place":"Yard","fill_to":5}`)) == 2
    expect chief().get("/stations").text_at("0.name") == "Park"
    totals = chief().get("/ledger")
    expect totals.int_at("at_stations") == 90 and totals.int_at("at_depots") == 0
  })
}
