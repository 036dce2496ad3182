// Helpers for tests that run the real server beside an empty database, on a simulated network and
// clock. The clock starts just after 09:00 on 2027-03-01.
import json
import keys { FakeKeys }
import sql
import time
import server/db { Schema }
import server/scenarios { Reply, TestClient, as_user }
import server/test_db
import ../access { Role }
import ../database
import ../main

const admin_token: Str = "the admin's token for tests"

// The test database accepts any client, so its password is empty.
pub fn fake_keys() -> FakeKeys {
  FakeKeys.with_keys([("DATABASE_URL", "".bytes), ("ADMIN_TOKEN", admin_token.bytes)])
}

pub fn with_server(steps: fn()) { test_db.run(main.main, database.Migrations.steps, steps) }

// Starts the server on a database that an earlier release left with these rows. That release had
// the migrations `before` the one whose SQL has those words, and the server then runs the rest.
pub fn with_old_database(before: Str, rows: Sql, steps: fn()) {
  all = database.Migrations.steps
  next = all.find_where(step => step.statement().with_placeholders().contains(before))
    else panic("some migration has those words")
  test_db.run(main.main, all[..next], inserts: [rows], steps)
}

fn with_token(name: Str, token: Str) -> TestClient {
  as_user(name).with_header("authorization", "Bearer {token}")
}

pub fn chief() -> TestClient { with_token("admin", admin_token) }

pub fn new_id(reply: Reply) -> Int {
  expect reply.status() == 201
  reply.int_at("id")
}

pub data Person { id: Int, client: TestClient }

pub fn add_person(name: Str, role: Role) -> Person {
  id = new_id(chief().post("/accounts", json.object().put("name", name).put("role", role).finish()))
  Person { id, client: with_token(name, chief().post("/accounts/{id}/token", "").text_at("token")) }
}

// The race began an hour ago, and each station is planned to use 400 cases for 10,000 runners.
pub fn race_body(
  runners: Int = 10_000,
  fast_seconds_per_km: Int = 240,
  gun: Str = "08:00",
) -> Text {
  json.object()
    .put("starts_at", today_at(gun))
    .put("runners", runners)
    .put("planned_cases_per_1000_runners", 40)
    .put("fast_seconds_per_km", fast_seconds_per_km)
    .put("slow_seconds_per_km", 600)
    .put("handling_seconds", 300)
    .finish()
}

pub fn set_race(gun: Str = "08:00") {
  expect chief().put("/race", race_body(gun: gun)).status() == 204
}

// Vans reach the station at a place of the same name.
pub fn station_body(name: Str, meters: Int, captain_id: Int) -> Text {
  json.object()
    .put("name", name)
    .put("meters", meters)
    .put("place", name)
    .put("captain_id", captain_id)
    .finish()
}

pub fn new_station(name: Str, meters: Int, captain: Person) -> Int {
  new_id(chief().post("/stations", station_body(name, meters, captain.id)))
}

// Vans reach the depot at a place of the same name.
pub fn depot_body(name: Str, fill_to: Int, captain_id: Int) -> Text {
  json.object()
    .put("name", name)
    .put("place", name)
    .put("fill_to", fill_to)
    .put("captain_id", captain_id)
    .finish()
}

pub fn new_depot(name: Str, fill_to: Int, captain: Person) -> Int {
  new_id(chief().post("/depots", depot_body(name, fill_to, captain.id)))
}

pub fn cases_body(cases: Int) -> Text { json.object().put("cases", cases).finish() }

pub fn unloading_at(station: Int, cases: Int) -> Text {
  json.object().put("cases", cases).put("station_id", station).finish()
}

pub fn supply(station: Int, cases: Int) {
  expect chief().post("/stations/{station}/deliveries", cases_body(cases)).status() == 200
}

pub fn write_off(station: Int, cases: Int) {
  expect chief().post("/stations/{station}/write-offs", cases_body(cases)).status() == 200
}

pub fn on_hand(station: Int) -> Int { chief().get("/stations/{station}/stock").int_at("on_hand") }

// Sends a statement straight to the database, and returns whether it was refused.
pub fn database_refuses(statement: sql.Statement) -> Bool {
  with db.Pool = db.new_pool(), db.Db = test_db.of_scene() {
    db.transaction(tx => tx.execute(statement)) catch _ { return true }
  }

  false
}

pub fn new_marker(meters: Int) -> Int {
  new_id(chief().post("/markers", json.object().put("meters", meters).finish()))
}

// `clock_time` is on the day of the race, as in "08:30".
pub fn today_at(clock_time: Str) -> Text { "2027-03-01T{clock_time}:00.000Z" }

pub fn moment_at(clock_time: Str) -> Moment {
  time.parse(today_at(clock_time)) else panic("it's a time of day")
}

// As in "09:40".
pub fn clock_time(reply: Reply, field: Str) -> Text { reply.text_at(field)[11..16] }

pub fn enter_count(client: TestClient, marker: Int, passed: Int, clock_time: Str) -> Reply {
  body = json.object().put("passed", passed).put("at", today_at(clock_time)).finish()
  client.post("/markers/{marker}/counts", body)
}

// Adds a marker that has made these counts, each a total and a time of day.
pub fn count_at_new_marker(meters: Int, counts: [(Int, Str)]) {
  marker = new_marker(meters)
  for (passed, at) in counts { _ = new_id(enter_count(chief(), marker, passed, at)) }
}

pub fn report_opened(client: TestClient, station: Int, opened: Int) -> Reply {
  client.post("/stations/{station}/reports", json.object().put("opened", opened).finish())
}

// A report that says when it was taken.
pub data Tally is json.Json { opened: Int, at: Moment, is_correction: Bool = false }

pub fn send_tally(client: TestClient, station: Int, tally: Tally) -> Reply {
  client.post("/stations/{station}/reports", json.encode(tally))
}

pub fn report_at(station: Int, clock_time: Str, opened: Int, is_correction: Bool = false) {
  tally = Tally { opened, at: moment_at(clock_time), is_correction }
  expect send_tally(chief(), station, tally).status() == 200
}

pub fn new_road(from_place: Str, to_place: Str, minutes: Int, crosses: [Int] = []) -> Int {
  body = json.object()
    .put("from_place", from_place)
    .put("to_place", to_place)
    .put("seconds", minutes * 60)
    .put("crosses", crosses)
    .finish()
  new_id(chief().post("/roads", body))
}

pub fn close_road(road: Int, from: Str, until: Str) -> Reply {
  body = json.object().put("starts_at", today_at(from)).put("ends_at", today_at(until)).finish()
  chief().post("/roads/{road}/closures", body)
}

pub fn new_van(name: Str, capacity: Int, place: Str, driver: Person) -> Int {
  body = json.object()
    .put("name", name)
    .put("capacity", capacity)
    .put("place", place)
    .put("driver_id", driver.id)
    .finish()
  new_id(chief().post("/vans", body))
}

pub fn order_cases(van: Int, from: Int, to: Int, cases: Int, may_be_late: Bool = false) -> Reply {
  body = json.object()
    .put("van_id", van)
    .put("from_station_id", from)
    .put("to_station_id", to)
    .put("cases", cases)
    .finish()
  chief().post(if may_be_late { "/moves?may_be_late=true" } else { "/moves" }, body)
}

// The cases at stations, at depots, on vans, opened and written off, which have to add up to those
// delivered.
pub fn ledger_totals() -> List<Int> {
  reply = chief().get("/ledger")
  names = ["at_stations", "at_depots", "on_vans", "opened", "written_off"]
  parts = names.map(name => reply.int_at(name))
  expect parts.sum() == reply.int_at("delivered")
  parts
}

// ## A day at the race
// Each of these days has a park at km 5 and a hill at km 30, which each need 400 cases.

pub const park = 1
pub const hill = 2

// A day with a third site has one or the other.
pub const bridge = 3
pub const yard = 3

// On a day that has roads, this one takes 20 minutes from the park to the hill.
pub const avenue = 1

// The captain runs every site, and the driver has every van.
pub data RaceDay { captain: Person, driver: Person }

// There are no vans, roads, markers or reports yet.
pub fn race_day(at_park: Int = 700, at_hill: Int = 300, gun: Str = "08:00") -> RaceDay {
  set_race(gun)
  day = RaceDay { captain: add_person("ann", :captain), driver: add_person("dee", :driver) }
  expect new_station("Park", 5_000, day.captain) == park
  expect new_station("Hill", 30_000, day.captain) == hill
  supply(park, at_park)
  supply(hill, at_hill)
  day
}

// Everyone has passed the park, which has 300 cases left. The hill lacks 100, and could run dry at
// 10:00. Vans 1 and 2 hold 200, and are at a garage 10 minutes from the park.
pub fn hot_day() -> RaceDay {
  day = race_day()
  day.finish_park(counted_at: "08:55")
  for name in ["Blue", "Red"] { _ = new_van(name, 200, "Garage", day.driver) }
  expect new_road("Park", "Hill", 20) == avenue
  _ = new_road("Garage", "Park", 10)
  day
}

// The bridge is a station at km 35, with the 400 cases that it needs. Van 1 holds 150, and is at
// the park. There are no roads.
pub fn bridge_day(at_park: Int = 700) -> RaceDay {
  day = race_day(at_park)
  expect new_station("Bridge", 35_000, day.captain) == bridge
  supply(bridge, 400)
  _ = day.add_van("Blue", 150)
  day
}

// It's that day, once the park can spare the 100 cases that the hill lacks.
pub fn hill_wants_100() -> RaceDay {
  day = bridge_day()
  day.pass_park()
  day
}

// The yard is an empty depot, 15 minutes from the park and 10 from the hill. Van 1 holds 150, and
// is at the park.
pub fn yard_day(at_hill: Int = 300, fill_to: Int = 200, gun: Str = "08:00") -> RaceDay {
  day = race_day(at_hill: at_hill, gun: gun)
  expect new_depot("Yard", fill_to, day.captain) == yard
  expect new_road("Park", "Hill", 20) == avenue
  _ = new_road("Park", "Yard", 15)
  _ = new_road("Yard", "Hill", 10)
  _ = day.add_van("Blue", 150)
  day
}

pub fn yard_room() -> Int { chief().get("/depots").int_at("0.room") }

// It's at the park.
pub fn RaceDay.add_van(self, name: Str, capacity: Int) -> Int {
  new_van(name, capacity, "Park", @driver)
}

pub fn RaceDay.move_van(self, van: Int, place: Str) {
  body = json.object().put("place", place).finish()
  expect @driver.client.put("/vans/{van}/place", body).status() == 204
}

// Everyone has passed the park, and it can spare 300.
pub fn RaceDay.finish_park(self, counted_at: Str = "09:00") {
  count_at_new_marker(5_000, [(10_000, counted_at)])
  expect report_opened(@captain.client, park, 400).status() == 200
}

// 9,000 runners have passed the park, and it can spare 300.
pub fn RaceDay.pass_park(self) {
  count_at_new_marker(5_000, [(9_000, "09:00")])
  expect report_opened(@captain.client, park, 360).status() == 200
}

// Orders and loads the move that the plan offers, and returns its path.
pub fn RaceDay.load_planned_move(self) -> Text {
  order = chief().get("/plan").json_at("moves.0.order")
  path = "/moves/{new_id(chief().post("/moves", order))}"
  expect @driver.client.post("{path}/load", cases_body(100)).status() == 200
  path
}

// Van 1 takes them there from the park, whether or not that's in time.
pub fn RaceDay.bring_to_hill(self, cases: Int) {
  id = new_id(order_cases(1, park, hill, cases, may_be_late: true))
  for step in ["load", "unload"] {
    expect @driver.client.post("/moves/{id}/{step}", cases_body(cases)).status() == 200
  }
}
