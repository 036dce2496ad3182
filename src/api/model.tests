// Makes random requests of the whole server, and compares each answer with a plain model's. Vans
// take cases among the park, the hill and a depot, while orders, capacities, the depot's room and
// the park's need all change. A driver may unload at any of them, whatever the chief has said.
import json
import keys
import random
import server/scenarios { Reply, TestClient }
import ./scene {
  RaceDay, add_person, cases_body, chief, hot_day, new_depot, new_road, on_hand, order_cases,
  race_body, supply, with_server, yard_room,
}

with scenarios
with Keys, keys.KeyChecks = scene.fake_keys()

// Their ids are 1 to 4. The yard is a depot, and nothing has the last.
type Stop = park | hill | yard | nowhere

const places: List<Text> = ["Park", "Hill", "Yard"]

data Job { id: Int, from: Stop, ordered: Int, on_board: Int? = none, is_redirected: Bool = false }

// Van 1 is at index 0.
data Model {
  on_hand: List<Int> = [300, 300, 100],  // at each stop
  park_needs: Int = 0,
  fill_to: Int = 250,
  written_off: Int = 0,
  capacities: List<Int> = [200, 200],
  jobs: List<Job?> = [none, none],
  destinations: List<Stop> = [],  // of each move so far
  places: List<Text> = ["Garage", "Garage"],
}

// `by_owner` is false if someone else with the same role sends it.
type Action =
  | order(van: Size, from: Stop, to: Stop, cases: Int)
  | load(van: Size, cases: Int, by_owner: Bool)
  | unload(van: Size, cases: Int, at: Stop?, by_owner: Bool)
  | redirect(van: Size, to: Stop)
  | cancel(van: Size)
  | resize(van: Size, capacity: Int)
  | write_off(at: Stop, cases: Int, by_owner: Bool)
  | set_need(cases: Int)
  | set_fill_to(cases: Int)

// Amounts are in fifties, so that they often meet a limit exactly.
fn Model.draw(self, edit rng: random.Rng) -> Action {
  (van, cases, by_owner) = (Size(rng.below(2)), 50 + 50 * rng.below(4), rng.below(4) > 0)
  stop = Stop.all[rng.below(4)]
  source = if rng.below(3) > 0 { Stop.park } else { Stop.yard }
  match rng.below(13) {
    0 => :resize(van, cases)
    1 => :write_off(source, cases / 2, by_owner)
    2 => :set_need(cases - 50)
    3 if @jobs[van] is not none => :cancel(van)
    4..=8 if @jobs[van] is some(job) => if job.on_board is none {
      :load(van, cases, by_owner)
    } else {
      :unload(van, cases - 50, if rng.below(2) == 0 { some(stop) } else { none }, by_owner)
    }
    9 | 10 if @jobs[van] is not none => :redirect(van, stop)
    11 => :set_fill_to(100 * rng.below(5))
    else =>
      :order(van, source, if source == :park and rng.below(2) == 0 { :yard } else { :hill }, cases)
  }
}

// Returns the refusal's code, "forbidden", "not_found" or "ok".
fn Model.apply(edit self, action: Action) -> Text {
  match action {
    :order(van, from, to, cases) => {
      promised = @jobs.sum(job => {
        if job is some(it) and it.from == from and it.on_board is none { it.ordered } else { 0 }
      })

      if @jobs[van] is not none { return "van_not_free" }
      if cases > @capacities[van] { return "over_capacity" }
      if promised + cases > @spare(from) { return "not_spare" }
      if to == :yard and cases > @room() { return "no_room" }
      @destinations.push(to)
      @jobs[van] = Job { id: @destinations.size, from, ordered: cases }
    }
    :load(van, cases, by_owner) => {
      if not by_owner { return "forbidden" }
      if cases > @job(van).ordered { return "more_than_ordered" }
      from = @job(van).from
      if cases > @spare(from) { return "not_spare" }
      @on_hand[Int(from)] -= cases
      @jobs[van] = Job { ..@job(van), on_board: cases }
      @places[van] = places[Int(from)]
    }
    :unload(van, cases, at, by_owner) => {
      if not by_owner { return "forbidden" }
      if at == :nowhere { return "not_found" }
      if at is none and @job(van).is_redirected { return "station_needed" }
      lost = (@job(van).on_board else 0) - cases
      if lost < 0 { return "wrong_total" }
      stop = at else @destinations[@job(van).id - 1]
      @on_hand[Int(stop)] += cases
      @written_off += lost
      @places[van] = places[Int(stop)]
      @destinations[@job(van).id - 1] = stop
      @jobs[van] = none
    }
    :redirect(van, to) => {
      if to == :nowhere { return "not_found" }
      if @job(van).on_board is none { return "wrong_state" }
      @destinations[@job(van).id - 1] = to
      @jobs[van] = Job { ..@job(van), is_redirected: true }
    }
    :cancel(van) => {
      if @job(van).on_board is not none { return "wrong_state" }
      @jobs[van] = none
    }
    :resize(van, capacity) => {
      if @jobs[van] is some(job) and (job.on_board else job.ordered) > capacity {
        return "over_capacity"
      }

      @capacities[van] = capacity
    }
    :write_off(at, cases, by_owner) => {
      if not by_owner { return "forbidden" }
      if cases > @on_hand[Int(at)] { return "not_enough_stock" }
      @on_hand[Int(at)] -= cases
      @written_off += cases
    }
    :set_need(cases) => @park_needs = cases
    :set_fill_to(cases) => @fill_to = cases
  }

  "ok"
}

fn Model.job(self, van: Size) -> Job { @jobs[van] else panic("only a van with a job is drawn") }

fn Model.at(self, stop: Stop) -> Int { @on_hand[Int(stop)] }

fn Model.spare(self, source: Stop) -> Int {
  if source == :park { @at(:park) - @park_needs } else { @at(source) }
}

fn Model.room(self) -> Int {
  var room = @fill_to - @at(:yard)
  for each in @jobs {
    if each is some(job) and @destinations[job.id - 1] == :yard {
      room -= job.on_board else job.ordered
    }
  }

  max(room, 0)
}

fn Stop.id(self) -> Int { Int(self) + 1 }

data Callers { day: RaceDay, other_driver: TestClient, other_captain: TestClient }

fn Callers.driver(self, by_owner: Bool) -> TestClient {
  if by_owner { @day.driver.client } else { @other_driver }
}

fn Callers.send(self, action: Action, model: Model) -> Reply {
  match action {
    :order(van, from, to, cases) => order_cases(van + 1, from.id(), to.id(), cases)
    :load(van, cases, by_owner) =>
      @driver(by_owner).post("/moves/{model.job(van).id}/load", cases_body(cases))
    :unload(van, cases, at, by_owner) => {
      lost = max((model.job(van).on_board else 0) - cases, 0)
      var body = json.object().put("cases", cases).put("written_off", lost)
      if at is some(stop) { body = body.put("station_id", stop.id()) }
      @driver(by_owner).post("/moves/{model.job(van).id}/unload", body.finish())
    }
    :redirect(van, to) => {
      body = json.object().put("to_station_id", to.id()).finish()
      chief().post("/moves/{model.job(van).id}/redirect", body)
    }
    :cancel(van) => chief().post("/moves/{model.job(van).id}/cancel", "")
    :resize(van, capacity) =>
      chief().patch("/vans/{van + 1}", json.object().put("capacity", capacity).finish())
    :write_off(at, cases, by_owner) => {
      captain = if by_owner { @day.captain.client } else { @other_captain }
      captain.post("/stations/{at.id()}/write-offs", cases_body(cases))
    }

    // The park has used a case for each 25 runners, and has counted 10,000.
    :set_need(cases) => chief().put("/race", race_body(runners: 10_000 + 25 * cases))
    :set_fill_to(cases) =>
      chief().patch("/depots/{Stop.yard.id()}", json.object().put("fill_to", cases).finish())
  }
}

fn outcome(reply: Reply) -> Text {
  match reply.status() {
    200..=299 => "ok"
    403 => "forbidden"
    404 => "not_found"
    else => reply.text_at("code")
  }
}

fn expect_cases_where_the_drivers_said(model: Model) {
  expect on_hand(Stop.hill.id()) == model.at(:hill)

  (moves, vans) = (chief().get("/moves"), chief().get("/vans"))
  for at, stop in model.destinations {
    expect moves.int_at("items.{at}.order.to_station_id") == stop.id()
  }

  for van, place in model.places { expect vans.text_at("{van}.place") == place }
}

test "the server accepts, refuses and counts as a plain model does" (seed: u64) {
  set_time_limit(5m)
  with_server(() => {
    callers = Callers {
      day: hot_day(),
      other_driver: add_person("eli", :driver).client,
      other_captain: add_person("bo", :captain).client,
    }

    supply(new_depot("Yard", 250, callers.day.captain), 100)
    for place in ["Park", "Hill"] { _ = new_road(place, "Yard", 10) }

    var rng = random.new(seed), model = Model {}
    for _ in 0..60 {
      action = model.draw(edit rng)
      expect outcome(callers.send(action, model)) == model.apply(action)

      totals = chief().get("/ledger")
      expect totals.int_at("at_stations") == model.at(:park) + model.at(:hill)
      expect totals.int_at("at_depots") == model.at(:yard) and yard_room() == model.room()
      expect totals.int_at("on_vans") == model.jobs.sum(job => job?.on_board else 0)
      expect totals.int_at("written_off") == model.written_off
      if action is :unload(_, _, _, _) { expect_cases_where_the_drivers_said(model) }
    }

    expect chief().get("/forecast").int_at("0.on_hand") == model.at(:park)
  })
}
