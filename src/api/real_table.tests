// Compares the forecast with a simulated table, which empties and is refilled at random.
import json
import keys
import random
import server/scenarios { move_clock, wait }
import ./scene {
  RaceDay, Tally, add_person, cases_body, chief, hill, hot_day, new_id, new_marker, new_station,
  park, send_tally, supply, with_server,
}

with scenarios
with Keys, keys.KeyChecks = scene.fake_keys()

// What really happens at the hill, which has a marker of its own. Runners come 500 at a time.
data Table {
  day: RaceDay,
  marker: Int,
  cases_per_500: Int,
  cases: Int,
  opened: Int = 0,
  passed: Int = 0,
  unsent: Tally? = none,  // what the captain has written down
}

fn Table.cases_needed(self) -> Int { (10_000 - @passed) / 500 * @cases_per_500 }

fn Table.count_runners(self) {
  body = json.object().put("passed", @passed).finish()
  _ = new_id(chief().post("/markers/{@marker}/counts", body))
}

// The counts before and after leave no doubt about who had passed when.
fn Table.serve(edit self, groups: Int) {
  @count_runners()
  wait(1m)
  opened = min(groups * @cases_per_500, @cases)
  @cases -= opened
  @opened += opened
  @passed += groups * 500
  @count_runners()
}

fn Table.tally(self) -> Tally { Tally { opened: @opened, at: Clock.now() } }

fn Table.send(edit self, tally: Tally) {
  expect send_tally(@day.captain.client, hill, tally).status() == 200
  @unsent = none
}

fn Table.act(edit self, edit rng: random.Rng, may_report: Bool = true) {
  cases = 10 + 10 * rng.below(3)
  match if may_report { rng.below(8) } else { 5 + rng.below(3) } {
    0 | 1 => @send(@tally())
    2 => @unsent = @tally()
    3 => @send(@unsent else @tally())
    4 => {
      right = @unsent else @tally()
      @send(Tally { ..right, at: Clock.now() })
      @send(Tally { ..right, is_correction: true })
    }
    5 => {
      path = "/stations/{hill}/write-offs"
      expect @day.captain.client.post(path, cases_body(@cases)).status() == 200
      @cases = 0
    }
    6 => {
      supply(hill, cases)
      @cases += cases
    }
    else => {
      @day.bring_to_hill(cases)
      @cases += cases
    }
  }
}

// Its use is steady. It's the planned one, or a heavier one that a fair sample has shown.
fn set_up_table(edit rng: random.Rng, cases_per_500: Int) -> Table {
  day = hot_day()
  sample = if cases_per_500 == 20 { 0 } else { 5 }
  cases = sample * cases_per_500 + 20 * rng.below(4)
  supply(park, 1_000)
  supply(hill, cases - 300)
  _ = new_station("Bridge", 35_000, add_person("bo", :captain))

  move_clock(1h)  // The fast pace is at the hill now.
  var table = Table { day, marker: new_marker(30_000), cases_per_500, cases }
  table.serve(sample)
  if sample > 0 { table.send(table.tally()) }
  table
}

fn Table.expect_true_forecast(self) {
  seen = chief().get("/forecast")
  expect seen.int_at("1.cases_per_1000_runners") == @cases_per_500 * 2
  expect seen.int_at("1.cases_needed") == @cases_needed()
  expect seen.int_at("1.cases_short") == max(@cases_needed() - @cases, 0)
  expect seen.int_at("1.cases_spare") <= max(@cases - @cases_needed(), 0)

  // The bridge has seen nobody yet, and expects what the hill really uses.
  expect seen.int_at("2.cases_per_1000_runners") == @cases_per_500 * 2
}

test "whenever its table is empty or refilled, a station's use and shortage are the real ones" (
  seed: u64,
) {
  set_time_limit(5m)
  with_server(() => {
    var rng = random.new(seed)
    cases_per_500 = 20 + 10 * rng.below(3)
    var table = set_up_table(edit rng, cases_per_500)
    while table.passed < 9_000 {
      table.serve(groups: rng.below(3))
      table.act(edit rng)
      table.expect_true_forecast()
    }
  })
}

test "whatever came before a station's first report, its use and shortage are the real ones" (
  seed: u64,
) {
  set_time_limit(5m)
  with_server(() => {
    var rng = random.new(seed)
    var table = set_up_table(edit rng, cases_per_500: 20)
    for _ in 0..=rng.below(4) {
      table.serve(groups: rng.below(5))
      table.act(edit rng, may_report: false)
    }

    table.send(table.tally())
    table.expect_true_forecast()
  })
}
