// The same things happen at two stations on one spot. The park's are entered in a muddle and its
// twin's plainly, which mustn't make any difference to their forecasts.
import json
import keys
import random
import server/scenarios { wait }
import ./scene {
  Tally, add_person, chief, new_id, new_marker, new_station, on_hand, park, send_tally, set_race,
  supply, with_server, write_off,
}

with scenarios
with Keys, keys.KeyChecks = scene.fake_keys()

const twin = 2

fn send(station: Int, tally: Tally) { expect send_tally(chief(), station, tally).status() == 200 }

// `moments` are those that a report may be dated at, and `last` is the last one that both made.
data Twins { marker: Int, moments: List<Moment>, last: Tally, passed: Int = 0 }

fn Twins.new(edit rng: random.Rng) -> Twins {
  set_race()
  (ann, cases) = (add_person("ann", :captain), 50 * rng.below(5))
  for name in ["Park", "Twin"] { supply(new_station(name, 5_000, ann), cases) }
  now = Clock.now()
  Twins { marker: new_marker(5_000), moments: [now], last: Tally { opened: 0, at: now } }
}

// Nobody passes outside this minute, so it doesn't matter which station's entry comes first.
fn Twins.let_runners_by(edit self, edit rng: random.Rng) {
  path = "/markers/{@marker}/counts"
  _ = new_id(chief().post(path, json.object().put("passed", @passed).finish()))
  wait(1m)
  @passed = min(@passed + 500 * rng.below(4), 9_500)
  _ = new_id(chief().post(path, json.object().put("passed", @passed).finish()))
  @moments.push(Clock.now())
}

// All of them as often as not, and otherwise any number.
fn some_of(edit rng: random.Rng, cases: Int) -> Int {
  if rng.below(2) == 0 { cases } else { rng.below(cases + 1) }
}

fn remove(station: Int, cases: Int, is_write_off: Bool) {
  if is_write_off { write_off(station, cases) } else { supply(station, -cases) }
}

fn change_both_stocks(edit rng: random.Rng) {
  (kind, more) = (rng.below(5), 10 + 10 * rng.below(10))
  lost = some_of(edit rng, min(on_hand(park), on_hand(twin)))
  found = some_of(edit rng, chief().get("/stations/{park}/stock").int_at("written_off"))
  for station in [park, twin] {
    match kind {
      0 | 1 => supply(station, more)
      2 | 3 => remove(station, lost, is_write_off: kind == 2)
      else => write_off(station, -found)
    }
  }
}

// It's no lower or older than the one given, which has to be the station's last.
fn Twins.draw_report(self, edit rng: random.Rng, station: Int, last: Tally) -> Tally {
  at = rng.choice(@moments.filter(it => it >= last.at)) else panic("the last one's time will do")
  Tally { opened: last.opened + some_of(edit rng, on_hand(station)), at }
}

fn Twins.go_on_alike(edit self, edit rng: random.Rng) {
  @let_runners_by(edit rng)
  if rng.below(2) == 0 { return change_both_stocks(edit rng) }

  @last = @draw_report(edit rng, twin, @last)
  for station in [park, twin] { send(station, @last) }
}

fn expect_same_forecasts() {
  seen = chief().get("/forecast")
  expect seen.json_at("0").replace(`"station_id":1`, `"station_id":2`) == seen.json_at("1")
}

// The park reports, and only then enters the loss of its last cases, which its twin did first.
fn Twins.lose_last_cases(edit self, edit rng: random.Rng) {
  opened = 1 + rng.below(on_hand(park) - 1)
  left = on_hand(park) - opened
  @last = Tally { opened: @last.opened + opened, at: Clock.now() }
  @moments.push(@last.at)
  send(park, @last)
  @let_runners_by(edit rng)

  first = rng.below(left)
  for cases in [first, left - first] {
    is_write_off = rng.below(2) == 0
    for station in [park, twin] { remove(station, cases, is_write_off) }
  }

  send(twin, @last)
  expect_same_forecasts()

  // Until something else is entered, only the park could undo it by taking a write-off back.
  is_restocked = rng.below(2) == 0
  for station in [park, twin] {
    if is_restocked { supply(station, 100) } else { send(station, @last) }
  }
}

// The park writes off all that it has and at once takes some back, and its twin gets it right.
fn write_off_too_many(edit rng: random.Rng) {
  all = on_hand(park)
  lost = rng.below(all)
  write_off(park, all)
  write_off(park, lost - all)
  write_off(twin, lost)
}

test "it makes no difference when a table's last cases are written off, or if too many were" (
  seed: u64,
) {
  set_time_limit(5m)
  with_server(() => {
    var rng = random.new(seed)
    var twins = Twins(edit rng)
    for _ in 0..12 {
      match if on_hand(park) < 2 { 0 } else { rng.below(4) } {
        0 | 1 => twins.go_on_alike(edit rng)
        2 => twins.lose_last_cases(edit rng)
        else => write_off_too_many(edit rng)
      }

      expect_same_forecasts()
    }
  })
}

// Any total that the books allow, at any time so far.
fn Twins.draw_correction(self, edit rng: random.Rng) -> Tally {
  most = on_hand(park) + chief().get("/stations/{park}/stock").int_at("opened")
  at = rng.choice(@moments) else panic("there's always one")
  Tally { opened: some_of(edit rng, most), at, is_correction: true }
}

// The park makes wrong reports while the day goes on, and corrects them to the only one that its
// twin makes.
fn Twins.muddle_reports(edit self, edit rng: random.Rng) {
  var wrong = @draw_report(edit rng, park, @last), uncorrected = List<Tally>()
  send(park, wrong)
  for _ in 0..rng.below(5) {
    @let_runners_by(edit rng)
    if rng.below(2) == 0 {
      change_both_stocks(edit rng)
      continue
    }

    // An ordinary report leaves the one before it for the last correction to contradict.
    if wrong.is_contradicted_by(@last) and rng.below(2) == 0 {
      uncorrected.push(wrong)
      wrong = @draw_report(edit rng, park, wrong)
    } else {
      wrong = @draw_correction(edit rng)
    }

    send(park, wrong)
  }

  right = @draw_report(edit rng, twin, @last)
  if uncorrected.all(it => it.is_contradicted_by(right)) { @last = right }
  send(park, Tally { ..@last, is_correction: true })
  send(twin, @last)
}

fn Tally.is_contradicted_by(self, next: Tally) -> Bool { @opened > next.opened or @at > next.at }

test "whatever was reported by mistake, and whatever came meanwhile, it leaves no trace" (
  seed: u64,
) {
  set_time_limit(5m)
  with_server(() => {
    var rng = random.new(seed)
    var twins = Twins(edit rng)
    for _ in 0..12 {
      if rng.below(3) == 0 { twins.muddle_reports(edit rng) } else { twins.go_on_alike(edit rng) }
      expect_same_forecasts()
    }
  })
}
