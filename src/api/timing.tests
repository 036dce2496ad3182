import json
import keys
import random
import server/scenarios { Reply }
import ./scene {
  add_person, bridge_day, chief, enter_count, hill, moment_at, new_id, new_marker, new_station,
  race_body, report_opened, set_race, with_server,
}

with scenarios
with Keys, keys.KeyChecks = scene.fake_keys()

test "counts may come out of order, but a marker's total never falls" {
  with_server(() => {
    set_race()
    (tim, marker) = (add_person("tim", :timer).client, new_marker(5_000))
    typo = new_id(enter_count(tim, marker, 9_000, "08:30"))
    expect enter_count(tim, marker, 100, "08:20").status() == 201
    expect enter_count(tim, marker, 101, "08:19").text_at("code") == "count_falls"
    expect enter_count(tim, marker, 900, "08:30").text_at("code") == "count_falls"

    expect tim.delete("/counts/{typo}").status() == 204
    expect tim.post("/markers/{marker}/counts", `{"passed":900}`).status() == 201
    listed = tim.get("/markers/{marker}/counts")
    expect listed.int_at("0.passed") == 100 and listed.int_at("1.passed") == 900

    expect chief().delete("/markers/{marker}").status() == 204
    expect tim.get("/markers").body == "[]"
  })
}

test "a count that can't be true is refused" {
  with_server(() => {
    (tim, marker) = (add_person("tim", :timer).client, new_marker(5_000))
    expect enter_count(tim, marker, 1, "08:30").text_at("code") == "no_race"
    set_race()
    expect enter_count(tim, marker, 1, "07:59").text_at("code") == "wrong_time"
    expect enter_count(tim, marker, 1, "09:30").text_at("code") == "wrong_time"
    expect enter_count(tim, marker, 10_001, "08:30").text_at("code") == "too_many_runners"
    expect enter_count(add_person("dee", :driver).client, marker, 1, "08:30").status() == 403

    expect enter_count(tim, marker, 10_000, "08:30").status() == 201
    expect chief().put("/race", race_body(runners: 9_999)).text_at("code") == "too_few_runners"
  })
}

test "a slip of the finger can't write off most of the field" {
  with_server(() => {
    set_race()
    path = "/markers/{new_marker(5_000)}/counts"
    _ = new_station("Hill", 30_000, add_person("ann", :captain))
    expect chief().post(path, `{"passed":4999,"is_last":true}`).text_at("code") == "too_few_runners"
    expect chief().post(path, `{"passed":9500,"is_last":true}`).status() == 201
    expect chief().get("/forecast").int_at("0.runners_to_come") == 9_500
  })
}

// ## Unlikely counts

data Headcount is json.Json { passed: Int, at: Moment? = none, is_last: Bool = false }

fn send(marker: Int, count: Headcount) -> Reply {
  chief().post("/markers/{marker}/counts", json.encode(count))
}

// Returns the refusal's code, or "ok".
fn outcome(reply: Reply) -> Text {
  if reply.status() == 201 { return "ok" }
  expect reply.status() == 409
  reply.text_at("code")
}

test "only a tenth of the field can be counted ahead of the fast pace" {
  with_server(() => {
    set_race(gun: "08:31")
    (near, far) = (new_marker(5_000), new_marker(40_000))
    for passed in [3_000, 1_001] {
      expect outcome(send(far, Headcount { passed })) == "too_soon"
    }

    expect outcome(send(far, Headcount { passed: 1_000 })) == "ok"

    gun = moment_at("08:31")
    expect outcome(send(near, Headcount { passed: 3_000, at: gun + 19m + 59s })) == "too_soon"
    expect outcome(send(near, Headcount { passed: 3_000, at: gun + 20m })) == "ok"
  })
}

test "a last count can't leave out over a tenth of the runners while they may still be running" {
  accepted = each(Headcount { passed: 8_820, is_last: true }, Headcount { passed: 6_000 })
  with_server(() => {
    set_race(gun: "05:00")
    expect outcome(send(new_marker(5_000), Headcount { passed: 9_800 })) == "ok"
    finish = new_marker(42_000)
    for passed in [6_000, 8_819] {
      expect outcome(send(finish, Headcount { passed, is_last: true })) == "too_few_runners"
    }

    expect outcome(send(finish, accepted)) == "ok"
  })
}

test "a low last count is believed once the slow pace has reached its marker" {
  with_server(() => {
    set_race(gun: "02:00")
    expect outcome(send(new_marker(5_000), Headcount { passed: 9_800 })) == "ok"
    expect outcome(send(new_marker(42_000), Headcount { passed: 6_000, is_last: true })) == "ok"
  })
}

test "a count at the wrong marker doesn't make a station's stock spare" {
  with_server(() => {
    _ = bridge_day()
    _ = send(new_marker(40_000), Headcount { passed: 3_000 })
    expect report_opened(chief(), hill, 0).status() == 200
    expect chief().get("/forecast").int_at("1.cases_spare") == 0
  })
}

test "a saved count stays when a slower pace makes it unlikely, and a deleted one has no say" {
  with_server(() => {
    set_race()
    (near, far) = (new_marker(5_000), new_marker(10_000))
    highest = new_id(enter_count(chief(), near, 9_800, "08:20"))
    expect chief().put("/race", race_body(fast_seconds_per_km: 300)).status() == 204
    expect chief().get("/markers/{near}/counts").int_at("0.passed") == 9_800

    expect outcome(send(far, Headcount { passed: 6_000, is_last: true })) == "too_few_runners"
    expect chief().delete("/counts/{highest}").status() == 204
    expect outcome(send(far, Headcount { passed: 6_000, is_last: true })) == "ok"
  })
}

// ## Against a plain model

// It was taken that many seconds after the gun, which was an hour ago.
data Entered { km: Int, seconds: Int, passed: Int, is_last: Bool }

const marker_kms = [1, 3, 5, 10, 20]

// Times and totals are often just at a limit, or just past it.
fn draw_count(edit rng: random.Rng) -> Entered {
  km = marker_kms[rng.below(5)]
  times = [km * 240 - 1, km * 240, km * 600 - 1, km * 600, rng.below(3_600)]
  totals = [1_000, 1_001, 4_999, 5_000, 8_819, 8_820, 8_999, 9_000, 9_800, 10_000, 10_001]
  Entered {
    km,
    seconds: times[rng.below(times.size)],
    passed: totals[rng.below(totals.size)],
    is_last: rng.below(2) == 0,
  }
}

fn expected_outcome(new: Entered, saved: [Entered]) -> Text {
  if new.seconds > 3_600 { return "wrong_time" }
  if new.passed > 10_000 { return "too_many_runners" }
  if new.is_last and new.passed < 5_000 { return "too_few_runners" }

  totals = (saved + [new]).filter(it => it.km == new.km).sorted_by(it => it.seconds)
  if not totals.map(it => it.passed).is_sorted() { return "count_falls" }

  if new.passed > 1_000 and new.seconds / 240 < new.km { return "too_soon" }
  is_low = saved.any(it => (it.passed - new.passed) * 10 > it.passed)
  if new.is_last and is_low and new.seconds / 600 < new.km { "too_few_runners" } else { "ok" }
}

test "counts are refused just as a plain model has it, and a refused one isn't kept" (seed: u64) {
  set_time_limit(5m)
  with_server(() => {
    set_race()
    markers = Map.of(marker_kms, km => (km, new_marker(km * 1_000)))
    var rng = random.new(seed), saved = List<Entered>()
    for _ in 0..30 {
      new = draw_count(edit rng)
      at = moment_at("08:00") + new.seconds * 1s
      got = outcome(send(markers[new.km], Headcount {
        passed: new.passed,
        at,
        is_last: new.is_last,
      }))

      expect got == expected_outcome(new, saved)
      if got == "ok" { saved.push(new) }
    }

    for km, marker in markers {
      listed = chief().get("/markers/{marker}/counts")
      expect listed.int_at("size") == saved.count(it => it.km == km)
    }
  })
}
