import keys
import server/scenarios
import ./scene {
  add_person, chief, enter_count, new_id, new_marker, race_body, set_race, with_server,
}

with scenarios
with Keys, keys.KeyChecks = scene.fake_keys()

test "counts may come out of order, but a marker's total never falls" {
  with_server(() => {
    set_race()
    (tim, marker) = (add_person("tim", :timer).client, new_marker(5_000))
    typo = new_id(enter_count(tim, marker, 9_000, "08:30"))
    expect enter_count(tim, marker, 100, "08:20").status() == 201
    expect enter_count(tim, marker, 101, "08:19").text_at("code") == "count_falls"
    expect enter_count(tim, marker, 900, "08:30").text_at("code") == "count_falls"

    expect tim.delete("/counts/{typo}").status() == 204
    expect tim.post("/markers/{marker}/counts", `{"passed":900}`).status() == 201
    listed = tim.get("/markers/{marker}/counts")
    expect listed.int_at("0.passed") == 100 and listed.int_at("1.passed") == 900

    expect chief().delete("/markers/{marker}").status() == 204
    expect tim.get("/markers").body == "[]"
  })
}

test "a count that can't be true is refused" {
  with_server(() => {
    (tim, marker) = (add_person("tim", :timer).client, new_marker(5_000))
    expect enter_count(tim, marker, 1, "08:30").text_at("code") == "no_race"
    set_race()
    expect enter_count(tim, marker, 1, "07:59").text_at("code") == "wrong_time"
    expect enter_count(tim, marker, 1, "09:30").text_at("code") == "wrong_time"
    expect enter_count(tim, marker, 10_001, "08:30").text_at("code") == "too_many_runners"
    expect enter_count(add_person("dee", :driver).client, marker, 1, "08:30").status() == 403

    expect enter_count(tim, marker, 10_000, "08:30").status() == 201
    expect chief().put("/race", race_body(runners: 9_999)).text_at("code") == "too_few_runners"
  })
}

test "a slip of the finger can't write off most of the field" {
  with_server(() => {
    set_race()
    path = "/markers/{new_marker(5_000)}/counts"
    _ = scene.new_station("Hill", 30_000, add_person("ann", :captain))
    expect chief().post(path, `{"passed":4999,"is_last":true}`).text_at("code") == "too_few_runners"
    expect chief().post(path, `{"passed":9500,"is_last":true}`).status() == 201
    expect chief().get("/forecast").int_at("0.runners_to_come") == 9_500
  })
}
