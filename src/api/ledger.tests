import json
import keys
import tasks
import server/scenarios
import ./scene {
  add_person, cases_body, chief, database_refuses, new_station, on_hand, supply, with_server,
}

with scenarios
with Keys, keys.KeyChecks = scene.fake_keys()

test "deliveries and write-offs add up, and a mistake in either can be taken back" {
  with_server(() => {
    ann = add_person("ann", :captain)
    park = new_station("Park", 5_000, ann)
    supply(park, 1_000)
    supply(park, -900)
    path = "/stations/{park}/write-offs"
    expect ann.client.post(path, `{"cases":7,"note":"crushed"}`).int_at("on_hand") == 93
    expect ann.client.post(path, cases_body(94)).text_at("code") == "not_enough_stock"
    expect ann.client.post(path, cases_body(-8)).text_at("code") == "out_of_range"
    expect ann.client.post(path, cases_body(-2)).int_at("on_hand") == 95
    expect add_person("bo", :captain).client.post(path, cases_body(1)).status() == 403

    totals = chief().get("/ledger")
    expect totals.int_at("delivered") == 100 and totals.int_at("at_stations") == 95
    expect totals.int_at("written_off") == 5

    journal = chief().get("/stations/{park}/journal")
    expect journal.int_at("items.size") == 4 and journal.text_at("items.2.note") == "crushed"
    expect journal.int_at("items.2.account_id") == ann.id and journal.int_at("items.2.cases") == 7
  })
}

test "a journal comes in pages of 200, in the sequence of entry" {
  with_server(() => {
    park = new_station("Park", 5_000, add_person("ann", :captain))
    for cases in 1..=205 { supply(park, cases) }

    first = chief().get("/stations/{park}/journal")
    expect first.int_at("items.size") == 200
    for at in 0..200 { expect first.int_at("items.{at}.cases") == at + 1 }

    last = chief().get("/stations/{park}/journal?after={first.text_at("next")}")
    expect last.int_at("items.size") == 5
    for at in 0..5 { expect last.int_at("items.{at}.cases") == at + 201 }
    expect json.parse(last.body).at("next").opt_text() is none
  })
}

test "two write-offs at once can't take the same cases" {
  with_server(() => {
    park = new_station("Park", 5_000, add_person("ann", :captain))
    supply(park, 10)
    path = "/stations/{park}/write-offs"
    statuses = tasks.map_index(2, _ => chief().post(path, cases_body(6)).status())
    expect statuses.sorted() == [200, 409]
    expect on_hand(park) == 4
  })
}

test "the database refuses stock that doesn't add up" {
  with_server(() => {
    supply(new_station("Park", 5_000, add_person("ann", :captain)), 10)
    expect database_refuses("update stock set on_hand = 9 where id = 1")
    expect database_refuses("update stock set on_hand = -1, opened = 11 where id = 1")
    expect not database_refuses("update stock set on_hand = 9, opened = 1 where id = 1")
  })
}
