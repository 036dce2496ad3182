import keys
import server/scenarios
import ./scene { add_person, new_station, report_opened, supply, with_server }

with scenarios
with Keys, keys.KeyChecks = scene.fake_keys()

test "a report is a running total, which only a correction may lower" {
  with_server(() => {
    ann = add_person("ann", :captain)
    park = new_station("Park", 5_000, ann)
    supply(park, 100)
    for _ in 0..2 {
      expect report_opened(ann.client, park, 30).int_at("on_hand") == 70
    }

    expect report_opened(ann.client, park, 101).text_at("code") == "not_enough_stock"
    expect report_opened(ann.client, park, 20).text_at("code") == "old_report"
    expect report_opened(add_person("bo", :captain).client, park, 40).status() == 403

    path = "/stations/{park}/reports"
    older = ann.client.post(path, `{"opened":30,"at":"2027-03-01T08:30:00Z"}`)
    expect older.text_at("code") == "old_report"
    future = ann.client.post(path, `{"opened":30,"at":"2099-01-01T00:00:00Z"}`)
    expect future.text_at("code") == "wrong_time"
    expect ann.client.post(path, `{"opened":20,"is_correction":true}`).int_at("on_hand") == 80
  })
}
