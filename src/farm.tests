import ./samples

fn is_accepted(text: Str) -> Bool { json.try_decode<Farm>(text) is not none }

test "the example farm has the usual limits" { expect samples.example_farm().limits == Limits {} }

test "intervals that make no sense are refused" {
  job = `{"job": "dry off", "after": "breeding", "days": 220}`
  expect is_accepted("\{\"reminders\": [{job}]\}")
  expect not is_accepted("\{\"reminders\": [{job}, {job}]\}")
  expect not is_accepted("\{\"reminders\": [{job.replace("220", "-1")}]\}")
  expect not is_accepted(`{}`)
  expect not is_accepted(`{"reminders": [], "limits": {"shortest_gestation": 2}}`)
  expect not is_accepted(`{"reminders": [], "limits": {"shortest_gestation": 320}}`)
}
