import ./helpers { experiment_json }
import ./refusal { Refusal }

fn complaint(original: Str, replacement: Str) -> Text {
  _ = parse(experiment_json.replace(original, replacement)) catch Refusal(e) { return e.message }
  "accepted"
}

test "a time is the same instant in any zone" {
  sydney = experiment_json.replace("2027-01-08T10:00:00Z", "2027-01-08T21:00:00+11:00")
  expect parse(sydney) == parse(experiment_json)
}

test "a record that contradicts itself is refused" {
  expect complaint(`"name": "xx"`, `"name": "zz"`) == "two runs are named zz"
  expect complaint("late", "early") == "two calibrations are named early"
  expect complaint("T12:00", "T09:50") == "two calibrations were taken at 2027-01-08T09:50:00.000Z"
  expect complaint("T10:10", "T09:10").contains("a run can't end before it starts")
  expect complaint("T11:00", "T08:00").contains("valid_until is before valid_from")
  expect complaint(`"01"`, each(`"0"`, `"011"`, `"0x"`)).contains("isn't a 0 or a 1 for each qubit")
}

test "a time needs a zone, and a field its exact name" {
  expect complaint("T10:00:00Z", "T10:00:00").contains("runs[0].started")
  expect complaint("valid_until", "valid_till")
    .contains("line 7: the name at column 42 isn't allowed")
}
