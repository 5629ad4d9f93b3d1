import ./helpers { experiment_json }
import ./refusal { Refusal }

fn complaint(original: Str, replacement: Str) -> Text {
  _ = parse(experiment_json.replace(original, replacement)) catch Refusal(e) { return e.message }
  "accepted"
}

test "a time is the same instant in any zone" {
  sydney = experiment_json.replace("2027-01-08T10:00:00Z", "2027-01-08T21:00:00+11:00")
  expect parse(sydney) == parse(experiment_json)
}

test "a record that contradicts itself is refused" {
  expect complaint(`"name": "xx"`, `"name": "zz"`) == "two runs are named zz"
  expect complaint("late", "early") == "two calibrations are named early"
  expect complaint("T12:00", "T09:50") == "two calibrations were taken at 2027-01-08T09:50:00.000Z"
  expect complaint("T10:10", "T09:10").contains("a run can't end before it starts")
  expect complaint("T11:00", "T08:00").contains("valid_until is before valid_from")
  expect complaint(`"01"`, each(`"0"`, `"011"`, `"0x"`)).contains("isn't a 0 or a 1 for each qubit")
}

test "a time needs a zone, and a field its exact name" {
  expect complaint("T10:00:00Z", "T10:00:00").contains("runs[0].started")
  expect complaint("valid_until", "valid_till")
    .contains("line 7: the name at column 42 isn't allowed")
}

fn complaint_of_naming(value: Str) -> Text {
  complaint(`"file": "xx"`, `"file": "xx", "calibration": ` + value)
}

test "a run can name a calibration only by its exact name" {
  expect complaint_of_naming(`"late"`) == "accepted"

  name = each("Late", "late ", "lat", "", " ", "zz")
  expect complaint_of_naming("\"{name}\"") == "run xx: there's no calibration named \"{name}\""
}

test "a run's calibration has to be text" {
  value = each("null", "0", "true", `["late"]`, `{"name": "late"}`)
  expect complaint_of_naming(value).contains("runs[1].calibration")
}

type LowDigit = Int where 0 <= it <= 2  // With so few, times often tie.

// Four times that differ only at one decimal place of their seconds.
test "a calibration is valid for a run just if the times as they're written say so" (
  digits: [LowDigit; 4],
) {
  place = each(1..=9)
  [from, started, ended, until] = digits
  stem = "T10:00:00." + "7".repeat(place - 1)
  source = experiment_json
    .replace("T09:50:00Z", "{stem}{from}Z")
    .replace("T10:00:00Z", "{stem}{min(started, ended)}Z")
    .replace("T10:10:00Z", "{stem}{max(started, ended)}Z")
    .replace("T11:00:00Z", "{stem}{max(from, until)}Z")
  record = parse(source)
  expect record.calibrations[0].validity().covers(record.runs[0].period())
    == [started, ended].all(time => from <= time <= max(from, until))
}

fn groups_from(written: Str) -> List<Group> {
  parse(
    `{"qubits": 9, "runs": [], "calibrations": [], "read_together": ` + written + "}"
  ).read_together
}

test "groups are put in ascending order" {
  expect groups_from("[[8, 1], [4, 2, 3, 7, 0, 5]]") == [[0, 2, 3, 4, 5, 7], [1, 8]]
  expect groups_from("[]").is_empty() and parse(experiment_json).read_together.is_empty()
}

test "bad groups are refused by the field's name" {
  written = each(
    "[[]]",
    "[[0]]",
    "[[0, 1, 2, 3, 4, 5, 6]]",
    "[[0, 0]]",
    "[[0, 1], [2, 1]]",
    "[[0, 1], [1, 0]]",
    "[[0, 9]]",
    "[[0, -1]]",
    "[[0, 1.5]]",
    "[[0, 99999999999999999999]]",
    `[[0, "1"]]`,
    "[0, 1]",
    "[null]",
    "null",
    "true",
  )
  expect ("{groups_from(written)}" catch Refusal(e) { e.message }).contains("read_together")
}
