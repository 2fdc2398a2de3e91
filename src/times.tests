import json

fn read(text: Str) -> Minute? { minute_of(try json.try_decode<Time>(json.quote(text))) }

test "a time is read with its offset, and written in UTC" {
  expect read("1970-01-01T02:30:00+01:00") == 90
  expect "{time_of(90)}" == "1970-01-01T01:30:00Z"
}

test "a time is refused if it has seconds, has no offset or is out of range" {
  expect read(
    each(
      "2027-03-01T22:00:30Z",
      "2027-03-01T22:00:00.000000001Z",
      "2027-03-01T22:00:00",
      "1969-12-31T23:59:00Z",
      "9999-12-31T23:59:00-01:00",
    )
  ) is none
}
