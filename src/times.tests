import json
import tzdata

fn read(text: Str) -> Minute? { minute_of(try json.try_decode<Time>(json.quote(text))) }

test "a time is read with its offset, and written in UTC" {
  expect read("1970-01-01T02:30:00+01:00") == 90
  expect "{time_of(90)}" == "1970-01-01T01:30:00Z"
}

test "a time is refused if it has seconds, has no offset or is out of range" {
  expect read(
    each(
      "2027-03-01T22:00:30Z",
      "2027-03-01T22:00:00.000000001Z",
      "2027-03-01T22:00:00",
      "1969-12-31T23:59:00Z",
      "9999-12-31T23:59:00-01:00",
    )
  ) is none
}

fn days(zone_name: Str, first: Str, last: Str) -> Span? {
  span_of_days(try tzdata.load(zone_name), try Date.parse(first), Date.parse(last))
}

test "a day runs from midnight to midnight on the home's clocks" {
  expect days("Europe/Berlin", "2027-03-01", "2027-03-01")?.end == read("2027-03-01T23:00:00Z")
  expect days("Europe/Berlin", "2027-03-28", "2027-03-28")?.minutes() == 23 * 60
  expect days("Europe/Berlin", "2027-10-31", "2027-10-31")?.minutes() == 25 * 60
  expect days("Pacific/Apia", "2011-12-30", "2011-12-30") is none
}

test "days with no end, or with the last possible one, outlast every time" {
  span = days("Asia/Tokyo", "1970-01-01", each("", "9999-12-31")) else panic("it has days")
  expect span.has(0) and span.has(read("9999-12-31T23:59:00Z") else panic("it's a time"))
}
