test "a minute is read with any offset, and written in UTC" {
  minute = Minute.read("2027-01-07T21:30:00-10:00") else panic("that's a minute")
  expect "{minute}" == "2027-01-08T07:30:00Z"
  expect "{Minute(earliest)}" == "1900-01-01T00:00:00Z"
  expect "{Minute(latest)}" == "9999-12-31T23:59:00Z"
}

expect Minute.read(
  each(
    "2027-01-07T21:30:01Z",
    "2027-01-07T21:30:00.5Z",
    "2027-01-07T21:30:00",
    "1899-12-31T23:59:00Z",
  )
) is none

test "a minute reads back as it was written" (minute: Minute) {
  expect Minute.read("{minute}") == minute
}
