test "elapsed times are read with colons or dots" {
  expect parse_elapsed("2:05") == 125
  expect parse_elapsed("2.05") == 125
  expect parse_elapsed("75:00") == 4500
  expect parse_elapsed("1:02:03") == 3723
  expect parse_elapsed("01.02.03") == 3723
}

test "a malformed elapsed time is refused" {
  text = each("", "125", "2:5", "2:60", "1:60:00", "-2:05", "2:10.25", "1:02:03:04", ":05", "2:0x")
  expect parse_elapsed(text) is none
}

test "a huge time is refused, and doesn't overflow" {
  expect parse_elapsed(each("4000000000:00:00", "99999999999999999999:00")) is none
}

test "a time of day starts with its hour" {
  expect parse_time_of_day("10:05") == 36_300
  expect parse_time_of_day("23.59.59") == 86_399
  expect parse_time_of_day(each("24:00", "10", "10:60")) is none
}

test "hours are only written when there are some" {
  expect format(0) == "0:00"
  expect format(3599) == "59:59"
  expect format(3600) == "1:00:00"
}

test "a written time reads back the same" (time: Seconds) {
  expect parse_elapsed(format(time)) == time
}
