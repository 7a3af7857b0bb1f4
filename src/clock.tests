expect parse_time("8:05") == 485
expect format_time(485) == "08:05"
expect format_window(Window { opens: 0, closes: 1440 }) == "00:00-24:00"

test "every time reads back as it's written" {
  for time in 0..=1440 { expect parse_time(format_time(time)) == time }
}

test "anything else isn't a time" {
  text = each("", "8", "8:5", ":30", "8:60", "24:01", "25:00", "008:00", "+8:00", "8:00pm", "8:0:0")
  expect parse_time(text) is none
}

test "a window may be one instant, but can't run backward" {
  expect parse_window("9:00-9:00") == Window { opens: 540, closes: 540 }
  expect parse_window(each("9:01-9:00", "9:00", "9:00-", "9:00-10:00-11:00")) is none
}
