import ./day { minutes_per_day, office }

test "an earlier time is less, whatever its stop" {
  expect pack(600, office, 3) < pack(601, 0)
  expect pack(minutes_per_day, office, 3) < unreached
}
