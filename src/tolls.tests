import ./model
import ./samples { day_of, random_day, set_of, site }

test "no route takes less than the bound, whatever the tolls" (
  seed: u64,
  start: Tolls,
  step: Step,
) {
  day = random_day(seed, 6)
  limits = Limits.new(day)
  var legs = Legs.new(limits), tolls = start
  for route in model.feasible_routes(day) {
    if route.order.is_empty() { continue }
    legs.set_deadline(limits, route.returns)
    taken = (route.returns - day.hours.opens) * ticks_per_minute
    expect tolls.adjust(legs, set_of(route.order), taken, 3, step) <= taken
  }
}

// Every quick trip is to or from site 0, which a tree can use again and again, but a route can't.
test "adjusting the tolls closes the gap to the best route" {
  var day = day_of(List.filled(5, site(1, 30)), trip: 10)
  for other in 1..5 { (day.travel[0][other], day.travel[other][0]) = (2, 2) }

  limits = Limits.new(day)
  var legs = Legs.new(limits), tolls = no_tolls
  expect tolls.adjust(legs, 0b11111, 9999, 1, 0) == (150 + 28) * ticks_per_minute
  expect tolls.adjust(legs, 0b11111, 9999, 40, 192).ceil_div(ticks_per_minute) == 150 + 44
}
