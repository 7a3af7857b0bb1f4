import ./day { Site, Window }
import ./samples { day_of, site }

test "she travels, waits for a window to open, and goes back to the office" {
  var day =
    day_of([site(1, 30), Site { ..site(1, 45), window: Window { opens: 600, closes: 610 } }])
  day.travel[0][1] = 25
  day.travel[1][office] = 5
  expect schedule(day, [0, 1]) == Itinerary {
    visits: [
      Visit { site: 0, arrives: 490, starts: 490, finishes: 520 },
      Visit { site: 1, arrives: 545, starts: 600, finishes: 645 },
    ],
    returns: 650,
  }
}

test "with no visits she stays at the office" {
  expect schedule(day_of([]), []) == Itinerary { visits: [], returns: 480 }
}

test "a visit may start in its window's last minute, and no later" {
  early = Site { ..site(1, 30), window: Window { opens: 0, closes: 490 } }
  expect schedule(day_of([early], trip: 10), [0]) is not none
  expect schedule(day_of([early], trip: 11), [0]) is none
}

test "she may get back in the day's last minute, and no later" {
  expect schedule(day_of([site(1, 460)]), [0])?.returns == 960
  expect schedule(day_of([site(1, 461)]), [0]) is none
  expect schedule(day_of([site(1, u32.max_value())]), [0]) is none
}

test "a visit needs its prerequisites before it" {
  day = day_of([site(1, 30), Site { ..site(1, 30), prerequisites: [0] }])
  expect schedule(day, [0, 1]) is not none
  expect schedule(day, [1, 0]) is none
  expect schedule(day, [1]) is none
}

test "a site that's repeated or unknown is refused" {
  expect schedule(day_of([site(1, 30)]), [0, 0]) is none
  expect schedule(day_of([site(1, 30)]), [1]) is none
}
