import ./itinerary { Stop }
import ./samples { break_of, day_of, site }

test "breaks keep their places when trips and visits take no time" {
  var day = day_of([Site { ..site(1, 0), window: Window { opens: 490, closes: 490 } }], trip: 0)
  day.travel[0][office] = 5
  day.breaks = [break_of(10, 0, 1440), break_of(10, 490, 490), break_of(10, 0, 1440)]
  best = itinerary.schedule(day, [Stop { site: 0, breaks_before: 1 }]) else panic("it's feasible")
  expect timetable(day, best) == """
    Take break at the office, 08:00-08:10.
    Leave the office at 08:10.
      arrive  start  finish  site   priority  window
      08:10   08:10  08:10   site          1  08:10-08:10
              08:10  08:20   break            08:10-08:10  break at site
    Back at the office at 08:25.
    Take break at the office, 08:25-08:35.

    """
}
