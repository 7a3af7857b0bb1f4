// The timetable: when she leaves, and where each break goes.
import server/scenarios
import /src/main { expect_result, one_site, planned }

with scenarios

test "if nothing fits, everything is postponed" {
  expected = """
    Visits 0 of 1 site, for a priority of 0 out of 2.

    Stay at the office.

    Postponed:
      mill  priority 2

    """
  input = one_site("mill", "priority 2 takes 101")
  expect_result(input, planned(expected))
}

test "she takes her breaks even if she stays at the office" {
  input = """
    day 08:00-16:00
    break lunch takes 30 window 11:30-12:30
    site plant priority 9 takes 300
    to office plant
    from office 0 10
    from plant 10 0
    """
  expected = """
    Visits 0 of 1 site, for a priority of 0 out of 9.

    Stay at the office.
    Take lunch at the office, 11:30-12:00.

    Postponed:
      plant  priority 9

    """
  expect_result(input, planned(expected))
}

// The name has more bytes than letters, and its column still has to line up.
test "she leaves just in time for her first visit" {
  expected = """
    Visits 1 of 1 site, for a priority of 2 out of 2.

    Leave the office at 08:50.
      arrive  start  finish  site  priority  window
      09:00   09:00  09:30   café         2  09:00-09:15
    Back at the office at 09:40.

    Nothing is postponed.

    """
  expect_result(one_site("café", "priority 2 takes 30 window 9:00-9:15"), planned(expected))
}

test "she leaves just in time for a break that has to be at the site" {
  input = """
    day 08:00-16:00
    break coffee takes 15 window 09:30-10:30
    break lunch takes 30 window 11:30-11:45
    site mill priority 5 takes 60 window 12:10-12:30
    to office mill
    from office 0 20
    from mill 20 0
    """
  expected = """
    Visits 1 of 1 site, for a priority of 5 out of 5.

    Take coffee at the office, 09:30-09:45.
    Leave the office at 11:10.
      arrive  start  finish  site   priority  window
              11:30  12:00   lunch            11:30-11:45  break at mill
      11:30   12:10  13:10   mill          5  12:10-12:30
    Back at the office at 13:30.

    Nothing is postponed.

    """
  expect_result(input, planned(expected))
}

test "she takes her first breaks at the office, and still waits at later sites" {
  input = """
    day 08:00-16:00
    break briefing takes 20 window 08:00-09:00
    break lunch takes 30 window 11:30-13:00
    site school priority 9 takes 30 window 13:00-13:30
    site bakery priority 5 takes 30 window 15:00-15:10
    to office school bakery
    from office 0 10 15
    from school 10 0 20
    from bakery 15 20 0
    """
  expected = """
    Visits 2 of 2 sites, for a priority of 14 out of 14.

    Take briefing at the office, 08:00-08:20.
    Take lunch at the office, 11:30-12:00.
    Leave the office at 12:50.
      arrive  start  finish  site    priority  window
      13:00   13:00  13:30   school         9  13:00-13:30
      13:50   15:00  15:30   bakery         5  15:00-15:10
    Back at the office at 15:45.

    Nothing is postponed.

    """
  expect_result(input, planned(expected))
}

test "lunch is taken on arriving, before the visit" {
  input = """
    day 10:00-14:30
    break lunch takes 30 window 11:30-12:30
    site school priority 8 takes 80 window 10:00-10:30 mandatory
    site hotel priority 7 takes 120
    site sewer priority 2 takes 45
    site duplex priority 4 takes 45 after sewer
    to office school hotel sewer duplex
    from office 0 15 20 25 25
    from school 15 0 20 15 15
    from hotel 20 20 0 40 40
    from sewer 25 15 40 0 5
    from duplex 25 15 40 5 0
    """
  expected = """
    Visits 3 of 4 sites, for a priority of 14 out of 21.

    Leave the office at 10:00.
      arrive  start  finish  site    priority  window
      10:15   10:15  11:35   school         8  10:00-10:30  mandatory
              11:50  12:20   lunch             11:30-12:30  break at sewer
      11:50   12:20  13:05   sewer          2  any
      13:10   13:10  13:55   duplex         4  any
    Back at the office at 14:20.

    Postponed:
      hotel  priority 7

    """
  expect_result(input, planned(expected))
}

test "lunch comes before the drive if its window would close" {
  input = """
    day 09:00-15:00
    site mill priority 5 takes 140 window 09:00-10:00
    site farm priority 4 takes 30
    break lunch window 11:30-12:00 takes 45
    to office mill farm
    from office 0 40 50
    from mill 40 0 25
    from farm 50 25 0
    """
  expected = """
    Visits 2 of 2 sites, for a priority of 9 out of 9.

    Leave the office at 09:00.
      arrive  start  finish  site   priority  window
      09:40   09:40  12:00   mill          5  09:00-10:00
              12:00  12:45   lunch            11:30-12:00  break at mill
      13:10   13:10  13:40   farm          4  any
    Back at the office at 14:30.

    Nothing is postponed.

    """
  expect_result(input, planned(expected))
}

test "one break can come before a drive, and the next after it" {
  input = """
    day 08:00-13:00
    break call takes 10 window 09:00-09:20
    break coffee takes 15 window 08:30-10:00
    site pool priority 3 takes 60 window 08:00-08:30
    site gym priority 3 takes 60
    to office pool gym
    from office 0 10 20
    from pool 10 0 30
    from gym 20 30 0
    """
  expected = """
    Visits 2 of 2 sites, for a priority of 6 out of 6.

    Leave the office at 08:00.
      arrive  start  finish  site    priority  window
      08:10   08:10  09:10   pool           3  08:00-08:30
              09:10  09:20   call              09:00-09:20  break at pool
              09:50  10:05   coffee            08:30-10:00  break at gym
      09:50   10:05  11:05   gym            3  any
    Back at the office at 11:25.

    Nothing is postponed.

    """
  expect_result(input, planned(expected))
}

test "breaks at the office come before leaving and after returning" {
  input = """
    day 08:00-16:00
    break briefing takes 20 window 08:00-08:00
    break lunch takes 30 window 11:30-12:30
    break reports takes 45 window 15:15-15:30
    site school priority 8 takes 120 window 08:00-09:00
    site bakery priority 5 takes 60 window 12:15-13:00
    to office school bakery
    from office 0 15 10
    from school 15 0 20
    from bakery 10 25 0
    """
  expected = """
    Visits 2 of 2 sites, for a priority of 13 out of 13.

    Take briefing at the office, 08:00-08:20.
    Leave the office at 08:20.
      arrive  start  finish  site    priority  window
      08:35   08:35  10:35   school         8  08:00-09:00
              11:30  12:00   lunch             11:30-12:30  break at bakery
      10:55   12:15  13:15   bakery         5  12:15-13:00
    Back at the office at 13:25.
    Take reports at the office, 15:15-16:00.

    Nothing is postponed.

    """
  expect_result(input, planned(expected))
}
