// The remarks on sites that are postponed, or left out in a refusal.
import server/scenarios { run_command }
import /src/main { expect_result, planned, refused, tuesday, tuesday_plan, with_tool }

with scenarios

test "'skipped' takes the place of any other remark" {
  expected = tuesday_plan.replace("has to follow hotel", "skipped")
  expect_result(tuesday, planned(expected), "--skip hotel-spa")
}

test "a site that has to follow a skipped one is postponed, and says so" {
  expected = """
    Postponed:
      bakery  priority 5
      sewer   priority 2  skipped
      duplex  priority 9  has to follow sewer

    """
  with_tool(() => {
    expect run_command("--skip sewer", input: tuesday).stdout.ends_with(expected)
  })
}

test "a window outside the day gets a remark, unless it touches either end" {
  input = """
    day 8:00-16:00
    site school priority 9 takes 30 window 1:00-3:00
    site bakery priority 5 takes 30 window 07:00-08:00
    site diner priority 4 takes 30 window 16:00-17:00
    site bar priority 3 takes 30 window 16:01-17:00 after school
    site club priority 2 takes 30 window 22:00-23:00
    site gym priority 1 takes 30 after school
    site hotel priority 7 takes 60
    to office school bakery diner bar club gym hotel
    from office 0 10 10 10 10 10 10 10
    from school 10 0 10 10 10 10 10 10
    from bakery 10 10 0 10 10 10 10 10
    from diner 10 10 10 0 10 10 10 10
    from bar 10 10 10 10 0 10 10 10
    from club 10 10 10 10 10 0 10 10
    from gym 10 10 10 10 10 10 0 10
    from hotel 10 10 10 10 10 10 10 0
    """
  expected = """
    Visits 1 of 7 sites, for a priority of 7 out of 31.

    Leave the office at 08:00.
      arrive  start  finish  site   priority  window
      08:10   08:10  09:10   hotel         7  any
    Back at the office at 09:20.

    Postponed:
      school  priority 9  window 01:00-03:00 is outside the day
      bakery  priority 5
      diner   priority 4
      bar     priority 3  window 16:01-17:00 is outside the day
      club    priority 2  skipped
      gym     priority 1  has to follow school

    """
  expect_result(input, planned(expected), "--skip club")
}

test "a refusal names the skipped site that a visit has to follow" {
  input = """
    day 08:00-16:00
    site school priority 8 takes 30
    site sewer priority 2 takes 30
    site duplex priority 9 takes 45 after sewer mandatory
    to office school sewer duplex
    from office 0 15 25 25
    from school 15 0 15 15
    from sewer 25 15 0 5
    from duplex 25 15 5 0
    """
  expected = """
    The mandatory visits cannot all fit, so there is no itinerary.
    At best, the day holds 0 of 1, leaving out:
      duplex  has to follow sewer (skipped)

    """
  expect_result(input, refused(expected), "--skip sewer")
}

test "a refusal names every skip behind a visit, in the order of the sites" {
  input = """
    day 08:00-16:00
    site trench priority 1 takes 15
    site meter priority 1 takes 15
    site sewer priority 2 takes 30 after trench
    site duplex priority 9 takes 45 after meter after sewer mandatory
    site school priority 8 takes 30 after meter mandatory
    site clinic priority 6 takes 30 mandatory
    site plant priority 7 takes 500 mandatory
    to office trench meter sewer duplex school clinic plant
    from office 0 10 10 10 10 10 10 10
    from trench 10 0 10 10 10 10 10 10
    from meter 10 10 0 10 10 10 10 10
    from sewer 10 10 10 0 10 10 10 10
    from duplex 10 10 10 10 0 10 10 10
    from school 10 10 10 10 10 0 10 10
    from clinic 10 10 10 10 10 10 0 10
    from plant 10 10 10 10 10 10 10 0
    """
  expected = """
    The mandatory visits cannot all fit, so there is no itinerary.
    At best, the day holds 1 of 4, leaving out:
      duplex  has to follow trench (skipped), meter (skipped)
      school  skipped
      plant

    """
  expect_result(input, refused(expected), "--skip school --skip meter --skip trench")
}

test "in a refusal, a window outside the day comes before another site's skip" {
  input = """
    day 08:00-16:00
    site sewer priority 2 takes 30
    site school priority 9 takes 30 window 06:00-07:59 after sewer mandatory
    to office sewer school
    from office 0 10 10
    from sewer 10 0 10
    from school 10 10 0
    """
  expected = """
    The mandatory visits cannot all fit, so there is no itinerary.
    At best, the day holds 0 of 1, leaving out:
      school  window 06:00-07:59 is outside the day

    """
  expect_result(input, refused(expected), "--skip sewer")
}

test "a refusal has no remark for an optional prerequisite's window" {
  input = """
    day 8:00-16:00
    site sewer priority 2 takes 30 window 1:00-3:00
    site duplex priority 9 takes 45 after sewer mandatory
    to office sewer duplex
    from office 0 10 10
    from sewer 10 0 10
    from duplex 10 10 0
    """
  expected = """
    The mandatory visits cannot all fit, so there is no itinerary.
    At best, the day holds 0 of 1, leaving out:
      duplex

    """
  expect_result(input, refused(expected))
}
