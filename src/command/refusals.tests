// Days whose mandatory visits can't all fit.
import server/scenarios
import /src/main { expect_result, refused, tuesday, tuesday_with_lunch }

with scenarios

test "mandatory visits that can't all fit give no itinerary, and exit with 1" {
  expected = """
    The mandatory visits cannot all fit, so there is no itinerary.
    At best, the day holds 2 of 3, leaving out:
      hotel

    """
  input = tuesday.utf8_lossy()
    .replace("takes 120", "takes 120 mandatory")
    .replace("takes 45", "takes 45 mandatory")
  expect_result(input, refused(expected))
}

test "a refusal says if the visits would fit without the breaks" {
  input = """
    day 11:00-14:00
    break lunch takes 30 window 12:00-13:00
    site clinic priority 6 takes 70 mandatory
    site diner priority 4 takes 70 mandatory
    to office clinic diner
    from office 0 10 10
    from clinic 10 0 10
    from diner 10 10 0
    """
  expected = """
    The mandatory visits cannot all fit, so there is no itinerary.
    At best, the day holds 1 of 2, leaving out:
      diner
    They would all fit without the breaks.

    """
  expect_result(input, refused(expected))
}

test "a refusal doesn't blame the breaks if the visits wouldn't fit anyway" {
  input = """
    day 11:00-14:00
    break lunch takes 30 window 12:00-13:00
    site clinic priority 6 takes 70 mandatory
    site diner priority 4 takes 81 mandatory
    to office clinic diner
    from office 0 10 10
    from clinic 10 0 10
    from diner 10 10 0
    """
  expected = """
    The mandatory visits cannot all fit, so there is no itinerary.
    At best, the day holds 1 of 2, leaving out:
      diner

    """
  expect_result(input, refused(expected))
}

test "skipping a mandatory site gives no itinerary" {
  expected = """
    The mandatory visits cannot all fit, so there is no itinerary.
    At best, the day holds 0 of 1, leaving out:
      school  skipped

    """
  input = each(tuesday.utf8_lossy(), tuesday_with_lunch())
  expect_result(input, refused(expected), "--skip school")
}
