// Which sites are chosen, and in what order, at ties and extremes.
import server/scenarios
import /src/main { expect_result, planned }

with scenarios

test "of equal priorities, more visits beat an earlier return" {
  input = """
    day 08:00-10:00
    site hotel priority 6 takes 70
    site cafe priority 3 takes 45 window 08:00-08:30
    site deli priority 3 takes 45
    to office hotel cafe deli
    from office 0 10 10 10
    from hotel 10 0 10 10
    from cafe 10 10 0 10
    from deli 10 10 10 0
    """
  expected = """
    Visits 2 of 3 sites, for a priority of 6 out of 12.

    Leave the office at 08:00.
      arrive  start  finish  site  priority  window
      08:10   08:10  08:55   cafe         3  08:00-08:30
      09:05   09:05  09:50   deli         3  any
    Back at the office at 10:00.

    Postponed:
      hotel  priority 6

    """
  expect_result(input, planned(expected))
}

test "when every order ties, the order of the site lines chooses" {
  input = """
    day 08:00-12:10
    site a priority 1 takes 50
    site b priority 1 takes 50
    site c priority 1 takes 50
    site d priority 1 takes 50
    site e priority 1 takes 50
    site f priority 1 takes 50
    site g priority 1 takes 50
    site h priority 1 takes 50
    site i priority 1 takes 50
    to office a b c d e f g h i
    from office 0 10 10 10 10 10 10 10 10 10
    from a 10 0 10 10 10 10 10 10 10 10
    from b 10 10 0 10 10 10 10 10 10 10
    from c 10 10 10 0 10 10 10 10 10 10
    from d 10 10 10 10 0 10 10 10 10 10
    from e 10 10 10 10 10 0 10 10 10 10
    from f 10 10 10 10 10 10 0 10 10 10
    from g 10 10 10 10 10 10 10 0 10 10
    from h 10 10 10 10 10 10 10 10 0 10
    from i 10 10 10 10 10 10 10 10 10 0
    """
  expected = """
    Visits 4 of 9 sites, for a priority of 4 out of 9.

    Leave the office at 08:00.
      arrive  start  finish  site  priority  window
      08:10   08:10  09:00   d            1  any
      09:10   09:10  10:00   c            1  any
      10:10   10:10  11:00   b            1  any
      11:10   11:10  12:00   a            1  any
    Back at the office at 12:10.

    Postponed:
      e  priority 1
      f  priority 1
      g  priority 1
      h  priority 1
      i  priority 1

    """
  expect_result(input, planned(expected))
}

test "a cycle is postponed, and a site of priority 0 is visited" {
  input = """
    day 08:00-16:00
    site hen priority 5 takes 30 after egg
    site egg priority 5 takes 30 after hen
    site shed priority 0 takes 15
    to office hen egg shed
    from office 0 10 10 10
    from hen 10 0 10 10
    from egg 10 10 0 10
    from shed 10 10 10 0
    """
  expected = """
    Visits 1 of 3 sites, for a priority of 0 out of 10.

    Leave the office at 08:00.
      arrive  start  finish  site  priority  window
      08:10   08:10  08:25   shed         0  any
    Back at the office at 08:35.

    Postponed:
      hen  priority 5  has to follow egg
      egg  priority 5  has to follow hen

    """
  expect_result(input, planned(expected))
}

test "the largest numbers are planned, up to midnight" {
  input = """
    day 22:00-24:00
    site plant priority 4294967295 takes 45 window 00:00-24:00
    site depot priority 4294967295 takes 45 after plant
    site dam priority 1 takes 4294967295
    to office plant depot dam
    from office 0 10 10 10
    from plant 10 0 10 10
    from depot 10 10 0 10
    from dam 10 10 10 0
    """
  expected = """
    Visits 2 of 3 sites, for a priority of 8589934590 out of 8589934591.

    Leave the office at 22:00.
      arrive  start  finish  site     priority  window
      22:10   22:10  22:55   plant  4294967295  any
      23:05   23:05  23:50   depot  4294967295  any
    Back at the office at 24:00.

    Postponed:
      dam  priority 1

    """
  expect_result(input, planned(expected))
}
