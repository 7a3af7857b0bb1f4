// Planning a day afresh with --skip.
import server/scenarios { run_command, write_file }
import /src/main { bad_input, expect_result, planned, tuesday, tuesday_with_lunch, with_tool }

with scenarios

test "a skipped site's time goes to other visits" {
  expected = """
    Visits 3 of 6 sites, for a priority of 18 out of 34.

    Leave the office at 08:00.
      arrive  start  finish  site       priority  window
      08:15   08:15  09:15   school            8  08:00-09:00  mandatory
      09:50   09:50  11:50   hotel             7  09:00-12:00
      11:50   11:50  12:10   hotel-spa         3  any
    Back at the office at 12:45.

    Postponed:
      bakery  priority 5
      sewer   priority 2
      duplex  priority 9  skipped

    """
  with_tool(() => {
    write_file("tuesday.txt", tuesday)
    expect run_command("tuesday.txt --skip duplex") == planned(expected)
    expect run_command("--skip duplex -", input: tuesday) == planned(expected)
    expect run_command("--skip duplex tuesday.txt --skip bakery --skip duplex")
      == planned(expected.replace("priority 5\n", "priority 5  skipped\n"))
  })
}

test "the breaks are planned afresh too" {
  expected = """
    Visits 3 of 6 sites, for a priority of 18 out of 34.

    Leave the office at 08:00.
      arrive  start  finish  site       priority  window
      08:15   08:15  09:15   school            8  08:00-09:00  mandatory
      09:50   09:50  11:50   hotel             7  09:00-12:00
              11:50  12:20   lunch                11:30-12:00  break at hotel-spa
      11:50   12:20  12:40   hotel-spa         3  any
    Back at the office at 13:15.

    Postponed:
      bakery  priority 5
      sewer   priority 2
      duplex  priority 9  skipped

    """
  expect_result(tuesday_with_lunch(), planned(expected), "--skip duplex")
}

test "every site can be skipped, even one that takes no time" {
  input = """
    day 08:00-16:00
    break lunch takes 30 window 11:30-13:00
    site cafe priority 4 takes 30
    site depot priority 0 takes 0
    to office cafe depot
    from office 0 10 0
    from cafe 10 0 10
    from depot 0 10 0
    """
  expected = """
    Visits 0 of 2 sites, for a priority of 0 out of 4.

    Stay at the office.
    Take lunch at the office, 11:30-12:00.

    Postponed:
      cafe   priority 4  skipped
      depot  priority 0  skipped

    """
  expect_result(input, planned(expected), "--skip depot --skip cafe")
}

test "a skipped site still needs its travel times" {
  expected = bad_input("the travel time from 'office' to 'mill' is missing")
  expect_result("day 8:00-10:00\nsite mill priority 1 takes 5", expected, "--skip mill")
}

test "a mistake in the file is reported before a wrong name to skip" {
  input = """
    day 08:00-16:00
    site mill priority 1 takes 30
    to office mill
    from office 0 10
    """
  expected = bad_input("the travel time from 'mill' to 'office' is missing")
  expect_result(input, expected, "--skip nowhere")
}
