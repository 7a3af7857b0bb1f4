// Names that are wrong, odd, alike or unsafe to print.
import random
import system
import server/scenarios { run_command }
import /src/main { bad_input, expect_result, one_site, tuesday, tuesday_with_lunch, with_tool }

with scenarios

// Each is a name's part as it's typed, and as it's spelled out.
const invisible_parts: List<(Text, Text)> = [
  ("", ""),
  ("\u{ad}", "<U+00AD>"),
  ("\u{200b}\u{200b}", "<U+200B><U+200B>"),
  ("\u{200e}", "<U+200E>"),
  ("\u{202e}\u{feff}", "<U+202E><U+FEFF>"),
  ("\u{3164}", "<U+3164>"),
  ("\u{fe0f}", "<U+FE0F>"),
  ("\u{e0001}", "<U+E0001>"),
]

// Returns a name that looks like "café", and how it's spelled out.
fn pasted_name(edit rng: random.Rng) -> (Text, Text) {
  [a, b, c] = List.filled_by(3, _ => invisible_parts[rng.below(invisible_parts.size)])
    else panic("there are three")
  ("{a.0}ca{b.0}fé{c.0}", "{a.1}ca{b.1}fé{c.1}")
}

fn sites_called(names: [Text]) -> Text {
  var text = "day 8:00-16:00\nto office {names.join(" ")}\n"
  for name in names { text.add("site {name} priority 1 takes 5\n") }
  for name in ["office"] + names { text.add("from {name}{" 0".repeat(names.size + 1)}\n") }
  text
}

test "only a site's exact name can be skipped" {
  name = each("Duplex", "office", "lunch", "hot", "")
  expected = bad_input("there's no site called '{name}' to skip")
  input = each(tuesday.utf8_lossy(), tuesday_with_lunch())
  expect_result(input, expected, "{each("", "--skip sewer")} --skip '{name}'")
}

// The last is one of the characters that stand for an argument's invalid bytes.
test "a site can be skipped whatever it's called" {
  name = each("-annex", "--help", "a,b", "café", "\u{10fe80}")
  with_tool(() => {
    arguments = "--skip {system.decode_file_name(name)}"
    result = run_command(arguments, input: one_site(name, "priority 1 takes 5"))
    expect result.exit_code == 0 and result.stdout.ends_with("  priority 1  skipped\n")
  })
}

test "a name that only lacks an invisible mark is bad input, and spelled out" {
  hint = "'deli' and the site 'deli<U+200E>' differ only by invisible characters"
  expected = bad_input("there's no site called 'deli' to skip: {hint}")
  expect_result(one_site("deli\u{200e}", "priority 1 takes 30"), expected, "--skip deli")
}

test "a prerequisite that only lacks an invisible mark is spelled out" {
  input = """
    day 08:00-16:00
    site deli\u{200e} priority 1 takes 30
    site bar priority 1 takes 30 after deli
    to office deli\u{200e} bar
    from office 0 10 10
    from deli\u{200e} 10 0 10
    from bar 10 10 0
    """
  hint = "'deli' and the site 'deli<U+200E>' differ only by invisible characters"
  expected = bad_input("line 3: there's no site called 'deli': {hint}")
  expect_result(input, expected)
}

test "wherever a site is named, the first that looks the same is spelled out" (seed: u64) {
  var rng = random.new(seed)
  [typed, first, second] =
    List.filled_by(3, _ => pasted_name(edit rng)) else panic("there are three")
  if Set.of([typed.0, first.0, second.0]).size < 3 { return }

  input = sites_called(["cafe", first.0, second.0])
  hint = ": '{typed.1}' and the site '{first.1}' differ only by invisible characters\n"
  with_tool(() => {
    for result in [
      run_command("--skip '{typed.0}'", input: input),
      run_command("", input: input + "site mill priority 1 takes 5 after {typed.0}"),
      run_command("", input: input + "to {typed.0}"),
      run_command("", input: input + "from {typed.0} 0"),
    ] {
      expect result.exit_code == 2 and result.stdout == "" and result.stderr.ends_with(hint)
    }

    expect run_command("--skip '{second.0}'", input: input).exit_code == 0
  })
}

test "a name that differs in any other way isn't said to look the same" {
  name = each("Deli", "del", "deli\u{a0}", "deli\u{fffd}x")
  input = sites_called(["deli\u{200e}"])
  expect_result(input, bad_input("there's no site called '{name}' to skip"), "--skip '{name}'")
}

test "a name that isn't UTF-8 looks like no site's" {
  input = sites_called(["\u{fffd}\u{200e}"])
  arguments = "--skip {system.decode_file_name([u8(0xff)])}"
  expect_result(input, bad_input("there's no site called '\u{fffd}' to skip"), arguments)
}

test "a name can't send control characters to the terminal" {
  details = each("takes 5", "takes 500", "takes 500 mandatory", "takes 5 after \u{1b}x")
  with_tool(() => {
    result = run_command("", input: one_site("\u{1b}[2J", "priority 1 {details}"))
    printed = result.stdout + result.stderr
    expect printed.size > 0 and not printed.has(0x1b)
  })
}

test "a break's name can't send control characters, wherever it's taken" {
  window = each("8:00-8:00", "8:10-8:10", "9:00-9:00", "7:00-7:00")
  input = one_site("\u{1b}[2J", "priority 1 takes 5") + "break \u{1b}x takes 5 window {window}"
  with_tool(() => {
    result = run_command("", input: input)
    printed = result.stdout + result.stderr
    expect printed.size > 0 and not printed.has(0x1b)
  })
}

test "a wrong name can't send control characters to the terminal" {
  with_tool(() => {
    result = run_command("--skip '\u{1b}[2J'", input: tuesday)
    expect result.exit_code == 2 and result.stderr.contains("[2J") and not result.stderr.has(0x1b)
  })
}
