# Writes days of twenty sites to the files day1, day2 and so on: awk -v count=300 -f days.awk
#
# Of every four, two have long visits and many windows, one has shorter visits and a few windows,
# and one has room for everything. It has its own random numbers, so every awk writes the same days.
function below(n) { seed = seed * 16807 % 2147483647; return seed % n }
function one_of(list, items) { return items[1 + below(split(list, items, " "))] }
function clock(minutes) { return sprintf("%02d:%02d", int(minutes / 60), minutes % 60) }
function name(i) { return i == 0 ? "office" : "site" i }

function write_sites(file, opens, span, durations, windows, prerequisites, i, line, width, start) {
  print "day " clock(opens) "-" clock(opens + span) > file
  for (i = 1; i <= 20; i++) {
    line = "site " name(i) " priority " (1 + below(10))
    line = line " takes " one_of(durations)
    if (below(20) < windows) {
      width = 120 + below(121)
      start = opens + below(span - width + 1)
      line = line " window " clock(start) "-" clock(start + width)
    }
    if (i > 1 && below(20) < prerequisites) line = line " after " name(1 + below(i - 1))
    if (below(20) < 2) line = line " mandatory"
    print line > file
  }
}

function write_trips(file, x, y, from, to, line, trip) {
  line = "to"
  for (to = 0; to <= 20; to++) {
    x[to] = below(260)
    y[to] = below(260)
    line = line " " name(to)
  }
  print line > file
  for (from = 0; from <= 20; from++) {
    line = "from " name(from)
    for (to = 0; to <= 20; to++) {
      trip = 1 + int(sqrt((x[from] - x[to]) ^ 2 + (y[from] - y[to]) ^ 2) / 10) + below(5)
      line = line " " (from == to ? 0 : trip < 3 ? 3 : trip > 40 ? 40 : trip)
    }
    print line > file
  }
}

BEGIN {
  seed = 2027
  for (number = 1; number <= count; number++) {
    file = "day" number
    if (number % 4 == 0) write_sites(file, 420, 720, "5 10 15", 0, 0)
    else if (number % 4 == 3) write_sites(file, 480, 510, "10 15 20 30", 5, 2)
    else write_sites(file, 480, 510, "15 20 30 30 45 60", 12, 2)
    write_trips(file)
    close(file)
  }
}
