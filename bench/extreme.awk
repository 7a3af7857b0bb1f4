# Writes open days of twenty sites to the files day1, day2 and so on: awk -v count=200 -f extreme.awk
#
# A day's priorities, trips, mandatory visits and prerequisites each follow a pattern that's chosen
# separately, so that the extremes meet. Every awk writes the same days.
function below(n) { seed = seed * 16807 % 2147483647; return seed % n }
function one_of(list, items) { return items[1 + below(split(list, items, " "))] }
function chance(percent) { return below(100) < percent + 0 }
function clock(minutes) { return sprintf("%02d:%02d", int(minutes / 60), minutes % 60) }
function name(i) { return i == 0 ? "office" : "site" i }

function priority(pattern, duration) {
  if (pattern == 0) return below(10)
  if (pattern == 1) return 4294967295 - below(4)
  if (pattern == 2) return 2 ^ below(33) - 1
  return duration * 1000000 + below(3)
}

function write_sites(file, scale, span, pattern, windows, chains, mandatory, i, minutes, line, from) {
  span = scale * (200 + below(600))
  if (span > 1440) span = 1440
  pattern = below(4)
  windows = one_of("0 0 20 60")
  chains = one_of("0 15 50 90")
  mandatory = one_of("0 15 60 100")
  print "day 00:00-" clock(span) > file
  for (i = 1; i <= 20; i++) {
    minutes = scale * below(31)
    line = sprintf("site %s priority %.0f takes %d", name(i), priority(pattern, minutes), minutes)
    if (chance(windows)) {
      from = below(int(span / 2))
      line = line " window " clock(from) "-" clock(from + below(int(span / 2)))
    }
    if (i <= 18 && chance(chains)) line = line " after " name(i + 1 + below(2))
    if (chance(mandatory)) line = line " mandatory"
    print line > file
  }
}

function write_trips(file, scale, long, from, to, line, trip) {
  long = one_of("0 5 30 70")
  line = "to"
  for (to = 0; to <= 20; to++) line = line " " name(to)
  print line > file
  for (from = 0; from <= 20; from++) {
    line = "from " name(from)
    for (to = 0; to <= 20; to++) {
      trip = chance(long) ? one_of("700 1440 1441 2047 2048 65536 4294967295") : below(40 * scale)
      line = line " " (from == to ? 0 : trip)
    }
    print line > file
  }
}

BEGIN {
  seed = 2027
  for (number = 1; number <= count; number++) {
    file = "day" number
    scale = one_of("1 1 2 5")
    write_sites(file, scale)
    write_trips(file, scale)
    close(file)
  }
}
