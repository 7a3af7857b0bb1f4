// Compares the command with the slow models, on random days in random layouts.
import server/scenarios { run_command }
import /src/day { Day, Place, Site, SiteId, office }
import /src/main { with_tool }
import /src/model
import /src/printed { Printed, read_itinerary, read_refusal, sites_left }
import /src/samples { extreme_day, ordinary_day, random_day, with_random_breaks, with_random_skips }
import /src/written { as_in_a_file, file_of }

with scenarios

// Runs the command on the day's file, and checks every word that it prints.
fn printed_order(day: Day, seed: u64) -> Printed {
  skips = day.sites.filter(site => site.is_skipped).map(site => "--skip '{site.name}'")
  result = run_command(skips.join(" "), input: file_of(day, seed))
  expect result.stderr == ""
  expect result.exit_code is 0 | 1
  if result.exit_code == 1 { return read_refusal(day, result.stdout) }
  read_itinerary(day, result.stdout)
}

fn with_only(day: Day, kept: [Int]) -> Day {
  var cut = Day { ..day, sites: [] }
  for at, id in kept {
    prerequisites =
      day.sites[id].prerequisites.map(first => SiteId(kept.find(first) else panic("it's kept")))
    cut.sites.push(Site { ..day.sites[id], prerequisites })
    cut.travel[office][at] = day.travel[office][id]
    cut.travel[at][office] = day.travel[id][office]
    for to, other in kept { cut.travel[at][to] = day.travel[id][other] }
  }

  cut
}

test "what's printed is true of the day in the file" (seed: u64, site_count: Place) {
  set_time_limit(120s)
  with_tool(() => {
    for day in [random_day(seed, site_count), extreme_day(seed, min(site_count, 14))] {
      _ = printed_order(as_in_a_file(day, seed), seed)
    }
  })
}

test "a timetable with breaks is one of the model's, word for word" (seed: u64) {
  with_tool(() => {
    for drawn in [random_day(seed, 5), ordinary_day(seed, 3)] {
      var day = as_in_a_file(with_random_breaks(drawn, seed), seed)
      for edit site in day.sites { site.is_mandatory = false }
      expect printed_order(day, seed) is :visits(_)
    }
  })
}

// A day lists the most rows when all of its visits are mandatory, or none is.
test "every remark is true, and none is missing" (seed: u64) {
  set_time_limit(120s)
  with_tool(() => {
    for drawn in [random_day(seed, 10), extreme_day(seed, 7)] {
      var day = as_in_a_file(with_random_skips(drawn, seed), seed)
      for is_mandatory in [true, false] {
        for edit site in day.sites { site.is_mandatory = is_mandatory }
        _ = printed_order(day, seed)
      }
    }
  })
}

test "no order is better than the one that's printed" (seed: u64) {
  with_tool(() => {
    for drawn in [random_day(seed, 8), ordinary_day(seed, 6), extreme_day(seed, 6)] {
      day = as_in_a_file(drawn, seed)
      routes = model.feasible_routes(day)
      mandatory_count = day.sites.count(site => site.is_mandatory)
      match printed_order(day, seed) {
        :visits(order) => {
          found = routes.first_where(route => route.order == order) else panic("not feasible")
          expect routes.all(route => {
            route.mandatory_count < mandatory_count or route.priority <= found.priority
          })
        }
        :leaves_out(sites) => {
          most = mandatory_count - sites.size
          expect routes.all(route => route.mandatory_count <= most)
          expect routes.any(route => {
            route.mandatory_count == most and sites.all(id => not route.order.has(id))
          })
        }
      }
    }
  })
}

test "skipping sites gives the same order as cutting them out of the file" (seed: u64) {
  set_time_limit(120s)
  with_tool(() => {
    for drawn in [random_day(seed, 8), ordinary_day(seed, 10), extreme_day(seed, 9)] {
      day = as_in_a_file(with_random_skips(drawn, seed), seed)
      kept = sites_left(day)
      printed = printed_order(day, seed)
      lost = List
        .filled_by(day.sites.size, id => id)
        .filter(id => day.sites[id].is_mandatory and not kept.has(id))
      match printed_order(as_in_a_file(with_only(day, kept), seed), seed) {
        :visits(order) if lost.is_empty() => expect printed == :visits(order.map(id => kept[id]))
        :visits(_) => expect printed == :leaves_out(lost)
        :leaves_out(sites) =>
          expect printed == :leaves_out((lost + sites.map(id => kept[id])).sorted())
      }
    }
  })
}
