// The plain version, written from the spec. It tries every order of visits, and calls none of the
// program's functions.
import ./day { Day, office }

// A feasible order, and what it achieves.
pub data Route { order: List<Int>, mandatory_count: Int, priority: Int, returns: Int }

pub fn feasible_routes(day: Day) -> List<Route> {
  var routes: List<Route> = [
    Route { order: [], mandatory_count: 0, priority: 0, returns: day.hours.opens },
  ]
  add_routes(day, [], day.hours.opens, edit routes)
  routes
}

fn add_routes(day: Day, done: [Int], now: Int, edit routes: List<Route>) {
  for id, site in day.sites {
    if done.has(id) or site.prerequisites.any(first => not done.has(first)) { continue }
    starts = max(now + day.travel[done.last() else office][id], site.window.opens)
    if starts > site.window.closes { continue }

    order = done + [id]
    returns = starts + site.duration + day.travel[id][office]
    if returns <= day.hours.closes {
      mandatory_count = order.count(each_id => day.sites[each_id].is_mandatory)
      priority = order.sum(each_id => Int(day.sites[each_id].priority))
      routes.push(Route { order, mandatory_count, priority, returns })
    }

    add_routes(day, order, starts + site.duration, edit routes)
  }
}
