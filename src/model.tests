// The plain version, written from the spec. It tries every order of visits, with the breaks in
// every place, and calls none of the program's functions.
import ./day { Day, office }

pub type Activity = rest | drive | visit

// She starts it at `place`, and has had `taken` breaks when it ends.
pub data Step { activity: Activity, place: Int, starts: Int, ends: Int, taken: Int }

// A feasible order, and what it achieves. A day at the office begins with a drive of no length.
pub data Route {
  order: List<Int>,
  steps: List<Step>,
  mandatory_count: Int,
  priority: Int,
  returns: Int,
}

pub fn Route.steps_of(self, activity: Activity) -> List<Step> {
  @steps.filter(step => step.activity == activity)
}

pub fn feasible_routes(day: Day) -> List<Route> { routes_along(day, none) }

// This tries no other order, so it's quick enough for twenty sites.
pub fn routes_in_order(day: Day, order: [Int]) -> List<Route> {
  routes_along(day, order).filter(route => route.order == order)
}

// If there's a `course`, each route's visits are its first ones.
fn routes_along(day: Day, course: [Int]?) -> List<Route> {
  var routes = List<Route>()
  add_return(day, [], [], 0, edit routes)
  add_routes(day, course, [], [], edit routes)
  routes
}

// Plans the way to the first visit afresh, with the same breaks before it and as many of them at
// the office as don't delay it. The drive ends as the next step starts.
pub fn leaving_in_time(day: Day, route: Route) -> Route {
  at = route.steps.find_where(step => step.activity is :visit) else return route
  visit = route.steps[at]
  var chosen = List<Step>()
  for leaving in break_choices(day, [], office) {
    trip = day.travel[office][visit.place]
    drive = next_step(day, leaving, :drive, office, trip)
    for ready in break_choices(day, leaving + [drive], visit.place) {
      last = ready[ready.size - 1]
      if last.taken != visit.taken or last.ends > visit.starts { continue }
      chosen = ready + route.steps[at..]
      arrives = chosen[leaving.size + 1].starts
      chosen[leaving.size] = Step { ..drive, starts: arrives - trip, ends: arrives }
    }
  }

  Route { ..route, steps: chosen }
}

fn add_routes(day: Day, course: [Int]?, done: [Int], steps: [Step], edit routes: List<Route>) {
  here = done.last() else office
  for leaving in break_choices(day, steps, here) {
    if here != office {
      add_return(day, done, leaving, day.travel[here][office], edit routes)
    }

    for id, site in day.sites {
      if course is some(order) and order.get(done.size) != id { continue }
      if site.is_skipped { continue }
      if done.has(id) or site.prerequisites.any(first => not done.has(first)) { continue }
      drive = next_step(day, leaving, :drive, here, day.travel[here][id])
      if drive.ends > site.window.closes { continue }

      for ready in break_choices(day, leaving + [drive], id) {
        visit = next_step(day, ready, :visit, id, site.duration, site.window.opens)
        if visit.starts <= site.window.closes {
          add_routes(day, course, done + [id], ready + [visit], edit routes)
        }
      }
    }
  }
}

fn add_return(day: Day, order: [Int], earlier: [Step], trip: Int, edit routes: List<Route>) {
  drive = next_step(day, earlier, :drive, order.last() else office, trip)
  mandatory_count = order.count(id => day.sites[id].is_mandatory)
  priority = order.sum(id => Int(day.sites[id].priority))
  for steps in break_choices(day, earlier + [drive], office) {
    if drive.ends <= day.hours.closes and steps.last()?.taken == day.breaks.size {
      routes.push(Route { order, steps, mandatory_count, priority, returns: drive.ends })
    }
  }
}

// Returns these steps alone, and then with each further break that she could take at this place.
fn break_choices(day: Day, steps: [Step], place: Int) -> List<List<Step>> {
  alone: List<List<Step>> = [steps]
  wanted = day.breaks.get(steps.last()?.taken else 0) else return alone
  rest = next_step(day, steps, :rest, place, wanted.duration, wanted.window.opens)
  if rest.starts > wanted.window.closes or rest.ends > day.hours.closes { return alone }
  alone + break_choices(day, steps + [rest], place)
}

fn next_step(
  day: Day,
  steps: [Step],
  activity: Activity,
  place: Int,
  minutes: Int,
  opens: Int = 0,
) -> Step {
  starts = max(steps.last()?.ends else day.hours.opens, opens)
  taken = (steps.last()?.taken else 0) + Int(activity is :rest)
  Step { activity, place, starts, ends: starts + minutes, taken }
}
