// Finds the best order of visits, and skips the states that can't lead to it.
//
// It takes the sets of sites from the most valuable down, until one has a route. Most are ruled out
// by a bound, and the rest go to the dynamic program. The answer is exactly that of
// full_search.stet, which takes over on a day where the bounds don't rule out enough.
import ./budget { Budget }
import ./candidates { Candidate, Candidates }
import ./day { Day, SiteId, TimeOfDay }
import ./full_search
import ./limits { Limits }
import ./routes { Effort, Outcome, Route, Router }
import ./states { SiteSet }
import ./tolls { Legs, Step, Tolls, no_tolls, ticks_per_minute }
import ./trees { Trees, batch_size }

// Up to this many sites, filling the whole table is quicker than setting up the bounds.
const few_sites = 7

// How far past its bound a set's route is first looked for, if the deadline is well past that.
const hope_minutes = 4
const distant_minutes = 45

pub fn best_order(day: Day) -> List<SiteId> {
  tested claim same as full_search.best_order

  if day.sites.size <= few_sites { return full_search.best_order(day) }
  pruned_order(day, budget_for(day)) catch _ { full_search.best_order(day) }
}

// It's about a quarter of the time that the full search takes.
fn budget_for(day: Day) -> Budget { Budget { steps_left: 2000 + (2 << day.sites.size) } }

type Search {
  limits: read Limits,
  legs: Legs,
  router: Router,
  budget: Budget,

  // Sets that come together are alike, so each starts from the tolls of the one before.
  tolls: Tolls = no_tolls,
  has_tolls: Bool = false,

  // It's the day's end until a route has been found, and then that route's return.
  deadline: TimeOfDay,
}
  claim @limits.are_right() and identical(@router.limits, @limits)
  claim @legs.are_for(@limits, @deadline) and @deadline <= @limits.closes

spec fn Search.can_route(self, sites: SiteSet) -> Bool { sites != 0 and @limits.are_met_by(sites) }

fn pruned_order(day: Day, budget: Budget) -> List<SiteId> {
  limits = Limits.new(day)
  var candidates = Candidates.new(day, limits)
  var search = Search {
    limits,
    legs: Legs.new(limits),
    router: Router.new(limits),
    budget,
    deadline: limits.closes,
  }

  while not candidates.is_finished() {
    invariant candidates.is_between_bands()
      and candidates.limits() == limits
      and identical(search.limits, limits)

    var band = candidates.next_band(edit search.budget)
    search.screen(edit band)
    band.sort_by(candidate => -candidate.value)
    if search.best_of(band) is some(route) { return route.order }
  }

  []
}

// Drops the sets that the current tolls already rule out.
fn Search.screen(edit self, edit band: List<Candidate>) {
  claim identical(@limits, old @limits) and every candidate in band { (old band).has(candidate) }

  if band.is_empty() { return }
  @budget.spend(2 * band.size)
  trees = Trees.new(@legs, @tolls, @limits.possible)
  var kept = 0
  for first in 0..band.size by batch_size {
    invariant band.size == old band.size and every candidate in band { (old band).has(candidate) }

    count = min(band.size - first, batch_size)
    var batch = [u32(0); batch_size], largest = 0
    for lane in 0..count {
      batch[lane] = u32(band[first + lane].sites)
      largest = max(largest, batch[lane].count_ones())
    }

    extras = trees.extras(batch, largest)
    for lane in 0..count {
      invariant band.size == old band.size and every candidate in band { (old band).has(candidate) }

      band[kept] = band[first + lane]
      bound = trees.bound_from_office(extras, lane, batch[lane].count_ones())
      kept += Int(bound <= @available())
    }
  }

  band.truncate(kept)
}

// The band is in order of value. Among equals, the earliest return wins, and then the lowest mask.
fn Search.best_of(edit self, band: [Candidate]) -> Route? {
  proved require every candidate in band { @can_route(candidate.sites) }
  claim identical(@limits, old @limits)

  var best: (Candidate, Route)? = none
  for candidate in band {
    if best is some((leader, _)) and candidate.value < leader.value { break }
    route = @quickest(candidate.sites) else continue
    if best is some((leader, leading))
        and (leading.returns, leader.sites) < (route.returns, candidate.sites) {
      continue
    }

    @set_deadline(route.returns)
    best = (candidate, route)
  }

  best?.1
}

fn Search.quickest(edit self, sites: SiteSet) -> Route? {
  proved require @can_route(sites)
  claim identical(@limits, old @limits)

  // A larger set has far more states to lose, so it's worth a closer bound.
  usual_rounds = 3 + 3 * max(sites.count_ones() - 13, 0)
  (rounds, first_step) = if @has_tolls { (usual_rounds, Step(52)) } else { (40, Step(192)) }
  @has_tolls = true
  @budget.spend(20 * rounds)
  bound = @tolls.adjust(@legs, sites, @available(), rounds, first_step)
  if bound > @available() { return none }

  // A distant deadline rules out no states. The quickest route is often near the bound, though.
  deadline = @deadline
  hope = @limits.opens + max(bound, 0) / ticks_per_minute + hope_minutes
  if hope + distant_minutes < deadline {
    @set_deadline(hope)
    if @quickest_by_deadline(sites) is some(route) { return route }
    @set_deadline(deadline)
  }

  @quickest_by_deadline(sites)
}

fn Search.quickest_by_deadline(edit self, sites: SiteSet) -> Route? {
  proved require @can_route(sites)
  claim identical(@limits, old @limits)

  guess = @route(sites, :hasty)
  if guess.is_certain { return guess.route }
  if guess.route is some(route) { @set_deadline(route.returns) }
  @route(sites, :thorough).route
}

fn Search.route(edit self, sites: SiteSet, effort: Effort) -> Outcome {
  proved require @can_route(sites)
  claim identical(@limits, old @limits)

  trees = Trees.new(@legs, @tolls, sites)
  @router.quickest(sites, @deadline, @tolls, effort, trees, edit @budget)
}

fn Search.set_deadline(edit self, deadline: TimeOfDay) {
  proved require deadline <= @limits.closes

  @deadline = deadline
  @legs.set_deadline(@limits, deadline)
}

// The ticks from the day's start to the deadline.
inline fn Search.available(self) -> Int { (@deadline - @limits.opens) * ticks_per_minute }
