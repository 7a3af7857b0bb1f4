// Finds the best order of visits, and skips the states that can't lead to it.
//
// It takes the sets of sites from the most valuable down, until one has a route. Most are ruled out
// by a bound, and the rest go to the dynamic program. The answer is exactly that of
// full_search.stet, which takes over on a day where the bounds don't rule out enough. It also plans
// every day that has breaks, since the states here don't count them.
part proofs/search

import ./best_route
import ./breaks
import ./budget { Budget, OverBudget }
import ./candidates { Candidate, Candidates, are_valued, values_of }
import ./day { Day, SiteId, TimeOfDay, max_sites, office }
import ./full_search
import ./itinerary { Stop, stops_at }
import ./limits { Limits, sites_are_possible }
import ./merit { mandatory_marks, priorities, sites_of }
import ./recurrence { back_at, is_in_time, is_the_answer, merit_of_set }
import ./routes { Outcome, Route, Router }
import ./routes/narrowing { Effort }
import ./sets { SiteSet, is_subset, total, without_site }
import ./spanning { is_path, ticks_of }
import ./tolls { Legs, Step, Tolls, is_a_path_in_time, no_tolls, ticks_per_minute }
import ./trees { Extras, Trees, batch_size }
import ./without_breaks

// Up to this many sites, filling the whole table is quicker than setting up the bounds.
const few_sites = 7

// How far past its bound a set's route is first looked for, if the deadline is well past that.
const hope_minutes = 4
const distant_minutes = 45

pub fn best_order(day: Day) -> List<Stop> {
  require breaks.first_misfit(day) is none
  claim is_the_answer(day, result)

  // The proofs are about calls that return, so this is what looks for a panic.
  tested claim same as full_search.best_order

  if day.sites.size <= few_sites or not day.breaks.is_empty() { return full_search.best_order(day) }
  pruned_order(day, budget_for(day)) catch OverBudget(_) { full_search.best_order(day) }
}

// Skipping states changes nothing, even among ties.
pub proof fn searches_agree(day: Day) {
  require breaks.breaks_fit(day)
  claim if best_order(day) returns order and full_search.best_order(day) returns plain {
    order == plain
  }

  // Each search claims to give the answer, and there is only one.
  recurrence.there_is_one_answer(day)
}

// It's about a quarter of the time that the full search takes.
fn budget_for(day: Day) -> Budget { Budget { steps_left: 2000 + (2 << day.sites.size) } }

type Search {
  limits: read Limits,
  legs: Legs,
  router: Router,
  budget: Budget,

  // Sets that come together are alike, so each starts from the tolls of the one before.
  tolls: Tolls = no_tolls,
  has_tolls: Bool = false,

  // It's the day's end until a route has been found, and then that route's return.
  deadline: TimeOfDay,
}
  claim @limits.are_right() and identical(@router.limits, @limits)
  claim @legs.are_for(@limits, @deadline) and @deadline <= @limits.closes

fn pruned_order(day: Day, budget: Budget) -> List<Stop> {
  proved require day.breaks.is_empty()
  claim if succeeds { is_the_answer(day, result) }

  limits = Limits.new(day)
  var candidates = Candidates.new(day, limits)
  var search = Search {
    limits,
    legs: Legs.new(limits),
    router: Router.new(limits),
    budget,
    deadline: limits.closes,
  }

  prove every sites: SiteSet {
    if fits(day, sites) { candidates.has_left(sites) }
  } by {
    fits_is_an_itinerary(limits, sites)
  }

  while not candidates.is_finished() {
    invariant candidates.is_between_bands()
      and candidates.limits() == limits
      and candidates.values() == values_of(day)
    invariant identical(search.limits, limits) and search.deadline == day.hours.closes
    invariant every sites: SiteSet {
      if fits(day, sites) { candidates.has_left(sites) }
    }

    var band = candidates.next_band(edit search.budget)
    spec listed = band
    search.screen(edit band)
    band.sort_by(candidate => -candidate.value)
    prove every candidate in band { listed.has(candidate) }

    if search.best_of(band) is some((leader, route)) {
      proof leader_is_the_answer(day, leader.sites)
      return stops_at(route.order)
    }
  }

  proof leader_is_the_answer(day, 0)
  []
}

// Drops the sets that the current tolls already rule out.
fn Search.screen(edit self, edit band: List<Candidate>) {
  spec day = old @limits.day
  claim identical(@limits, old @limits) and @deadline == old @deadline
  claim if succeeds {
    every candidate in band { (old band).has(candidate) }
  }

  claim if succeeds {
    every candidate in old band {
      if candidate.sites != 0 and back_at(day, candidate.sites) <= @deadline { band.has(candidate) }
    }
  }

  if band.is_empty() { return }
  @budget.spend(2 * band.size)
  trees = Trees.new(@legs, @tolls, @limits.possible)
  var kept = 0
  for first in 0..band.size by batch_size {
    invariant are_kept(band, kept, old band, min(first, band.size), day, @deadline)

    count = min(band.size - first, batch_size)
    var batch = [u32(0); batch_size], largest = 0
    for lane in 0..count {
      invariant every done in 0..lane { batch[done] == (old band)[first + done].sites }

      batch[lane] = u32(band[first + lane].sites)
      largest = max(largest, batch[lane].count_ones())
    }

    extras = trees.extras(batch, largest)
    for lane in 0..count {
      invariant are_kept(band, kept, old band, first + lane, day, @deadline)

      spec sites = band[first + lane].sites
      proof if sites != 0 and back_at(day, sites) <= @deadline {
        passes_screen(self, trees, extras, lane, sites)
      }

      band[kept] = band[first + lane]
      bound = trees.bound_from_office(extras, lane, batch[lane].count_ones())
      kept += Int(bound <= @available())
    }
  }

  band.truncate(kept)
}

// The band is in order of value. Among equals, the earliest return wins, and then the lowest mask.
fn Search.best_of(edit self, band: [Candidate]) -> (Candidate, Route)? {
  spec day = old @limits.day
  spec deadline = old @deadline
  proved require every candidate in band { @can_route(candidate.sites) }
  proved require are_valued(band, values_of(day), 1)
  proved require every later in 0..band.size {
    every earlier in 0..later { band[earlier].value >= band[later].value }
  }

  claim identical(@limits, old @limits)
  claim if succeeds {
    if result is some((leader, route)) {
      band.has(leader)
        and route.is_through(day, leader.sites)
        and route.returns <= deadline
        and leads(day, leader.sites, band, deadline)
    } else {
      @deadline == deadline and every candidate in band { back_at(day, candidate.sites) > deadline }
    }
  }

  var best: (Candidate, Route)? = none
  for at, candidate in band {
    invariant if best is some((leader, route)) {
      band[..at].has(leader)
        and route.is_through(day, leader.sites)
        and route.returns == @deadline
        and @deadline <= deadline
        and leads(day, leader.sites, band[..at], deadline)
    } else {
      @deadline == deadline and every other in band[..at] { back_at(day, other.sites) > deadline }
    }

    if best is some((leader, _)) and candidate.value < leader.value { break }
    route = @quickest(candidate.sites) else continue
    if best is some((leader, leading))
        and (leading.returns, leader.sites) < (route.returns, candidate.sites) {
      continue
    }

    @set_deadline(route.returns)
    best = (candidate, route)
  }

  best
}

fn Search.quickest(edit self, sites: SiteSet) -> Route? {
  proved require @can_route(sites)
  claim identical(@limits, old @limits)
  claim if succeeds {
    is_outcome(result, @limits.day, sites, old @deadline, @deadline)
  }

  proof if back_at(@limits.day, sites) <= @deadline {
    has_a_path_in_time(@limits, @legs, @deadline, sites)
  }

  // A larger set has far more states to lose, so it's worth a closer bound.
  usual_rounds = 3 + 3 * max(sites.count_ones() - 13, 0)
  (rounds, first_step) = if @has_tolls { (usual_rounds, Step(52)) } else { (40, Step(192)) }
  @has_tolls = true
  @budget.spend(20 * rounds)
  bound = @tolls.adjust(@legs, sites, @available(), rounds, first_step)
  if bound > @available() { return none }

  // A distant deadline rules out no states. The quickest route is often near the bound, though.
  deadline = @deadline
  hope = @limits.opens + max(bound, 0) / ticks_per_minute + hope_minutes
  if hope + distant_minutes < deadline {
    @set_deadline(hope)
    if @quickest_by_deadline(sites) is some(route) { return route }
    @set_deadline(deadline)
  }

  @quickest_by_deadline(sites)
}

fn Search.quickest_by_deadline(edit self, sites: SiteSet) -> Route? {
  proved require @can_route(sites)
  claim identical(@limits, old @limits)
  claim if succeeds {
    is_outcome(result, @limits.day, sites, old @deadline, @deadline)
  }

  guess = @route(sites, :hasty)
  if guess.is_certain { return guess.route }
  if guess.route is some(route) { @set_deadline(route.returns) }
  @route(sites, :thorough).route
}

fn Search.route(edit self, sites: SiteSet, effort: Effort) -> Outcome {
  proved require @can_route(sites)
  claim identical(@limits, old @limits) and @deadline == old @deadline
  claim if succeeds { result.is_right(@limits.day, sites, @deadline, effort) }

  trees = Trees.new(@legs, @tolls, sites)
  @router.quickest(sites, @deadline, @tolls, effort, trees, edit @budget)
}

fn Search.set_deadline(edit self, deadline: TimeOfDay) {
  proved require deadline <= @limits.closes

  @deadline = deadline
  @legs.set_deadline(@limits, deadline)
}

// The ticks from the day's start to the deadline.
inline fn Search.available(self) -> Int { (@deadline - @limits.opens) * ticks_per_minute }
