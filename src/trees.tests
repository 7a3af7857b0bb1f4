import random
import ./limits { Limits }
import ./samples { day_of, random_day, site }
import ./tolls { no_tolls }

// Returns the bounds for some random sets, each beside the one from Prim's algorithm.
fn bound_pairs(limits: Limits, tolls: Tolls, seed: u64) -> List<(Int, Int)> {
  if limits.possible == 0 { return [] }
  var rng = random.new(seed), batch = [u32(limits.possible); batch_size]
  for edit sites in batch {
    some_sites = rng.below(1 << max_sites) & limits.possible
    if some_sites != 0 { sites = u32(some_sites) }
  }

  legs = Legs.new(limits)
  trees = Trees.new(legs, tolls, limits.possible)
  extras = trees.extras(batch, max_sites)
  List.filled_by(batch_size, lane => {
    var same_tolls = copy tolls
    bound = trees.bound_from_office(extras, lane, batch[lane].count_ones())
    (bound, same_tolls.adjust(legs, batch[lane], 0, 1, 0))
  })
}

test "no bound is above the one from Prim's algorithm" (seed: u64, tolls: Tolls) {
  limits = Limits.new(random_day(seed, max_sites))
  expect bound_pairs(limits, tolls, seed).all(((bound, prim)) => bound <= prim)
}

test "the bounds are the same when every link fits in a byte" (seed: u64) {
  var rng = random.new(seed), day = day_of(List.filled(max_sites, site(1, 5))), tolls = no_tolls
  for edit row in day.travel {
    for edit trip in row { trip = u32(rng.between(3, 40)) }
  }

  for k in 0..site_lanes {
    (tolls.entering[k], tolls.leaving[k]) = (i32(rng.between(-20, 20)), i32(rng.between(-20, 20)))
  }

  expect bound_pairs(Limits.new(day), tolls, seed).all(((bound, prim)) => bound == prim)
}
