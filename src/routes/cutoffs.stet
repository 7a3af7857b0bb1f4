// How late each visit can start, given the sites that are left. Limits has that for each pair of
// sites, and these tables give it for a whole set, which they look up a nibble at a time.
part proofs/cutoffs

import /src/day { SiteId, max_sites }
import /src/limits { Limits, Span, Spans, span_lanes, too_long }
import /src/sets { SiteSet, has }

const nibble_bits = 4
const nibble_subsets = 1 << nibble_bits
const nibble_mask = nibble_subsets - 1
const nibbles = max_sites / nibble_bits

pub type Cutoffs {
  pub readonly limits: ProofOnly<Limits>,
  tables: [[Spans; nibble_subsets]; nibbles],
}
  claim every nibble in 0..nibbles {
    is_nibble_table(@tables[nibble], @limits, nibble, nibble_subsets)
  }

// A visit that starts at this time leaves time for every site that's left.
pub spec fn beats_cutoffs(limits: Limits, left: SiteSet, site: SiteId, starts: Int) -> Bool {
  starts < too_long and every later in 0..max_sites {
    if has(left, later) { starts < limits.cutoffs[later][site] }
  }
}

pub inline fn Cutoffs.new(limits: Limits) -> Cutoffs {
  claim result.limits == limits

  var tables = [[[Span(too_long); span_lanes]; nibble_subsets]; nibbles]
  for nibble in 0..nibbles { tables[nibble] = nibble_table(limits, nibble) }

  Cutoffs { limits: proof_only(limits), tables }
}

inline fn nibble_table(limits: Limits, nibble: Int) -> [Spans; nibble_subsets] {
  require 0 <= nibble < nibbles
  claim is_nibble_table(result, limits, nibble, nibble_subsets)

  var table = [[Span(too_long); span_lanes]; nibble_subsets]
  for subset in 1..nibble_subsets {
    proof one_more_subset(limits, nibble, subset)
    rest = copy table[subset & (subset - 1)]
    lowest = limits.cutoffs[nibble_bits * nibble + subset.trailing_zeros()]
    for k in 0..span_lanes { table[subset][k] = min(rest[k], lowest[k]) }
  }

  table
}

// Each visit has to start before its cutoff, or else one of the sites that are left is missed.
pub inline fn Cutoffs.least(self, left: SiteSet) -> Spans {
  claim every site in 0..span_lanes { result[site] == least_cutoff(@limits, left, site, nibbles) }
  claim every site: SiteId, starts: Span {
    (starts < result[site]) == beats_cutoffs(@limits, left, site, starts)
  } by {
    is_least_cutoff(@limits, left, site, starts, nibbles)
  }

  var least = copy @tables[0][left & nibble_mask]
  for nibble in 1..nibbles {
    more = @tables[nibble][(left >> (nibble_bits * nibble)) & nibble_mask]
    for k in 0..span_lanes { least[k] = min(least[k], more[k]) }
  }

  least
}
