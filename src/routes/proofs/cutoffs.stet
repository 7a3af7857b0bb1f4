// Why the least of the nibbles' cutoffs is the least of all the sites'.
part of cutoffs

// The least cutoff among the four sites of one nibble.
spec fn nibble_cutoff(limits: Limits, nibble: Int, subset: Int, site: Int) -> Int {
  opaque

  require 0 <= nibble < nibbles, 0 <= site < span_lanes

  first = nibble_bits * nibble
  min(
    min(
      if subset & 1 != 0 { limits.cutoffs[first][site] } else { too_long },
      if subset & 2 != 0 { limits.cutoffs[first + 1][site] } else { too_long },
    ),
    min(
      if subset & 4 != 0 { limits.cutoffs[first + 2][site] } else { too_long },
      if subset & 8 != 0 { limits.cutoffs[first + 3][site] } else { too_long },
    ),
  )
}

spec fn is_nibble_table(
  table: [Spans; nibble_subsets],
  limits: Limits,
  nibble: Int,
  end: Int,
) -> Bool {
  require 0 <= nibble < nibbles, end <= nibble_subsets

  every subset in 0..end {
    every site in 0..span_lanes {
      table[subset][site] == nibble_cutoff(limits, nibble, subset, site)
    }
  }
}

proof fn one_more_subset(limits: Limits, nibble: Int, subset: Int) {
  require 0 <= nibble < nibbles, 1 <= subset < nibble_subsets
  claim subset.trailing_zeros() < 4 and 0 <= subset & (subset - 1) < subset
  claim every site in 0..span_lanes {
    nibble_cutoff(limits, nibble, subset, site) == min(
      nibble_cutoff(limits, nibble, subset & (subset - 1), site),
      limits.cutoffs[nibble_bits * nibble + subset.trailing_zeros()][site],
    )
  } by {
    cases subset
  }
}

spec fn least_cutoff(limits: Limits, left: SiteSet, site: Int, end: Int) -> Int {
  require 0 <= site < span_lanes, 0 <= end <= nibbles

  if end == 0 { return too_long }
  min(
    least_cutoff(limits, left, site, end - 1),
    nibble_cutoff(limits, end - 1, (left >> (nibble_bits * (end - 1))) & nibble_mask, site),
  )
}

proof fn sites_of_nibble(left: SiteSet, nibble: Int) {
  require 0 <= nibble < nibbles

  spec subset = (left >> (nibble_bits * nibble)) & nibble_mask
  claim (subset & 1 != 0) == has(left, nibble_bits * nibble)
    and (subset & 2 != 0) == has(left, nibble_bits * nibble + 1)
  claim (subset & 4 != 0) == has(left, nibble_bits * nibble + 2)
    and (subset & 8 != 0) == has(left, nibble_bits * nibble + 3)
}

proof fn is_least_cutoff(limits: Limits, left: SiteSet, site: SiteId, starts: Int, end: Int) {
  require 0 <= end <= nibbles
  decreases end
  claim (starts < least_cutoff(limits, left, site, end))
    == (starts < too_long and every later in 0..nibble_bits * end {
      if has(left, later) { starts < limits.cutoffs[later][site] }
    })

  if end > 0 {
    is_least_cutoff(limits, left, site, starts, end - 1)
    sites_of_nibble(left, end - 1)
  }
}
