// Sets of sites as masks, which both searches use, and what a mask means for claims.
import ./day { SiteId, max_sites }

// Site i is bit i.
pub type SiteSet = Int where 0 <= it < 1 << max_sites

pub inline fn only(site: SiteId) -> SiteSet { 1 << site }

// Goes up through the sites. `visit` takes an Int so that an invariant there can name the next one.
pub inline fn each_site(sites: SiteSet, visit: fn(Int)) {
  var left = sites
  proof going_up_starts(sites)
  while left != 0 {
    invariant is_upper_part(left, sites)

    proof going_up(sites, left)
    visit(left.trailing_zeros())
    left &= left - 1  // This clears the lowest bit that's set.
  }
}

pub spec fn has(sites: SiteSet, site: Int) -> Bool {
  opaque
  0 <= site < max_sites and (sites >> site) & 1 == 1
}

pub spec fn is_subset(part: SiteSet, whole: SiteSet) -> Bool {
  every site in 0..max_sites {
    if has(part, site) { has(whole, site) }
  }
}

pub spec fn with_site(sites: SiteSet, site: SiteId) -> SiteSet {
  opaque
  sites | (1 << site)
}

pub spec fn without_site(sites: SiteSet, site: SiteId) -> SiteSet {
  opaque
  sites & ~(1 << site)
}

// The sites whose ids are less than `end`.
pub spec fn below(sites: SiteSet, end: Int) -> SiteSet {
  opaque
  sites & ((1 << end.clamp(0, max_sites)) - 1)
}

pub spec fn set_of(order: [SiteId]) -> SiteSet {
  claim every site in 0..max_sites { has(result, site) == order.has(site) }

  last = order.last() else return 0
  with_site(set_of(order[..order.size - 1]), last)
}

// `amounts` has a number for each site.
pub spec fn total(sites: SiteSet, amounts: [Int]) -> Int {
  opaque
  range_list(0, amounts.size).sum(site => if has(sites, site) { amounts[site] } else { 0 })
}

proof fn members_are_sites(sites: SiteSet, k: Int) {
  about has(sites, k)
  claim if has(sites, k) { 0 <= k < max_sites and sites != 0 }
}

proof fn members_of_union(a: SiteSet, b: SiteSet, k: Int) {
  about has(a | b, k)
  claim has(a | b, k) == (has(a, k) or has(b, k))
}

proof fn members_of_intersection(a: SiteSet, b: SiteSet, k: Int) {
  about has(a & b, k)
  claim has(a & b, k) == (has(a, k) and has(b, k))
}

proof fn members_of_difference(a: SiteSet, b: SiteSet, k: Int) {
  about has(a & ~b, k)
  claim has(a & ~b, k) == (has(a, k) and not has(b, k))
}

proof fn members_with(sites: SiteSet, site: SiteId, k: Int) {
  about has(with_site(sites, site), k)
  claim has(with_site(sites, site), k) == (has(sites, k) or k == site)
}

proof fn members_without(sites: SiteSet, site: SiteId, k: Int) {
  about has(without_site(sites, site), k)
  claim has(without_site(sites, site), k) == (has(sites, k) and k != site)
}

proof fn members_below(sites: SiteSet, end: Int, k: Int) {
  about has(below(sites, end), k)
  claim has(below(sites, end), k) == (has(sites, k) and k < end)
}

pub proof fn same_members(a: SiteSet, b: SiteSet) {
  claim if every k in 0..max_sites { has(a, k) == has(b, k) } { a == b }
}

pub proof fn lowest_member(sites: SiteSet) {
  spec lowest = sites.trailing_zeros()
  claim if sites == 0 { lowest == 64 } else { has(sites, lowest) }
  claim every k in 0..max_sites {
    if has(sites, k) { k >= lowest }
  }

  claim if sites != 0 { sites & (sites - 1) == without_site(sites, lowest) }
}

// What's left of `sites`, partway through a loop that goes up through them.
pub spec fn is_upper_part(left: SiteSet, sites: SiteSet) -> Bool {
  opaque
  every k in 0..max_sites {
    has(left, k) == (has(sites, k) and k >= left.trailing_zeros())
  }
}

pub proof fn going_up_starts(sites: SiteSet) {
  claim is_upper_part(sites, sites) and below(sites, sites.trailing_zeros()) == 0
  claim every k in 0..max_sites {
    if has(sites, k) { k >= sites.trailing_zeros() }
  }

  claim below(sites, 64) == sites
}

pub proof fn going_up(sites: SiteSet, left: SiteSet) {
  require left != 0, is_upper_part(left, sites)

  spec site = left.trailing_zeros()
  spec rest = left & (left - 1)
  claim site < max_sites and has(sites, site) and not has(below(sites, site), site)
  claim is_upper_part(rest, sites) and site < rest.trailing_zeros()
  claim every k in 0..max_sites {
    if has(sites, k) and k > site { k >= rest.trailing_zeros() }
  }

  claim below(sites, rest.trailing_zeros()) == with_site(below(sites, site), site)

  lowest_member(left)
  prove every k in 0..max_sites { has(rest, k) == (has(sites, k) and k > site) }
  same_members(below(sites, rest.trailing_zeros()), with_site(below(sites, site), site))
}

pub proof fn one_site(sites: SiteSet, site: SiteId) {
  claim (sites & (1 << site) != 0) == has(sites, site)
  claim sites | (1 << site) == with_site(sites, site)
  claim sites & ~(1 << site) == without_site(sites, site)
}

pub proof fn adding(sites: SiteSet, site: SiteId) {
  require not has(sites, site)
  claim with_site(sites, site) > sites and without_site(with_site(sites, site), site) == sites
  claim with_site(sites, site).count_ones() == sites.count_ones() + 1
}

pub proof fn removing(sites: SiteSet, site: SiteId) {
  require has(sites, site)
  claim without_site(sites, site) < sites and with_site(without_site(sites, site), site) == sites
  claim without_site(sites, site).count_ones() == sites.count_ones() - 1
}

pub proof fn one_less_left(sites: SiteSet, done: SiteSet, site: SiteId) {
  require has(sites, site), not has(done, site)

  spec before = sites & ~done
  spec after = sites & ~with_site(done, site)
  claim after == without_site(before, site) and before == with_site(after, site)
  claim after.count_ones() == before.count_ones() - 1
}

pub proof fn complement_twice(sites: SiteSet, part: SiteSet) {
  require is_subset(part, sites)
  claim sites & ~(sites & ~part) == part
}

pub proof fn comparing(a: SiteSet, b: SiteSet) {
  claim (a & ~b == 0) == is_subset(a, b)
  claim (a & b == 0) == every k in 0..max_sites { not (has(a, k) and has(b, k)) }
}

pub proof fn first_sites(sites: SiteSet, count: Int) {
  require 0 <= count <= max_sites
  claim (sites < 1 << count) == every k in count..max_sites { not has(sites, k) }
  claim if sites < 1 << count { sites.count_ones() <= count }
}

proof fn total_of_none(amounts: [Int]) {
  about total(0, amounts)
  claim total(0, amounts) == 0
}

pub proof fn total_with(sites: SiteSet, site: SiteId, amounts: [Int]) {
  about total(with_site(sites, site), amounts)
  claim if not has(sites, site) and site < amounts.size {
    total(with_site(sites, site), amounts) == total(sites, amounts) + amounts[site]
  }
}

pub proof fn total_below(sites: SiteSet, end: Int, amounts: [Int]) {
  require amounts.size == max_sites
  claim total(below(sites, end + 1), amounts)
    == total(below(sites, end), amounts) + if has(sites, end) { amounts[end] } else { 0 }

  if has(sites, end) {
    same_members(below(sites, end + 1), with_site(below(sites, end), end))
    total_with(below(sites, end), end, amounts)
  }
}

pub proof fn total_is_more(sites: SiteSet, less: [Int], more: [Int], margin: Int) {
  require every k in 0..max_sites {
    if has(sites, k) {
      k < less.size and k < more.size and less[k] + margin <= more[k]
    }
  }

  decreases sites
  claim total(sites, less) + sites.count_ones() * margin <= total(sites, more)

  if sites != 0 {
    site = sites.trailing_zeros()
    removing(sites, site)
    total_is_more(without_site(sites, site), less, more, margin)
    total_with(without_site(sites, site), site, less)
    total_with(without_site(sites, site), site, more)
  }
}
