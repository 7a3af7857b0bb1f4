// Why a site isn't visited, when there's a reason besides a lack of time.
part proofs/remarks

import ./day { Day, Site, SiteId, Window }

pub type Remark =
  | skipped
  | outside_the_day(Window)
  | follows_postponed(List<SiteId>)
  | follows_skipped(List<SiteId>)

// No visit could start both in its window and within her hours.
spec fn is_outside(day: Day, window: Window) -> Bool {
  every time in window.opens..=window.closes { not (day.hours.opens <= time <= day.hours.closes) }
}

spec fn is_ruled_out(day: Day, site: Site) -> Bool {
  site.is_skipped or is_outside(day, site.window)
}

spec fn is_after(day: Day, id: Int, first: SiteId) -> Bool {
  day.sites.get(id) is some(site) and site.prerequisites.has(first)
}

// A chain of `after`s leads from one site to the other, with this many sites in between.
spec fn is_chained(day: Day, id: SiteId, first: SiteId, between: Int) -> Bool {
  decreases max(between, 0)

  if between <= 0 { return is_after(day, id, first) }
  any next: SiteId {
    is_chained(day, id, next, between - 1) and is_after(day, next, first)
  }
}

// Unlike a plain Int in an `any`, this has no upper limit.
spec data Chain { between: Int }

spec fn has_to_follow(day: Day, id: SiteId, first: SiteId) -> Bool {
  any chain: Chain { is_chained(day, id, first, chain.between) }
}

spec fn is_skip_behind(day: Day, id: SiteId, first: SiteId) -> Bool {
  day.sites.get(first)?.is_skipped == true and has_to_follow(day, id, first)
}

pub fn on_postponed(day: Day, id: SiteId, postponed: [SiteId]) -> Remark? {
  require id < day.sites.size
  spec own = day.sites[id]
  spec waits_for = own.prerequisites.filter(first => postponed.has(first))
  claim match result {
    some(:skipped) => own.is_skipped
    some(:outside_the_day(window)) =>
      not own.is_skipped and window == own.window and is_outside(day, window)
    some(:follows_postponed(ids)) =>
      not is_ruled_out(day, own) and not ids.is_empty() and ids == waits_for
    some(:follows_skipped(_)) => false
    none => not is_ruled_out(day, own) and waits_for.is_empty()
  }

  site = day.sites[id]
  if own_remark(day, site) is some(remark) { return remark }
  blockers = site.prerequisites.filter(first => postponed.has(first))
  if blockers.is_empty() { none } else { :follows_postponed(blockers) }
}

// A refusal doesn't list the sites in between, so this looks past them for the skips.
pub fn on_left_out(day: Day, id: SiteId) -> Remark? {
  require id < day.sites.size
  spec own = day.sites[id]
  claim match result {
    some(:skipped) => own.is_skipped
    some(:outside_the_day(window)) =>
      not own.is_skipped and window == own.window and is_outside(day, window)
    some(:follows_postponed(_)) => false
    some(:follows_skipped(ids)) => not is_ruled_out(day, own)
      and not ids.is_empty()
      and (every at in 1..ids.size { ids[at - 1] < ids[at] })
      and every first: SiteId { ids.has(first) == is_skip_behind(day, id, first) }
    none => not is_ruled_out(day, own)
      and every first: SiteId { not is_skip_behind(day, id, first) }
  }

  if own_remark(day, day.sites[id]) is some(remark) { return remark }
  earlier = all_prerequisites(day, id)
  var skipped = List<SiteId>()
  for other, site in day.sites {
    if site.is_skipped and earlier.has(other) { skipped.push(other) }
  }

  if skipped.is_empty() { none } else { :follows_skipped(skipped) }
}

// What rules a site out, whatever becomes of the others.
fn own_remark(day: Day, site: Site) -> Remark? {
  if site.is_skipped { return :skipped }
  if site.window.closes < day.hours.opens or site.window.opens > day.hours.closes {
    return :outside_the_day(site.window)
  }

  none
}

// The sites that this one has to follow, directly or through others. They may form a cycle.
fn all_prerequisites(day: Day, id: SiteId) -> List<SiteId> {
  claim every first: SiteId { result.has(first) == has_to_follow(day, id, first) }

  var found = day.sites[id].prerequisites, done = 0
  while done < found.size {
    invariant every first in found { has_to_follow(day, id, first) }

    // When every site that's found is done, no chain can lead out of them.
    invariant every at in 0..done { includes_prerequisites(day, found, found[at]) }

    next = found[done]
    for at, first in day.sites[next].prerequisites {
      invariant every earlier in day.sites[next].prerequisites[..at] { found.has(earlier) }

      proof one_more_link(day, id, next, first)
      found.push_unique(first)
    }

    done += 1
  }

  prove every first: SiteId, chain: Chain {
    if is_chained(day, id, first, chain.between) { found.has(first) }
  } by {
    chains_stay_inside(day, found, id, first, chain.between)
  }

  found
}
