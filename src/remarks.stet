// Why a site isn't visited, when there's a reason besides a lack of time.
import ./day { Day, Site, SiteId, Window }

pub type Remark =
  | skipped
  | outside_the_day(Window)
  | follows_postponed(List<SiteId>)
  | follows_skipped(List<SiteId>)

pub fn on_postponed(day: Day, id: SiteId, postponed: [SiteId]) -> Remark? {
  site = day.sites[id]
  if own_remark(day, site) is some(remark) { return remark }
  blockers = site.prerequisites.filter(first => postponed.has(first))
  if blockers.is_empty() { none } else { :follows_postponed(blockers) }
}

// A refusal doesn't list the sites in between, so this looks past them for the skips.
pub fn on_left_out(day: Day, id: SiteId) -> Remark? {
  if own_remark(day, day.sites[id]) is some(remark) { return remark }
  earlier = all_prerequisites(day, id)
  var skipped = List<SiteId>()
  for other, site in day.sites {
    if site.is_skipped and earlier.has(other) { skipped.push(other) }
  }

  if skipped.is_empty() { none } else { :follows_skipped(skipped) }
}

// What rules a site out, whatever becomes of the others.
fn own_remark(day: Day, site: Site) -> Remark? {
  if site.is_skipped { return :skipped }
  if site.window.closes < day.hours.opens or site.window.opens > day.hours.closes {
    return :outside_the_day(site.window)
  }

  none
}

// The sites that this one has to follow, directly or through others. They may form a cycle.
fn all_prerequisites(day: Day, id: SiteId) -> List<SiteId> {
  var found = day.sites[id].prerequisites, done = 0
  while done < found.size {
    for first in day.sites[found[done]].prerequisites { found.push_unique(first) }
    done += 1
  }

  found
}
