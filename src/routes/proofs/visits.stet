// Why the visits that are kept can follow the layer, and include every promising one.
part of visits

proof fn visit_is_next(limits: Limits, layer: [Entry], left: SiteSet, next: SiteId, packed: Int) {
  spec arrival = earliest(limits, layer, left, next)

  require has(left, next), any other in layer { other.left == left }
  require beats_cutoffs(limits, left, next, start_of(limits, next, arrival)),
    packed == packed_finish(limits, next, arrival)

  spec entry = Entry { left: without_site(left, next), last: next, packed, source: 0 }
  claim is_next(limits, layer, entry)

  sets.removing(left, next)
}

proof fn promising_is_in_time(
  limits: Limits,
  layer: [Entry],
  trees: Trees,
  extras: Extras,
  lane: Int,
  deadline: Int,
  left: SiteSet,
  next: SiteId,
) {
  require 0 <= lane < batch_size, trees.are_bounds(extras, lane, left), is_subset(left, trees.sites)
  require is_promising(limits, layer, trees.graph.legs, deadline, left, next)

  spec starts = start_of(limits, next, earliest(limits, layer, left, next))
  claim has(left, next) and beats_cutoffs(limits, left, next, starts)
  claim starts * ticks_per_minute + trees.graph.tolls.entering[next]
    <= deadline * ticks_per_minute - trees.bound_from_first_visit(extras, lane, left.count_ones())
}
