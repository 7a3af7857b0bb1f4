// Why the recurrence's answer is the best itinerary, in plain terms.
part of plan

proof fn worth_is_merit(day: Day, rival: Itinerary) {
  require is_feasible(day, rival)

  spec sites = sites_of(rival)
  claim priority_of(day, rival) == sets.total(sites, priorities(day))
  claim missed_by(day, rival).size + sets.total(sites, mandatory_marks(day))
    == mandatory_marks(day).sum()
  claim rival.visits.size == sites.count_ones()

  merit.feasible_sites(day, rival, rival.visits.size)
  prove every id in 0..day.sites.size { is_visited(rival.visits, id) == has(sites, id) }
  unfold sets.total(sites, priorities(day))
  unfold sets.total(sites, mandatory_marks(day))
}

proof fn answer_is_best(day: Day, order: [Stop], best: Itinerary) {
  require is_the_answer(day, order),
    is_feasible(day, best),
    best.visits.map(visit => visit.site) == order.map(stop => stop.site)
  require best.returns <= back_at(day, sites_of_order(order))
  claim is_best(day, best)

  sets.same_members(sites_of(best), sites_of_order(order))
  worth_is_merit(day, best)
  prove every rival: Itinerary {
    if is_feasible(day, rival) { worth_of(day, rival) <= worth_of(day, best) }
  } by {
    worth_is_merit(day, rival)
    recurrence.answer_is_unbeaten(day, order, rival)
  }
}

proof fn missed_are_postponed(day: Day, best: Itinerary, postponed: [SiteId], end: Int) {
  require 0 <= end <= day.sites.size, every id in postponed { id < end }
  require postponed == range_list(0, end).filter(id => not is_visited(best.visits, id))
  decreases end
  claim postponed.filter(id => day.sites[id].is_mandatory) == range_list(0, end)
    .filter(id => day.sites[id].is_mandatory and not is_visited(best.visits, id))

  if end > 0 {
    prove range_list(0, end) == range_list(0, end - 1) + [end - 1]
    if is_visited(best.visits, end - 1) {
      missed_are_postponed(day, best, postponed, end - 1)
    } else {
      missed_are_postponed(day, best, postponed[..postponed.size - 1], end - 1)
    }
  }
}
