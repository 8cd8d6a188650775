// Why a job that starts later has the same explanation, as long as it has the same chain.
part of forecast

proof fn is_still_last(
  last: Chain,
  cut_off: Moment,
  start: Start,
  later: Start,
  graph: Graph,
  present: Query,
) {
  require is_last(last, cut_off, start, graph, present)
  require start.is_by(later), later.at <= last.ends_at - 1us
  require chains.is_valid(last.links, graph, seen_from(later, present, last.ends_at - 1us))
  claim is_last(last, cut_off, later, graph, present)

  prove every at: Moment {
    if chains.has_chain(graph, seen_from(later, present, cut_off), at) {
      chains.has_chain(graph, seen_from(start, present, cut_off), at)
    }
  } by {
    has_no_more_chains(start, later, graph, present, at)
  }
}

proof fn has_no_more_chains(start: Start, later: Start, graph: Graph, present: Query, at: Moment) {
  require start.is_by(later)
  claim every links: List<Link> {
    if chains.is_valid(links, graph, seen_from(later, present, at)) {
      chains.is_valid(links, graph, seen_from(start, present, at))
    }
  }
}
