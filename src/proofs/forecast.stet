// Why a job that starts later has the same explanation, as long as it has the same chain.
part of forecast

proof fn is_still_last(
  last: Chain,
  danger: Danger,
  start: Start,
  later: Start,
  graph: Graph,
  present: Query,
) {
  require blames_end_of(last, danger, start, graph, present)
  require start.is_by(later), later.at <= last.ends_at - 1us
  require chains.is_valid(last.links, graph, seen_from(later, present, last.ends_at - 1us))
  claim blames_end_of(last, danger, later, graph, present)

  prove every at: Moment {
    if chains.has_chain(graph, seen_from(later, present, danger.cut_off_at), at) {
      chains.has_chain(graph, seen_from(start, present, danger.cut_off_at), at)
    }
  } by {
    has_no_more_chains(start, later, graph, present, at)
  }
}

proof fn has_no_more_chains(start: Start, later: Start, graph: Graph, present: Query, at: Moment) {
  require start.is_by(later)
  claim every links: List<Link> {
    if chains.is_valid(links, graph, seen_from(later, present, at)) {
      chains.is_valid(links, graph, seen_from(start, present, at))
    }
  }
}
