// Why a job that starts later has the same explanation, as long as it has the same chain.
part of forecast

proof fn is_still_last(
  last: Chain,
  cut_off: Moment,
  start: Start,
  later: Start,
  graph: Graph,
  present: Query,
) {
  require is_last(last, cut_off, start, graph, present)
  require start.is_by(later), later.at <= last.ends_at - 1us
  require chains.is_valid(last.links, graph, seen_from(later, present, last.ends_at - 1us))
  claim is_last(last, cut_off, later, graph, present)

  prove every at: Moment {
    if chains.has_chain(graph, seen_from(later, present, cut_off), at) {
      chains.has_chain(graph, seen_from(start, present, cut_off), at)
    }
  } by {
    has_no_more_chains(start, later, graph, present, at)
  }
}

proof fn has_no_more_chains(start: Start, later: Start, graph: Graph, present: Query, at: Moment) {
  require start.is_by(later)
  claim every links: List<Link> {
    if chains.is_valid(links, graph, seen_from(later, present, at)) {
      chains.is_valid(links, graph, seen_from(start, present, at))
    }
  }
}

// Nothing that a job which starts this early knows of can have taken the chain away by its end.
proof fn is_still_valid(last: Chain, start: Start, later: Start, graph: Graph, present: Query) {
  spec at = last.ends_at - 1us

  require chains.is_valid(last.links, graph, seen_from(start, present, at))
  require every link in last.links {
    if link.terms.withdrawn_at is some(withdrawn_at) { later.at <= withdrawn_at }
  }

  require every id: Text {
    if present.bans.blocks_chain(id, present.person, last.links, at) { later.job <= id }
  }

  require present.bans.before is none

  claim chains.is_valid(last.links, graph, seen_from(later, present, at))
}

proof fn is_still_ended_by(
  cause: Cause,
  last: Chain,
  start: Start,
  later: Start,
  graph: Graph,
  present: Query,
) {
  require is_ended_by(cause, last, start, graph, present), start.is_by(later)
  claim is_ended_by(cause, last, later, graph, present)

  prove every links: List<Link> {
    if chains.is_valid(links, graph, running_until(last.ends_at, later, present)) {
      chains.is_valid(links, graph, running_until(last.ends_at, start, present))
    }
  }
}

// Whether no ban that was made since this start, or any later one, is to blame for the cut-off.
spec fn has_no_new_ban(cut_off: Moment, start: Start, graph: Graph, present: Query) -> Bool {
  every later: Start {
    if start.is_by(later) {
      bans = present.bans.older_than(later.job)
      not chains.has_chain(graph, Query { person: present.person, at: cut_off, bans }, cut_off)
    }
  }
}

// A chain that's valid just before the last one ends has to end with it.
proof fn is_last_too(
  whole: Chain,
  last: Chain,
  cut_off: Moment,
  start: Start,
  graph: Graph,
  present: Query,
) {
  spec end = last.ends_at

  require is_last(last, cut_off, start, graph, present), present.ignores_withdrawals_from is none
  require any link in last.links { is_withdrawn_before(link, end) }
  require chains.is_valid(whole.links, graph, running_until(end, start, present))
  require chains.ends_exactly_at(whole.links, whole.ends_at)

  claim is_last(whole, cut_off, start, graph, present)
    and is_ended_by(:expiry, whole, start, graph, present)

  prove start.at < end and cut_off == present.at
  prove chains.is_valid(whole.links, graph, seen_from(start, present, end - 1us))
  prove not chains.is_valid(whole.links, graph, seen_from(start, present, end))
  prove whole.ends_at == end
}
