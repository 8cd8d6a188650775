// What a danger has to name, and why a job that starts later has the same explanation, as long as
// it has the same chain.
part of causes

pub spec fn Finding.is_about(self, cut_off: Moment, start: Start) -> Bool {
  @danger.cut_off_at == cut_off and @first_start == start
}

// A finding is always for its own job, even if no other can share it.
pub spec fn Finding.covers(self, start: Start) -> Bool {
  start == @first_start or @holds_for(start)
}

pub spec fn explains_all(
  found: Finding,
  graph: Graph,
  removed: RemovedRoots,
  present: Query,
) -> Bool {
  every start: Start {
    if found.covers(start) { is_explained(found.danger, start, graph, removed, present) }
  }
}

// Whether the danger has the first cause that fits, and names the right endorsements and bans.
pub spec fn is_explained(
  danger: Danger,
  start: Start,
  graph: Graph,
  removed: RemovedRoots,
  present: Query,
) -> Bool {
  cut_off = danger.cut_off_at
  if chains.has_chain(graph, without_new_bans(start, present, cut_off), cut_off) {
    return blames_bans(danger, start, graph, present)
  }

  undone = seen_from(start, present, cut_off)
  if chains.has_chain(graph, undone, cut_off) {
    return blames_withdrawals(danger, start, graph, present)
  }

  if removed.give_chain(present.person, start, cut_off) { return blames_root(danger) }
  (blames_root(danger) and chains.is_most_recent(none, graph, undone, start.at))
    or any last: Chain { blames_last(last, danger, start, graph, present) }
}

// Whether the danger names all of the bans that block a chain which only new bans stand in the way
// of.
spec fn blames_bans(danger: Danger, start: Start, graph: Graph, present: Query) -> Bool {
  Danger { cut_off_at, cause, endorsements, bans } = danger
  cause is :ban and endorsements.is_empty() and bans.is_sorted() and any links: List<Link> {
    chains.is_valid(links, graph, without_new_bans(start, present, cut_off_at)) and every id: Text {
      bans.has(id) == present.bans.blocks_chain(id, present.person, links, cut_off_at)
    }
  }
}

// Whether it names the withdrawn links of a chain that would have been valid at the cut-off.
spec fn blames_withdrawals(danger: Danger, start: Start, graph: Graph, present: Query) -> Bool {
  Danger { cut_off_at, cause, endorsements, bans } = danger
  cause is :withdrawal
    and bans.is_empty()
    and not endorsements.is_empty()
    and any links: List<Link> {
      chains.is_valid(links, graph, seen_from(start, present, cut_off_at))
        and endorsements
          == links.filter(link => link.terms.withdrawn_at is not none).map(link => link.id)
    }
}

spec fn blames_root(danger: Danger) -> Bool {
  danger.cause is :root_removed and danger.endorsements.is_empty() and danger.bans.is_empty()
}

spec fn without_new_bans(start: Start, present: Query, at: Moment) -> Query {
  Query { person: present.person, at, bans: present.bans.older_than(start.job) }
}

// Asks for a chain at `at`, without the withdrawals and bans that were made since `start`.
spec fn seen_from(start: Start, present: Query, at: Moment) -> Query {
  bans = present.bans.older_than(start.job)
  Query { person: present.person, at, bans, ignores_withdrawals_from: start.at }
}

// Whether `last` is one of the job's last chains before the cut-off. If that's still to come, no
// ban may stand in the way of renewing it.
spec fn is_last(last: Chain, cut_off: Moment, start: Start, graph: Graph, present: Query) -> Bool {
  last.ends_at <= cut_off
    and chains.is_most_recent(
      last,
      graph,
      seen_from(start, present, cut_off),
      min(start.at, present.at),
    )
    and (cut_off == present.at
      or chains.is_valid(last.links, graph, Query { ..present, at: cut_off - 1us }))
}

// Whether the danger names the links that end one of the last chains, which ran its course. If none
// of those chains did, it has to name the links that were withdrawn from one.
pub spec fn blames_last(
  last: Chain,
  danger: Danger,
  start: Start,
  graph: Graph,
  present: Query,
) -> Bool {
  end = last.ends_at
  blamed = if danger.cause is :expiry {
    last.links.filter(link => link.terms.ends_at == end)
  } else {
    last.links.filter(link => is_withdrawn_before(link, end))
  }

  is_last(last, danger.cut_off_at, start, graph, present)
    and is_ended_by(danger.cause, last, start, graph, present)
    and danger.endorsements == blamed.map(link => link.id)
    and not danger.endorsements.is_empty()
    and danger.bans.is_empty()
}

spec fn is_ended_by(cause: Cause, last: Chain, start: Start, graph: Graph, present: Query) -> Bool {
  end = last.ends_at
  is_cut_short = any link in last.links { is_withdrawn_before(link, end) }
  match cause {
    :expiry => not is_cut_short
    :withdrawal =>
      is_cut_short and not chains.has_chain(graph, running_until(end, start, present), end - 1us)
    else => false
  }
}

proof fn is_still_last(
  last: Chain,
  cut_off: Moment,
  start: Start,
  later: Start,
  graph: Graph,
  present: Query,
) {
  require is_last(last, cut_off, start, graph, present)
  require start.is_by(later), later.at <= last.ends_at - 1us
  require chains.is_valid(last.links, graph, seen_from(later, present, last.ends_at - 1us))
  claim is_last(last, cut_off, later, graph, present)

  prove every at: Moment {
    if chains.has_chain(graph, seen_from(later, present, cut_off), at) {
      chains.has_chain(graph, seen_from(start, present, cut_off), at)
    }
  } by {
    has_no_more_chains(start, later, graph, present, at)
  }
}

proof fn has_no_more_chains(start: Start, later: Start, graph: Graph, present: Query, at: Moment) {
  require start.is_by(later)
  claim every links: List<Link> {
    if chains.is_valid(links, graph, seen_from(later, present, at)) {
      chains.is_valid(links, graph, seen_from(start, present, at))
    }
  }
}

// Nothing that a job which starts this early knows of can have taken the chain away by its end.
proof fn is_still_valid(last: Chain, start: Start, later: Start, graph: Graph, present: Query) {
  spec at = last.ends_at - 1us

  require chains.is_valid(last.links, graph, seen_from(start, present, at))
  require every link in last.links {
    if link.terms.withdrawn_at is some(withdrawn_at) { later.at <= withdrawn_at }
  }

  require every id: Text {
    if present.bans.blocks_chain(id, present.person, last.links, at) { later.job <= id }
  }

  require present.bans.before is none

  claim chains.is_valid(last.links, graph, seen_from(later, present, at))
}

proof fn is_still_ended_by(
  cause: Cause,
  last: Chain,
  start: Start,
  later: Start,
  graph: Graph,
  present: Query,
) {
  require is_ended_by(cause, last, start, graph, present), start.is_by(later)
  claim is_ended_by(cause, last, later, graph, present)

  prove every links: List<Link> {
    if chains.is_valid(links, graph, running_until(last.ends_at, later, present)) {
      chains.is_valid(links, graph, running_until(last.ends_at, start, present))
    }
  }
}

// So a cause that doesn't fit a job doesn't fit a later one either.
proof fn later_starts_have_less(
  start: Start,
  graph: Graph,
  removed: RemovedRoots,
  present: Query,
  cut_off: Moment,
) {
  claim every later: Start {
    if start.is_by(later)
        and chains.has_chain(graph, without_new_bans(later, present, cut_off), cut_off) {
      chains.has_chain(graph, without_new_bans(start, present, cut_off), cut_off)
    }
  }

  claim every later: Start {
    every at: Moment {
      if start.is_by(later) and chains.has_chain(graph, seen_from(later, present, cut_off), at) {
        chains.has_chain(graph, seen_from(start, present, cut_off), at)
      }
    }
  }

  claim every later: Start {
    if start.is_by(later) and removed.give_chain(present.person, later, cut_off) {
      removed.give_chain(present.person, start, cut_off)
    }
  }
}

// A chain that's valid just before the last one ends has to end with it.
proof fn is_last_too(
  whole: Chain,
  last: Chain,
  cut_off: Moment,
  start: Start,
  graph: Graph,
  present: Query,
) {
  spec end = last.ends_at

  require is_last(last, cut_off, start, graph, present), present.ignores_withdrawals_from is none
  require any link in last.links { is_withdrawn_before(link, end) }
  require chains.is_valid(whole.links, graph, running_until(end, start, present))
  require chains.ends_exactly_at(whole.links, whole.ends_at)

  claim is_last(whole, cut_off, start, graph, present)
    and is_ended_by(:expiry, whole, start, graph, present)

  prove start.at < end and cut_off == present.at
  prove chains.is_valid(whole.links, graph, seen_from(start, present, end - 1us))
  prove not chains.is_valid(whole.links, graph, seen_from(start, present, end))
  prove whole.ends_at == end
}
