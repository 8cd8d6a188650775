// Predicts when a person will be left without a valid chain, and says why.
import ./bans { Bans }
import ./chains { Chain, Graph, Link, Query }
import ./sweeps { Sweep }

// A job that's running for `person`.
pub data Run { person: Text, started_at: Moment, expected_end: Moment }

pub type Cause = expiry | withdrawal | root_removed

// `endorsements` has the ids of those whose expiry or withdrawal is the cause.
pub data Danger { cut_off_at: Moment, cause: Cause, endorsements: List<Text> }

// A job needs credentials now, even if it's overdue, and until just before its expected end.
pub spec fn is_during(at: Moment, now: Moment, end: Moment) -> Bool { at == now or now < at < end }

// A job's danger. The person's other endangered jobs have the same one if they started from
// `first_start` through `last_start`.
pub data Finding { danger: Danger, first_start: Moment, last_start: Moment }

pub fn Finding.holds_for(self, start: Moment) -> Bool { @first_start <= start <= @last_start }

// Returns none if the job's person has a valid chain for as long as the job needs one.
pub fn find_danger(run: Run, graph: Graph, bans: Bans, now: Moment) -> Finding? {
  claim is_first_gap(
    result?.danger.cut_off_at,
    graph,
    Query { person: run.person, at: now, bans },
    run.expected_end,
  )
  claim if result is some(found) { explains_all(found, run, graph, bans, now) }

  gap = try first_gap(graph, Query { person: run.person, at: now, bans }, run.expected_end)
  explain(gap, run, graph, bans, proof_only(now))
}

// Whether the finding is right for this job, and for each later start that it holds for.
spec fn explains_all(found: Finding, run: Run, graph: Graph, bans: Bans, now: Moment) -> Bool {
  found.first_start == run.started_at
    and is_explained(found.danger, run, graph, bans, now)
    and every started_at: Moment {
      if found.holds_for(started_at) {
        is_explained(found.danger, Run { ..run, started_at }, graph, bans, now)
      }
    }
}

// Whether the danger's cause and endorsements are the right ones, going by the graph's roots.
pub spec fn is_explained(danger: Danger, run: Run, graph: Graph, bans: Bans, now: Moment) -> Bool {
  undone = Query {
    person: run.person,
    at: danger.cut_off_at,
    bans,
    ignores_withdrawals_from: run.started_at,
  }

  match danger.cause {
    :withdrawal => not danger.endorsements.is_empty() and any links: List<Link> {
      chains.is_valid(links, graph, undone)
        and danger.endorsements
          == links.filter(link => link.terms.withdrawn_at is not none).map(link => link.id)
    }
    :expiry => not danger.endorsements.is_empty() and any last: Chain {
      last.ends_at <= danger.cut_off_at
        and chains.is_most_recent(last, graph, undone, min(run.started_at, now))
        and danger.endorsements
          == last.links.filter(link => link.terms.ends_at == last.ends_at).map(link => link.id)
    }
    :root_removed =>
      danger.endorsements.is_empty() and chains.is_most_recent(none, graph, undone, run.started_at)
  }
}

// Whether `gap` is the first moment from `query.at` that has no chain, or none if all have one.
spec fn is_first_gap(gap: Moment?, graph: Graph, query: Query, end: Moment) -> Bool {
  match gap {
    none => every at: Moment {
      if is_during(at, query.at, end) { chains.has_chain(graph, query, at) }
    }
    some(first) => is_during(first, query.at, end)
      and not chains.has_chain(graph, query, first)
      and every at: Moment {
        if query.at <= at < first { chains.has_chain(graph, query, at) }
      }
  }
}

// `previous` is the chain that ends as the gap begins, or none if the gap is there from the start.
data Gap { at: Moment, previous: Chain? }

spec fn leads_up_to(previous: Chain?, end: Moment, graph: Graph, query: Query) -> Bool {
  chain = previous else return true
  chain.ends_at == end and chains.ends_exactly_at(chain.links, end) and any at: Moment {
    query.at <= at < end and chains.is_valid(chain.links, graph, Query { ..query, at })
  }
}

fn first_gap(graph: Graph, query: Query, end: Moment) -> Gap? {
  proved require query.ignores_expiries_after is none and query.ignores_withdrawals_from is none
  claim is_first_gap(result?.at, graph, query, end)
  claim if result is some(gap) { leads_up_to(gap.previous, gap.at, graph, query) }

  last = follow_renewals(graph, query, end) else return Gap { at: query.at, previous: none }
  if last.ends_at >= end { none } else { Gap { at: last.ends_at, previous: last } }
}

// Goes from each chain to the one that takes over as it ends, until `end` or a gap. Returns the
// last of them, or none if there's no chain at `query.at`.
pub fn follow_renewals(graph: Graph, query: Query, end: Moment) -> Chain? {
  proved require query.ignores_expiries_after is none and query.ignores_withdrawals_from is none
  claim if result is none { not chains.has_chain(graph, query, query.at) }
  claim if result is some(last) {
    leads_up_to(last, last.ends_at, graph, query)
      and (last.ends_at >= end or not chains.has_chain(graph, query, last.ends_at))
      and every at: Moment {
        if query.at <= at < last.ends_at { chains.has_chain(graph, query, at) }
      }
  }

  var at = query.at
  var previous: Chain? = none
  var own = Sweep(graph.links_for(:person(query.person)), at)
  loop {
    invariant own.at == at and own.all == graph.links_for(:person(query.person))
    invariant query.at <= at and at == (previous?.ends_at else query.at)

    // This is why no gap is missed.
    invariant every earlier: Moment {
      if query.at <= earlier < at { chains.has_chain(graph, query, earlier) }
    }

    chain = chains.longest_ending_in(own.current, graph, Query { ..query, at }) else return previous

    // A chain stays valid until it ends, since no ban begins later. So it's safe to skip ahead.
    prove every later: Moment {
      if at <= later < chain.ends_at { chains.has_chain(graph, query, later) }
    }

    if chain.ends_at >= end { return chain }
    at = chain.ends_at
    own.advance(at)
    previous = chain
  }
}

// A job that starts later has only fewer chains to look back on. So it has the same explanation,
// as long as it still has the chain that's found here.
fn explain(gap: Gap, run: Run, graph: Graph, bans: Bans, now: ProofOnly<Moment>) -> Finding {
  spec query = Query { person: run.person, at: now, bans }
  proved require not chains.has_chain(graph, query, gap.at)
  proved require leads_up_to(gap.previous, gap.at, graph, query)
  claim result.danger.cut_off_at == gap.at and explains_all(result, run, graph, bans, now)

  // A withdrawal is the cause if there'd be a chain without those made since the job started.
  undone = Query { person: run.person, at: gap.at, bans, ignores_withdrawals_from: run.started_at }
  if chains.longest_lasting(graph, undone) is some(chain) {
    withdrawn = chain.links.filter(link => link.terms.withdrawn_at is not none)
    found = gap.finding(run, :withdrawal, withdrawn, last_start_with(chain))
    prove every start: Moment {
      if found.holds_for(start) {
        chains.is_valid(chain.links, graph, Query { ..undone, ignores_withdrawals_from: start })
      }
    }

    return found
  }

  // If the gap has already begun, look for the last chain that ran out since the job started. It
  // had one then, so if there's none, the site must have removed that chain's root.
  last = copy gap.previous
    else chains.most_recent(graph, undone, since: run.started_at)
    else return gap.finding(run, :root_removed, [], gap.at)
  ended = last.links.filter(link => link.terms.ends_at == last.ends_at)
  found = gap.finding(run, :expiry, ended, last_start_with(last))
  prove every start: Moment {
    if found.holds_for(start) {
      chains.is_most_recent(
        last,
        graph,
        Query { ..undone, ignores_withdrawals_from: start },
        min(start, now),
      )
    }
  } by {
    prove chains.is_valid(last.links, graph, Query {
      ..undone,
      at: last.ends_at - 1us,
      ignores_withdrawals_from: start,
    })
  }

  found
}

fn Gap.finding(self, run: Run, cause: Cause, blamed: [Link], last_start: Moment) -> Finding {
  danger = Danger { cut_off_at: @at, cause, endorsements: blamed.map(link => link.id) }
  Finding { danger, first_start: run.started_at, last_start }
}

// The latest that a job can start before the chain ends or loses a link.
fn last_start_with(chain: Chain) -> Moment {
  claim result <= chain.ends_at - 1us and every link in chain.links {
    if link.terms.withdrawn_at is some(withdrawn_at) { result <= withdrawn_at }
  }

  var last = chain.ends_at - 1us
  for link in chain.links {
    if link.terms.withdrawn_at is some(withdrawn_at) { last = min(last, withdrawn_at) }
  }

  last
}
