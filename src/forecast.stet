// Predicts when a person will be left without a valid chain, and says why.
import ./chains { Chain, Graph, Link, Query }
import ./sweeps { Sweep }

// A job that's running for `person`.
pub data Run { person: Text, started_at: Moment, expected_end: Moment }

pub type Cause = expiry | withdrawal | root_removed

// `endorsements` has the ids of those whose expiry or withdrawal is the cause.
pub data Danger { cut_off_at: Moment, cause: Cause, endorsements: List<Text> }

// A job needs credentials now, even if it's overdue, and until just before its expected end.
pub spec fn is_during(at: Moment, now: Moment, end: Moment) -> Bool { at == now or now < at < end }

// Returns none if the job's person has a valid chain for as long as the job needs one.
pub fn danger_to(run: Run, graph: Graph, now: Moment) -> Danger? {
  claim is_first_gap(
    result?.cut_off_at,
    graph,
    Query { person: run.person, at: now },
    run.expected_end,
  )
  claim if result is some(danger) { is_explained(danger, run, graph, now) }

  gap = try first_gap(graph, Query { person: run.person, at: now }, run.expected_end)
  (cause, links) = explain(gap, run, graph)
  Danger { cut_off_at: gap.at, cause, endorsements: links.map(link => link.id) }
}

// Whether the danger's cause and endorsements are the right ones, going by the graph's roots.
spec fn is_explained(danger: Danger, run: Run, graph: Graph, now: Moment) -> Bool {
  undone = Query {
    person: run.person,
    at: danger.cut_off_at,
    ignores_withdrawals_from: run.started_at,
  }

  match danger.cause {
    :withdrawal => not danger.endorsements.is_empty() and any links: List<Link> {
      chains.is_valid(links, graph, undone)
        and danger.endorsements
          == links.filter(link => link.terms.withdrawn_at is not none).map(link => link.id)
    }
    :expiry => not danger.endorsements.is_empty() and any last: Chain {
      last.ends_at <= danger.cut_off_at
        and chains.is_most_recent(last, graph, undone, min(run.started_at, now))
        and danger.endorsements
          == last.links.filter(link => link.terms.ends_at == last.ends_at).map(link => link.id)
    }
    :root_removed =>
      danger.endorsements.is_empty() and chains.is_most_recent(none, graph, undone, run.started_at)
  }
}

// Whether `gap` is the first moment from `query.at` that has no chain, or none if all have one.
spec fn is_first_gap(gap: Moment?, graph: Graph, query: Query, end: Moment) -> Bool {
  match gap {
    none => every at: Moment {
      if is_during(at, query.at, end) { chains.has_chain(graph, query, at) }
    }
    some(first) => is_during(first, query.at, end)
      and not chains.has_chain(graph, query, first)
      and every at: Moment {
        if query.at <= at < first { chains.has_chain(graph, query, at) }
      }
  }
}

// `previous` is the chain that ends as the gap begins, or none if the gap is there from the start.
data Gap { at: Moment, previous: Chain? }

spec fn leads_up_to(previous: Chain?, end: Moment, graph: Graph, query: Query) -> Bool {
  chain = previous else return true
  chain.ends_at == end and chains.ends_exactly_at(chain.links, end) and any at: Moment {
    query.at <= at < end and chains.is_valid(chain.links, graph, Query { ..query, at })
  }
}

fn first_gap(graph: Graph, query: Query, end: Moment) -> Gap? {
  proved require query.ignores_expiries_after is none and query.ignores_withdrawals_from is none
  claim is_first_gap(result?.at, graph, query, end)
  claim if result is some(gap) { leads_up_to(gap.previous, gap.at, graph, query) }

  last = follow_renewals(graph, query, end) else return Gap { at: query.at, previous: none }
  if last.ends_at >= end { none } else { Gap { at: last.ends_at, previous: last } }
}

// Goes from each chain to the one that takes over as it ends, until `end` or a gap. Returns the
// last of them, or none if there's no chain at `query.at`.
pub fn follow_renewals(graph: Graph, query: Query, end: Moment) -> Chain? {
  proved require query.ignores_expiries_after is none and query.ignores_withdrawals_from is none
  claim if result is none { not chains.has_chain(graph, query, query.at) }
  claim if result is some(last) {
    leads_up_to(last, last.ends_at, graph, query)
      and (last.ends_at >= end or not chains.has_chain(graph, query, last.ends_at))
      and every at: Moment {
        if query.at <= at < last.ends_at { chains.has_chain(graph, query, at) }
      }
  }

  var at = query.at
  var previous: Chain? = none
  var own = Sweep(graph.links_for(:person(query.person)), at)
  loop {
    invariant own.at == at and own.all == graph.links_for(:person(query.person))
    invariant query.at <= at and at == (previous?.ends_at else query.at)

    // This is why no gap is missed.
    invariant every earlier: Moment {
      if query.at <= earlier < at { chains.has_chain(graph, query, earlier) }
    }

    chain = chains.longest_ending_in(own.current, graph, Query { ..query, at }) else return previous

    // A chain stays valid until it ends, so it's safe to skip ahead to then.
    prove every later: Moment {
      if at <= later < chain.ends_at { chains.has_chain(graph, query, later) }
    }

    if chain.ends_at >= end { return chain }
    at = chain.ends_at
    own.advance(at)
    previous = chain
  }
}

fn explain(gap: Gap, run: Run, graph: Graph) -> (Cause, List<Link>) {
  // A withdrawal is the cause if there'd be a chain without those made since the job started.
  undone = Query { person: run.person, at: gap.at, ignores_withdrawals_from: run.started_at }
  if chains.longest_lasting(graph, undone) is some(chain) {
    return (:withdrawal, chain.links.filter(link => link.terms.withdrawn_at is not none))
  }

  // If the gap has already begun, look for the last chain that ran out since the job started.
  match copy gap.previous else chains.most_recent(graph, undone, since: run.started_at) {
    some(chain) => (:expiry, chain.links.filter(link => link.terms.ends_at == chain.ends_at))
    // The job had a chain when it started, so the site must have removed that chain's root.
    none => (:root_removed, [])
  }
}
