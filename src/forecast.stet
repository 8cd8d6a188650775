// Predicts when a person will be left without a valid chain, and says why.
import ./chains { Chain, Graph, Link, Query }

// A job that's running for `person`.
pub data Run { person: Text, started_at: Moment, expected_end: Moment }

pub type Cause = expiry | withdrawal | root_removed

// `endorsements` has the ids of those whose expiry or withdrawal is the cause.
pub data Danger { cut_off_at: Moment, cause: Cause, endorsements: List<Text> }

pub spec fn has_chain(graph: Graph, query: Query, at: Moment) -> Bool {
  any links: List<Link> { chains.is_valid(links, graph, Query { ..query, at }) }
}

// A job needs credentials now, even if it's overdue, and until just before its expected end.
pub spec fn is_during(at: Moment, now: Moment, end: Moment) -> Bool { at == now or now < at < end }

// Returns none if the job's person has a valid chain for as long as the job needs one.
pub fn danger_to(run: Run, graph: Graph, now: Moment) -> Danger? {
  claim is_first_gap(
    result?.cut_off_at,
    graph,
    Query { person: run.person, at: now },
    run.expected_end,
  )

  gap = try first_gap(graph, Query { person: run.person, at: now }, run.expected_end)
  (cause, links) = explain(gap, run, graph)
  Danger { cut_off_at: gap.at, cause, endorsements: links.map(link => link.id) }
}

// Whether `gap` is the first moment from `query.at` that has no chain, or none if all have one.
spec fn is_first_gap(gap: Moment?, graph: Graph, query: Query, end: Moment) -> Bool {
  match gap {
    none => every at: Moment {
      if is_during(at, query.at, end) { has_chain(graph, query, at) }
    }
    some(first) => is_during(first, query.at, end)
      and not has_chain(graph, query, first)
      and every at: Moment {
        if query.at <= at < first { has_chain(graph, query, at) }
      }
  }
}

// `previous` is the chain that ends as the gap begins, or none if the gap is there from the start.
data Gap { at: Moment, previous: Chain? }

// Goes from each chain to the one that takes over as it ends, such as a renewal.
fn first_gap(graph: Graph, query: Query, end: Moment) -> Gap? {
  claim is_first_gap(result?.at, graph, query, end)

  var at = query.at
  var previous: Chain? = none
  loop {
    invariant is_during(at, query.at, end)
    invariant every earlier: Moment {
      if query.at <= earlier < at { has_chain(graph, query, earlier) }
    }

    chain = chains.longest_lasting(graph, Query { ..query, at }) else return Gap { at, previous }

    // A chain stays valid until it ends, so it's safe to skip ahead to then.
    prove every later: Moment {
      if at <= later < chain.ends_at { has_chain(graph, query, later) }
    }

    if chain.ends_at >= end { return none }
    at = chain.ends_at
    previous = chain
  }
}

fn explain(gap: Gap, run: Run, graph: Graph) -> (Cause, List<Link>) {
  // A withdrawal is the cause if there'd be a chain without those made since the job started.
  undone = Query { person: run.person, at: gap.at, ignores_withdrawals_from: run.started_at }
  if chains.longest_lasting(graph, undone) is some(chain) {
    return (:withdrawal, chain.links.filter(link => link.terms.withdrawn_at is not none))
  }

  // If the gap has already begun, look for the last chain that ran out since the job started.
  match copy gap.previous else chains.most_recent(graph, undone, since: run.started_at) {
    some(chain) => (:expiry, chain.links.filter(link => link.terms.ends_at == chain.ends_at))
    // The job had a chain when it started, so the site must have removed that chain's root.
    none => (:root_removed, [])
  }
}
