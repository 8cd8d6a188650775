// Predicts when a person will be left without a valid chain, and has `causes` say why.
import ./bans { Bans }
import ./causes { Finding, Gap, Start }
import ./chains { Chain, Graph, Query }
import ./removed_roots { RemovedRoots }
import ./sweeps { Sweep }

// A job that's running for `person`.
pub data Run { person: Text, started_at: Moment, expected_end: Moment }

// A job needs credentials now, even if it's overdue, and until just before its expected end.
pub spec fn is_during(at: Moment, now: Moment, end: Moment) -> Bool { at == now or now < at < end }

// Returns none if the job's person has a valid chain for as long as the job needs one.
pub fn find_danger(
  job: Str,
  run: Run,
  graph: Graph,
  edit removed: RemovedRoots,
  bans: Bans,
  now: Moment,
) -> Finding? {
  proved require bans.before is none and removed.now <= now
  spec query = Query { person: run.person, at: now, bans }
  claim removed.are_of(old removed.stored, old removed.site, old removed.bans, old removed.now)
  claim is_first_gap(result?.danger.cut_off_at, graph, query, run.expected_end)
  claim if result is some(found) {
    found.first_start == (Start { at: run.started_at, job })
      and causes.explains_all(found, graph, removed, query)
  }

  present = Query { person: run.person, at: now, bans }
  gap = try first_gap(graph, present, run.expected_end)
  causes.explain(gap, Start { at: run.started_at, job }, graph, edit removed, present)
}

// Whether `gap` is the first moment from `query.at` that has no chain, or none if all have one.
spec fn is_first_gap(gap: Moment?, graph: Graph, query: Query, end: Moment) -> Bool {
  match gap {
    none => every at: Moment {
      if is_during(at, query.at, end) { chains.has_chain(graph, query, at) }
    }
    some(first) => is_during(first, query.at, end)
      and not chains.has_chain(graph, query, first)
      and every at: Moment {
        if query.at <= at < first { chains.has_chain(graph, query, at) }
      }
  }
}

fn first_gap(graph: Graph, query: Query, end: Moment) -> Gap? {
  proved require query.ignores_expiries_after is none and query.ignores_withdrawals_from is none
  claim is_first_gap(result?.at, graph, query, end)
  claim if result is some(gap) { causes.leads_up_to(gap.previous, gap.at, graph, query) }

  last = follow_renewals(graph, query, end) else return Gap { at: query.at, previous: none }
  if last.ends_at >= end { none } else { Gap { at: last.ends_at, previous: last } }
}

// Goes from each chain to the one that takes over as it ends, until `end` or a gap. Returns the
// last of them, or none if there's no chain at `query.at`.
pub fn follow_renewals(graph: Graph, query: Query, end: Moment) -> Chain? {
  proved require query.ignores_expiries_after is none and query.ignores_withdrawals_from is none
  claim if result is none { not chains.has_chain(graph, query, query.at) }
  claim if result is some(last) {
    causes.leads_up_to(last, last.ends_at, graph, query)
      and (last.ends_at >= end or not chains.has_chain(graph, query, last.ends_at))
      and every at: Moment {
        if query.at <= at < last.ends_at { chains.has_chain(graph, query, at) }
      }
  }

  var at = query.at
  var previous: Chain? = none
  var own = Sweep(graph.links_for(:person(query.person)), at)
  loop {
    invariant own.at == at and own.all == graph.links_for(:person(query.person))
    invariant query.at <= at and at == (previous?.ends_at else query.at)

    // This is why no gap is missed.
    invariant every earlier: Moment {
      if query.at <= earlier < at { chains.has_chain(graph, query, earlier) }
    }

    chain = chains.longest_ending_in(own.current, graph, Query { ..query, at }) else return previous

    // A chain stays valid until it ends, since no ban begins later. So it's safe to skip ahead.
    prove every later: Moment {
      if at <= later < chain.ends_at { chains.has_chain(graph, query, later) }
    }

    if chain.ends_at >= end { return chain }
    at = chain.ends_at
    own.advance(at)
    previous = chain
  }
}
