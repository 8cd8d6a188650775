// Predicts when a person will be left without a valid chain, and says why.
part proofs/forecast

import ./bans { Bans, future_id }
import ./chains { Chain, Graph, Link, Query }
import ./sweeps { Sweep }

// A job that's running for `person`.
pub data Run { person: Text, started_at: Moment, expected_end: Moment }

pub type Cause = expiry | withdrawal | root_removed | ban

// `endorsements` has the ids of those whose expiry or withdrawal is the cause, and `bans` the ids
// of the bans that are.
pub data Danger {
  cut_off_at: Moment,
  cause: Cause,
  endorsements: List<Text>,
  bans: List<Text> = [],
}

// A job's start, which is placed among withdrawals by its time, and among bans by the job's id.
pub data Start { at: Moment, job: Text }

pub fn Start.is_by(self, other: Start) -> Bool { @at <= other.at and @job <= other.job }

// A job needs credentials now, even if it's overdue, and until just before its expected end.
pub spec fn is_during(at: Moment, now: Moment, end: Moment) -> Bool { at == now or now < at < end }

// A job's danger. The person's other endangered jobs have the same one if they started from
// `first_start` through `last_start`. `has_run_out` means that the chain which it blames has ended
// by the cut-off.
pub data Finding {
  danger: Danger,
  first_start: Start,
  last_start: Start,
  has_run_out: Bool = false,
}

pub fn Finding.holds_for(self, start: Start) -> Bool {
  @first_start.is_by(start) and start.is_by(@last_start)
}

// Returns none if the job's person has a valid chain for as long as the job needs one.
pub fn find_danger(job: Str, run: Run, graph: Graph, bans: Bans, now: Moment) -> Finding? {
  proved require bans.before is none
  spec query = Query { person: run.person, at: now, bans }
  claim is_first_gap(result?.danger.cut_off_at, graph, query, run.expected_end)
  claim if result is some(found) {
    explains_all(found, Start { at: run.started_at, job }, graph, query)
  }

  present = Query { person: run.person, at: now, bans }
  gap = try first_gap(graph, present, run.expected_end)
  explain(gap, Start { at: run.started_at, job }, graph, present)
}

// Whether the finding is right for this start, and for each later one that it holds for.
spec fn explains_all(found: Finding, start: Start, graph: Graph, present: Query) -> Bool {
  found.first_start == start and is_explained(found, start, graph, present) and every later: Start {
    if found.holds_for(later) { is_explained(found, later, graph, present) }
  }
}

// Whether the danger's cause, endorsements and bans are the right ones, going by the graph's roots.
pub spec fn is_explained(found: Finding, start: Start, graph: Graph, present: Query) -> Bool {
  danger = found.danger
  Query { person, bans, .. } = present
  unbanned = Query { person, at: danger.cut_off_at, bans: bans.older_than(start.job) }
  undone = seen_from(start, present, danger.cut_off_at)
  is_not_ban = danger.bans.is_empty() and not chains.has_chain(graph, unbanned, unbanned.at)
  if found.has_run_out {
    return is_not_ban
      and not danger.endorsements.is_empty()
      and any last: Chain { blames_last(last, danger, start, graph, present) }
  }

  match danger.cause {
    :ban => danger.endorsements.is_empty() and danger.bans.is_sorted() and any links: List<Link> {
      chains.is_valid(links, graph, unbanned) and every id: Text {
        danger.bans.has(id) == bans.blocks_chain(id, person, links, danger.cut_off_at)
      }
    }
    :withdrawal => is_not_ban and not danger.endorsements.is_empty() and any links: List<Link> {
      chains.is_valid(links, graph, undone)
        and danger.endorsements
          == links.filter(link => link.terms.withdrawn_at is not none).map(link => link.id)
    }
    :expiry => false
    :root_removed => is_not_ban
      and danger.endorsements.is_empty()
      and chains.is_most_recent(none, graph, undone, start.at)
  }
}

// Asks for a chain at `at`, without the withdrawals and bans that were made since `start`.
spec fn seen_from(start: Start, present: Query, at: Moment) -> Query {
  bans = present.bans.older_than(start.job)
  Query { person: present.person, at, bans, ignores_withdrawals_from: start.at }
}

// Whether `last` is one of the job's last chains before the cut-off. If that's still to come, no
// ban may stand in the way of renewing it.
spec fn is_last(last: Chain, cut_off: Moment, start: Start, graph: Graph, present: Query) -> Bool {
  last.ends_at <= cut_off
    and chains.is_most_recent(
      last,
      graph,
      seen_from(start, present, cut_off),
      min(start.at, present.at),
    )
    and (cut_off == present.at
      or chains.is_valid(last.links, graph, Query { ..present, at: cut_off - 1us }))
}

// Whether the danger names the links that end one of the last chains, which ran its course. If none
// of those chains did, it has to name the links that were withdrawn from one.
pub spec fn blames_last(
  last: Chain,
  danger: Danger,
  start: Start,
  graph: Graph,
  present: Query,
) -> Bool {
  end = last.ends_at
  blamed = if danger.cause is :expiry {
    last.links.filter(link => link.terms.ends_at == end)
  } else {
    last.links.filter(link => is_withdrawn_before(link, end))
  }

  is_last(last, danger.cut_off_at, start, graph, present)
    and is_ended_by(danger.cause, last, start, graph, present)
    and danger.endorsements == blamed.map(link => link.id)
}

spec fn is_ended_by(cause: Cause, last: Chain, start: Start, graph: Graph, present: Query) -> Bool {
  end = last.ends_at
  is_cut_short = any link in last.links { is_withdrawn_before(link, end) }
  match cause {
    :expiry => not is_cut_short
    :withdrawal =>
      is_cut_short and not chains.has_chain(graph, running_until(end, start, present), end - 1us)
    else => false
  }
}

fn is_withdrawn_before(link: Link, end: Moment) -> Bool {
  link.terms.withdrawn_at is some(withdrawn_at) and withdrawn_at < end
}

// Asks for a chain just before `end`, of which no link had been withdrawn by then.
fn running_until(end: Moment, start: Start, present: Query) -> Query {
  bans = present.bans.older_than(start.job)
  Query { person: present.person, at: end - 1us, bans, ignores_withdrawals_from: end }
}

// Whether `gap` is the first moment from `query.at` that has no chain, or none if all have one.
spec fn is_first_gap(gap: Moment?, graph: Graph, query: Query, end: Moment) -> Bool {
  match gap {
    none => every at: Moment {
      if is_during(at, query.at, end) { chains.has_chain(graph, query, at) }
    }
    some(first) => is_during(first, query.at, end)
      and not chains.has_chain(graph, query, first)
      and every at: Moment {
        if query.at <= at < first { chains.has_chain(graph, query, at) }
      }
  }
}

// `previous` is the chain that ends as the gap begins, or none if the gap is there from the start.
data Gap { at: Moment, previous: Chain? }

spec fn leads_up_to(previous: Chain?, end: Moment, graph: Graph, query: Query) -> Bool {
  chain = previous else return end == query.at
  chain.ends_at == end and chains.ends_exactly_at(chain.links, end) and any at: Moment {
    query.at <= at < end and chains.is_valid(chain.links, graph, Query { ..query, at })
  }
}

fn first_gap(graph: Graph, query: Query, end: Moment) -> Gap? {
  proved require query.ignores_expiries_after is none and query.ignores_withdrawals_from is none
  claim is_first_gap(result?.at, graph, query, end)
  claim if result is some(gap) { leads_up_to(gap.previous, gap.at, graph, query) }

  last = follow_renewals(graph, query, end) else return Gap { at: query.at, previous: none }
  if last.ends_at >= end { none } else { Gap { at: last.ends_at, previous: last } }
}

// Goes from each chain to the one that takes over as it ends, until `end` or a gap. Returns the
// last of them, or none if there's no chain at `query.at`.
pub fn follow_renewals(graph: Graph, query: Query, end: Moment) -> Chain? {
  proved require query.ignores_expiries_after is none and query.ignores_withdrawals_from is none
  claim if result is none { not chains.has_chain(graph, query, query.at) }
  claim if result is some(last) {
    leads_up_to(last, last.ends_at, graph, query)
      and (last.ends_at >= end or not chains.has_chain(graph, query, last.ends_at))
      and every at: Moment {
        if query.at <= at < last.ends_at { chains.has_chain(graph, query, at) }
      }
  }

  var at = query.at
  var previous: Chain? = none
  var own = Sweep(graph.links_for(:person(query.person)), at)
  loop {
    invariant own.at == at and own.all == graph.links_for(:person(query.person))
    invariant query.at <= at and at == (previous?.ends_at else query.at)

    // This is why no gap is missed.
    invariant every earlier: Moment {
      if query.at <= earlier < at { chains.has_chain(graph, query, earlier) }
    }

    chain = chains.longest_ending_in(own.current, graph, Query { ..query, at }) else return previous

    // A chain stays valid until it ends, since no ban begins later. So it's safe to skip ahead.
    prove every later: Moment {
      if at <= later < chain.ends_at { chains.has_chain(graph, query, later) }
    }

    if chain.ends_at >= end { return chain }
    at = chain.ends_at
    own.advance(at)
    previous = chain
  }
}

// A job that starts later has only fewer chains to look back on. So it has the same explanation,
// as long as it still has the chain that's found here.
fn explain(gap: Gap, start: Start, graph: Graph, present: Query) -> Finding {
  proved require present.ignores_expiries_after is none and present.ignores_withdrawals_from is none
  proved require present.bans.before is none and not chains.has_chain(graph, present, gap.at)
  proved require leads_up_to(gap.previous, gap.at, graph, present)
  claim result.danger.cut_off_at == gap.at and explains_all(result, start, graph, present)

  // A ban is the cause if there'd be a chain without those made since the job started.
  Query { person, bans, .. } = present
  unbanned = Query { person, at: gap.at, bans: bans.older_than(start.job) }
  if bans.has_any_since(start.job) and chains.longest_lasting(graph, unbanned) is some(chain) {
    var found = gap.finding(start, :ban, [], last_start_with(chain, gap.at, present))
    found.danger.bans = bans.blocking(person, chain.links, gap.at)
    prove every later: Start {
      if found.holds_for(later) {
        chains.is_valid(chain.links, graph, Query { ..unbanned, bans: bans.older_than(later.job) })
      }
    }

    return found
  }

  prove every links: List<Link> { not chains.is_valid(links, graph, unbanned) } by {
    prove not chains.is_valid(links, graph, Query { ..present, at: gap.at })
  }

  prove every later: Start {
    if start.is_by(later) {
      not chains.has_chain(graph, Query { ..unbanned, bans: bans.older_than(later.job) }, gap.at)
    }
  }

  // Likewise for a withdrawal.
  undone = Query { ..unbanned, ignores_withdrawals_from: start.at }
  if chains.longest_lasting(graph, undone) is some(chain) {
    withdrawn = chain.links.filter(link => link.terms.withdrawn_at is not none)
    found = gap.finding(start, :withdrawal, withdrawn, last_start_with(chain, gap.at, present))
    prove not withdrawn.is_empty() by {
      prove not chains.is_valid(chain.links, graph, Query {
        ..undone,
        ignores_withdrawals_from: none,
      })
    }

    prove is_explained(found, start, graph, present)
    prove every later: Start {
      if found.holds_for(later) {
        chains.is_valid(chain.links, graph, seen_from(later, present, gap.at))
      }
    }

    return found
  }

  // If the gap has already begun, look for the last chain that ran out since the job started. It
  // had one then, so if there's none, the site must have removed that chain's root.
  last = copy gap.previous
    else chains.most_recent(graph, undone, since: start.at)
    else return gap.finding(start, :root_removed, [], Start { at: gap.at, job: future_id })
  prove chains.is_valid(last.links, graph, seen_from(start, present, last.ends_at - 1us))
  prove is_last(last, gap.at, start, graph, present)
  explain_end(last, gap, start, graph, present)
}

// Blames the expiry of one of the last chains, unless each had a link withdrawn before its end.
fn explain_end(last: Chain, gap: Gap, start: Start, graph: Graph, present: Query) -> Finding {
  proved require is_last(last, gap.at, start, graph, present)
    and has_no_new_ban(gap.at, start, graph, present)
  proved require present.ignores_withdrawals_from is none and present.bans.before is none
  claim result.danger.cut_off_at == gap.at and explains_all(result, start, graph, present)

  end = last.ends_at
  if not last.links.any(link => is_withdrawn_before(link, end)) {
    return gap.end_of(last, :expiry, start, graph, present)
  }

  match chains.longest_lasting(graph, running_until(end, start, present)) {
    some(whole) => {
      proof is_last_too(whole, last, gap.at, start, graph, present)
      gap.end_of(whole, :expiry, start, graph, present)
    }
    none => gap.end_of(last, :withdrawal, start, graph, present)
  }
}

// Names the links that end the chain, or else those that were withdrawn before that.
fn Gap.end_of(
  self,
  last: Chain,
  cause: Cause,
  start: Start,
  graph: Graph,
  present: Query,
) -> Finding {
  proved require is_last(last, @at, start, graph, present)
    and has_no_new_ban(@at, start, graph, present)
  proved require is_ended_by(cause, last, start, graph, present) and present.bans.before is none
  claim result.danger.cut_off_at == @at and explains_all(result, start, graph, present)

  end = last.ends_at
  blamed = if cause is :expiry {
    last.links.filter(link => link.terms.ends_at == end)
  } else {
    last.links.filter(link => is_withdrawn_before(link, end))
  }

  var found = @finding(start, cause, blamed, last_start_with(last, end - 1us, present))
  found.has_run_out = true
  prove not blamed.is_empty()
  prove chains.is_valid(last.links, graph, seen_from(start, present, end - 1us))
  prove blames_last(last, found.danger, start, graph, present)
  prove every later: Start {
    if found.holds_for(later) { blames_last(last, found.danger, later, graph, present) }
  } by {
    is_still_valid(last, start, later, graph, present)
    is_still_last(last, @at, start, later, graph, present)
    is_still_ended_by(cause, last, start, later, graph, present)
  }

  found
}

fn Gap.finding(self, start: Start, cause: Cause, blamed: [Link], last_start: Start) -> Finding {
  danger = Danger { cut_off_at: @at, cause, endorsements: blamed.map(link => link.id) }
  Finding { danger, first_start: start, last_start }
}

// The latest that a job can start before the chain ends, loses a link or is blocked at `at`.
fn last_start_with(chain: Chain, at: Moment, present: Query) -> Start {
  proved require chain.links.size > 0
  claim result.at <= chain.ends_at - 1us and every link in chain.links {
    if link.terms.withdrawn_at is some(withdrawn_at) { result.at <= withdrawn_at }
  }

  claim every id: Text {
    if present.bans.blocks_chain(id, present.person, chain.links, at) { result.job <= id }
  }

  var last = chain.ends_at - 1us
  for link in chain.links {
    if link.terms.withdrawn_at is some(withdrawn_at) { last = min(last, withdrawn_at) }
  }

  Start { at: last, job: present.bans.last_job_with(present.person, chain.links, at) }
}
