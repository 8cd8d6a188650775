// Says why a job will be cut off. proofs/causes.stet says what the answer has to be.
part proofs/causes

import ./bans { future_id }
import ./chains { Chain, Graph, Link, Query }

pub type Cause = expiry | withdrawal | root_removed | ban

// `endorsements` has the ids of those whose expiry or withdrawal is the cause, and `bans` the ids
// of the bans that are.
pub data Danger {
  cut_off_at: Moment,
  cause: Cause,
  endorsements: List<Text>,
  bans: List<Text> = [],
}

// A job's start, which is placed among withdrawals by its time, and among bans by the job's id.
pub data Start { at: Moment, job: Text }

pub fn Start.is_by(self, other: Start) -> Bool { @at <= other.at and @job <= other.job }

// A job's danger. The person's other endangered jobs have the same one if they started from
// `first_start` through `last_start`. `has_run_out` means that the chain which it blames has ended
// by the cut-off.
pub data Finding {
  danger: Danger,
  first_start: Start,
  last_start: Start,
  has_run_out: Bool = false,
}

pub fn Finding.holds_for(self, start: Start) -> Bool {
  @first_start.is_by(start) and start.is_by(@last_start)
}

// `previous` is the chain that ends as the gap begins, or none if the gap is there from the start.
pub data Gap { at: Moment, previous: Chain? }

pub spec fn leads_up_to(previous: Chain?, end: Moment, graph: Graph, query: Query) -> Bool {
  chain = previous else return end == query.at
  chain.ends_at == end and chains.ends_exactly_at(chain.links, end) and any at: Moment {
    query.at <= at < end and chains.is_valid(chain.links, graph, Query { ..query, at })
  }
}

// A job that starts later has only fewer chains to look back on. So it has the same explanation,
// as long as it still has the chain that's found here.
pub fn explain(gap: Gap, start: Start, graph: Graph, present: Query) -> Finding {
  proved require present.ignores_expiries_after is none and present.ignores_withdrawals_from is none
  proved require present.bans.before is none and not chains.has_chain(graph, present, gap.at)
  proved require leads_up_to(gap.previous, gap.at, graph, present)
  claim result.danger.cut_off_at == gap.at and explains_all(result, start, graph, present)

  // A ban is the cause if there'd be a chain without those made since the job started.
  Query { person, bans, .. } = present
  unbanned = Query { person, at: gap.at, bans: bans.older_than(start.job) }
  if bans.has_any_since(start.job) and chains.longest_lasting(graph, unbanned) is some(chain) {
    var found = gap.finding(start, :ban, [], last_start_with(chain, gap.at, present))
    found.danger.bans = bans.blocking(person, chain.links, gap.at)
    prove every later: Start {
      if found.holds_for(later) {
        chains.is_valid(chain.links, graph, Query { ..unbanned, bans: bans.older_than(later.job) })
      }
    }

    return found
  }

  prove every links: List<Link> { not chains.is_valid(links, graph, unbanned) } by {
    prove not chains.is_valid(links, graph, Query { ..present, at: gap.at })
  }

  prove every later: Start {
    if start.is_by(later) {
      not chains.has_chain(graph, Query { ..unbanned, bans: bans.older_than(later.job) }, gap.at)
    }
  }

  // Likewise for a withdrawal.
  undone = Query { ..unbanned, ignores_withdrawals_from: start.at }
  if chains.longest_lasting(graph, undone) is some(chain) {
    withdrawn = chain.links.filter(link => link.terms.withdrawn_at is not none)
    found = gap.finding(start, :withdrawal, withdrawn, last_start_with(chain, gap.at, present))
    prove not withdrawn.is_empty() by {
      prove not chains.is_valid(chain.links, graph, Query {
        ..undone,
        ignores_withdrawals_from: none,
      })
    }

    prove is_explained(found, start, graph, present)
    prove every later: Start {
      if found.holds_for(later) {
        chains.is_valid(chain.links, graph, seen_from(later, present, gap.at))
      }
    }

    return found
  }

  // If the gap has already begun, look for the last chain that ran out since the job started. It
  // had one then, so if there's none, the site must have removed that chain's root.
  last = copy gap.previous
    else chains.most_recent(graph, undone, since: start.at)
    else return gap.finding(start, :root_removed, [], Start { at: gap.at, job: future_id })
  prove chains.is_valid(last.links, graph, seen_from(start, present, last.ends_at - 1us))
  prove is_last(last, gap.at, start, graph, present)
  explain_end(last, gap, start, graph, present)
}

// Blames the expiry of one of the last chains, unless each had a link withdrawn before its end.
fn explain_end(last: Chain, gap: Gap, start: Start, graph: Graph, present: Query) -> Finding {
  proved require is_last(last, gap.at, start, graph, present)
    and has_no_new_ban(gap.at, start, graph, present)
  proved require present.ignores_withdrawals_from is none and present.bans.before is none
  claim result.danger.cut_off_at == gap.at and explains_all(result, start, graph, present)

  end = last.ends_at
  if not last.links.any(link => is_withdrawn_before(link, end)) {
    return gap.end_of(last, :expiry, start, graph, present)
  }

  match chains.longest_lasting(graph, running_until(end, start, present)) {
    some(whole) => {
      proof is_last_too(whole, last, gap.at, start, graph, present)
      gap.end_of(whole, :expiry, start, graph, present)
    }
    none => gap.end_of(last, :withdrawal, start, graph, present)
  }
}

// Names the links that end the chain, or else those that were withdrawn before that.
fn Gap.end_of(
  self,
  last: Chain,
  cause: Cause,
  start: Start,
  graph: Graph,
  present: Query,
) -> Finding {
  proved require is_last(last, @at, start, graph, present)
    and has_no_new_ban(@at, start, graph, present)
  proved require is_ended_by(cause, last, start, graph, present) and present.bans.before is none
  claim result.danger.cut_off_at == @at and explains_all(result, start, graph, present)

  end = last.ends_at
  blamed = if cause is :expiry {
    last.links.filter(link => link.terms.ends_at == end)
  } else {
    last.links.filter(link => is_withdrawn_before(link, end))
  }

  var found = @finding(start, cause, blamed, last_start_with(last, end - 1us, present))
  found.has_run_out = true
  prove not blamed.is_empty()
  prove chains.is_valid(last.links, graph, seen_from(start, present, end - 1us))
  prove blames_last(last, found.danger, start, graph, present)
  prove every later: Start {
    if found.holds_for(later) { blames_last(last, found.danger, later, graph, present) }
  } by {
    is_still_valid(last, start, later, graph, present)
    is_still_last(last, @at, start, later, graph, present)
    is_still_ended_by(cause, last, start, later, graph, present)
  }

  found
}

fn Gap.finding(self, start: Start, cause: Cause, blamed: [Link], last_start: Start) -> Finding {
  danger = Danger { cut_off_at: @at, cause, endorsements: blamed.map(link => link.id) }
  Finding { danger, first_start: start, last_start }
}

// The latest that a job can start before the chain ends, loses a link or is blocked at `at`.
fn last_start_with(chain: Chain, at: Moment, present: Query) -> Start {
  proved require chain.links.size > 0
  claim result.at <= chain.ends_at - 1us and every link in chain.links {
    if link.terms.withdrawn_at is some(withdrawn_at) { result.at <= withdrawn_at }
  }

  claim every id: Text {
    if present.bans.blocks_chain(id, present.person, chain.links, at) { result.job <= id }
  }

  var last = chain.ends_at - 1us
  for link in chain.links {
    if link.terms.withdrawn_at is some(withdrawn_at) { last = min(last, withdrawn_at) }
  }

  Start { at: last, job: present.bans.last_job_with(present.person, chain.links, at) }
}

fn is_withdrawn_before(link: Link, end: Moment) -> Bool {
  link.terms.withdrawn_at is some(withdrawn_at) and withdrawn_at < end
}

// Asks for a chain just before `end`, of which no link had been withdrawn by then.
fn running_until(end: Moment, start: Start, present: Query) -> Query {
  bans = present.bans.older_than(start.job)
  Query { person: present.person, at: end - 1us, bans, ignores_withdrawals_from: end }
}
