// Says why a job will be cut off. proofs/causes.stet says what the answer has to be.
part proofs/causes

import ./bans { future_id }
import ./chains { Chain, Graph, Link, Query }
import ./removed_roots { RemovedRoots }

pub type Cause = expiry | withdrawal | root_removed | ban

// `endorsements` has the ids of those whose expiry or withdrawal is the cause, and `bans` the ids
// of the bans that are.
pub data Danger {
  cut_off_at: Moment,
  cause: Cause,
  endorsements: List<Text>,
  bans: List<Text> = [],
}

// A job's start, which is placed among withdrawals by its time, and among bans by the job's id.
pub data Start { at: Moment, job: Text }

pub fn Start.is_by(self, other: Start) -> Bool { @at <= other.at and @job <= other.job }

// A job's danger. The person's other endangered jobs have the same one if they started from
// `first_start` through `last_start`.
pub data Finding { danger: Danger, first_start: Start, last_start: Start }

pub fn Finding.holds_for(self, start: Start) -> Bool {
  @first_start.is_by(start) and start.is_by(@last_start)
}

// `previous` is the chain that ends as the gap begins, or none if the gap is there from the start.
pub data Gap { at: Moment, previous: Chain? }

pub spec fn leads_up_to(previous: Chain?, end: Moment, graph: Graph, query: Query) -> Bool {
  chain = previous else return end == query.at
  chain.ends_at == end and chains.ends_exactly_at(chain.links, end) and any at: Moment {
    query.at <= at < end and chains.is_valid(chain.links, graph, Query { ..query, at })
  }
}

// Tries the causes in the order that NOTES.md gives. The graph has just today's roots.
//
// A job that starts later has only fewer chains to look back on. So it has the same explanation,
// as long as it still has the chain that's found here.
pub fn explain(
  gap: Gap,
  start: Start,
  graph: Graph,
  edit removed: RemovedRoots,
  present: Query,
) -> Finding {
  proved require present.ignores_expiries_after is none and present.ignores_withdrawals_from is none
  proved require present.bans.before is none and not chains.has_chain(graph, present, gap.at)
  proved require leads_up_to(gap.previous, gap.at, graph, present) and removed.now <= gap.at
  claim removed.are_of(old removed.stored, old removed.site, old removed.bans, old removed.now)
  claim result.is_about(gap.at, start) and explains_all(result, graph, removed, present)

  proof later_starts_have_less(start, graph, removed, present, gap.at)
  if blame_new_bans(gap.at, start, graph, present) is some(found) { return found }
  if blame_new_withdrawals(gap.at, start, graph, present) is some(found) { return found }

  // The job had a chain as it started. So if today's roots have given it none, the site must have
  // removed that chain's root, and there's no need to search from the removed ones.
  last = last_chain(gap, start, graph, present)
    else return blame_removed_root(gap.at, start, Start { at: gap.at, job: future_id })
  if removed.last_start_with_chain(present.person, start, gap.at) is some(last_start) {
    return blame_removed_root(gap.at, start, last_start)
  }

  match unbroken_chain(last, gap.at, start, graph, present) {
    some(unbroken) => blame_end(:expiry, unbroken, gap.at, start, graph, present)
    none => blame_end(:withdrawal, last, gap.at, start, graph, present)
  }
}

// Returns none unless there'd be a chain but for the bans that were made since the job started.
fn blame_new_bans(cut_off: Moment, start: Start, graph: Graph, present: Query) -> Finding? {
  proved require present.ignores_expiries_after is none and present.ignores_withdrawals_from is none
  proved require present.bans.before is none and not chains.has_chain(graph, present, cut_off)
  claim (result is none)
    == not chains.has_chain(graph, without_new_bans(start, present, cut_off), cut_off)
  claim if result is some(found) {
    found.is_about(cut_off, start) and every later: Start {
      if found.covers(later) { blames_bans(found.danger, later, graph, present) }
    }
  }

  Query { person, bans, .. } = present
  if not bans.has_any_since(start.job) {
    prove every links: List<Link> {
      not chains.is_valid(links, graph, without_new_bans(start, present, cut_off))
    } by {
      prove not chains.is_valid(links, graph, Query { ..present, at: cut_off })
    }

    return none
  }

  unbanned = Query { person, at: cut_off, bans: bans.older_than(start.job) }
  chain = try chains.longest_lasting(graph, unbanned)
  blamed = bans.blocking(person, chain.links, cut_off)
  danger = Danger { cut_off_at: cut_off, cause: :ban, endorsements: [], bans: blamed }
  found = Finding {
    danger,
    first_start: start,
    last_start: last_start_with(chain, cut_off, present),
  }

  prove every later: Start {
    if found.covers(later) {
      chains.is_valid(chain.links, graph, without_new_bans(later, present, cut_off))
    }
  }

  found
}

// Likewise for the withdrawals.
fn blame_new_withdrawals(cut_off: Moment, start: Start, graph: Graph, present: Query) -> Finding? {
  proved require present.bans.before is none
  proved require not chains.has_chain(graph, without_new_bans(start, present, cut_off), cut_off)
  claim (result is none) == not chains.has_chain(graph, seen_from(start, present, cut_off), cut_off)
  claim if result is some(found) {
    found.is_about(cut_off, start) and every later: Start {
      if found.covers(later) { blames_withdrawals(found.danger, later, graph, present) }
    }
  }

  chain = try chains.longest_lasting(graph, undoing_changes(start, present, cut_off))
  withdrawn = chain.links.filter(link => link.terms.withdrawn_at is not none)
  prove not withdrawn.is_empty() by {
    prove not chains.is_valid(chain.links, graph, without_new_bans(start, present, cut_off))
  }

  danger = Danger {
    cut_off_at: cut_off,
    cause: :withdrawal,
    endorsements: withdrawn.map(link => link.id),
  }

  found = Finding {
    danger,
    first_start: start,
    last_start: last_start_with(chain, cut_off, present),
  }

  prove every later: Start {
    if found.covers(later) {
      chains.is_valid(chain.links, graph, seen_from(later, present, cut_off))
    }
  }

  found
}

fn blame_removed_root(cut_off: Moment, first_start: Start, last_start: Start) -> Finding {
  danger = Danger { cut_off_at: cut_off, cause: :root_removed, endorsements: [] }
  Finding { danger, first_start, last_start }
}

// Returns one of the chains that would have ended last, or none if there's been none since the job
// started. That takes a search only if the gap has already begun.
fn last_chain(gap: Gap, start: Start, graph: Graph, present: Query) -> Chain? {
  proved require present.ignores_expiries_after is none and present.ignores_withdrawals_from is none
  proved require present.bans.before is none and leads_up_to(gap.previous, gap.at, graph, present)
  proved require not chains.has_chain(graph, seen_from(start, present, gap.at), gap.at)
  claim if result is some(last) { is_last(last, gap.at, start, graph, present) }
  claim if result is none {
    chains.is_most_recent(none, graph, seen_from(start, present, gap.at), start.at)
  }

  last = copy gap.previous
    else try chains.most_recent(graph, undoing_changes(start, present, gap.at), since: start.at)
  prove chains.is_valid(last.links, graph, seen_from(start, present, last.ends_at - 1us))
  last
}

// Returns one of the last chains that had no link withdrawn before its end, if there is one.
fn unbroken_chain(
  last: Chain,
  cut_off: Moment,
  start: Start,
  graph: Graph,
  present: Query,
) -> Chain? {
  proved require is_last(last, cut_off, start, graph, present)
  proved require present.ignores_withdrawals_from is none
  claim match result {
    some(unbroken) => is_last(unbroken, cut_off, start, graph, present)
      and is_ended_by(:expiry, unbroken, start, graph, present)
    none => is_ended_by(:withdrawal, last, start, graph, present)
  }

  end = last.ends_at
  if not last.links.any(link => is_withdrawn_before(link, end)) { return last }
  unbroken = try chains.longest_lasting(graph, running_until(end, start, present))
  proof is_last_too(unbroken, last, cut_off, start, graph, present)
  unbroken
}

// Names the links that end the chain, or else those that were withdrawn before that.
fn blame_end(
  cause: Cause,
  last: Chain,
  cut_off: Moment,
  start: Start,
  graph: Graph,
  present: Query,
) -> Finding {
  proved require is_last(last, cut_off, start, graph, present)
  proved require is_ended_by(cause, last, start, graph, present) and present.bans.before is none
  claim result.is_about(cut_off, start) and every later: Start {
    if result.covers(later) { blames_last(last, result.danger, later, graph, present) }
  }

  end = last.ends_at
  blamed = if cause is :expiry {
    last.links.filter(link => link.terms.ends_at == end)
  } else {
    last.links.filter(link => is_withdrawn_before(link, end))
  }

  danger = Danger { cut_off_at: cut_off, cause, endorsements: blamed.map(link => link.id) }
  found = Finding {
    danger,
    first_start: start,
    last_start: last_start_with(last, end - 1us, present),
  }

  prove not blamed.is_empty()
  prove chains.is_valid(last.links, graph, seen_from(start, present, end - 1us))
  prove blames_last(last, found.danger, start, graph, present)
  prove every later: Start {
    if found.holds_for(later) { blames_last(last, found.danger, later, graph, present) }
  } by {
    is_still_valid(last, start, later, graph, present)
    is_still_last(last, cut_off, start, later, graph, present)
    is_still_ended_by(cause, last, start, later, graph, present)
  }

  found
}

// The latest that a job can start before the chain ends, loses a link or is blocked at `at`.
fn last_start_with(chain: Chain, at: Moment, present: Query) -> Start {
  proved require chain.links.size > 0
  claim result.at <= chain.ends_at - 1us and every link in chain.links {
    if link.terms.withdrawn_at is some(withdrawn_at) { result.at <= withdrawn_at }
  }

  claim every id: Text {
    if present.bans.blocks_chain(id, present.person, chain.links, at) { result.job <= id }
  }

  var last = chain.ends_at - 1us
  for link in chain.links {
    if link.terms.withdrawn_at is some(withdrawn_at) { last = min(last, withdrawn_at) }
  }

  Start { at: last, job: present.bans.last_job_with(present.person, chain.links, at) }
}

fn is_withdrawn_before(link: Link, end: Moment) -> Bool {
  link.terms.withdrawn_at is some(withdrawn_at) and withdrawn_at < end
}

// Asks for a chain at `at`, as if no withdrawal or ban had been made since `start`. The claims have
// their own copy, `seen_from`, so that one slip can't change both.
fn undoing_changes(start: Start, present: Query, at: Moment) -> Query {
  bans = present.bans.older_than(start.job)
  Query { person: present.person, at, bans, ignores_withdrawals_from: start.at }
}

// Asks for a chain just before `end`, of which no link had been withdrawn by then.
fn running_until(end: Moment, start: Start, present: Query) -> Query {
  bans = present.bans.older_than(start.job)
  Query { person: present.person, at: end - 1us, bans, ignores_withdrawals_from: end }
}
