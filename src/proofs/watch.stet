// Why a danger that's right for the loaded graph is right for the store.
part of watch

proof fn has_stored_cause(
  danger: Danger,
  person: Text,
  start: Start,
  past: Loader,
  removed: RemovedRoots,
  site: Site,
  bans: Bans,
  now: Moment,
) {
  require past.person == person, past.roots == site.roots
  require removed.are_of(past.stored, site, bans, removed.now)
  require past.since <= start.at <= now, now <= danger.cut_off_at
  require causes.is_explained(danger, start, past.graph, removed, Query { person, at: now, bans })
  require past.excludes_only_blocked(Query {
    person,
    at: danger.cut_off_at,
    bans: bans.older_than(start.job),
  })

  claim danger.cause == cause_of(past.stored, site, bans, person, start, danger.cut_off_at)

  cut_off = danger.cut_off_at
  unbanned = Query { person, at: cut_off, bans: bans.older_than(start.job) }
  graphs.same_chains(past, unbanned)
  undone = Query { ..unbanned, ignores_withdrawals_from: start.at }
  prove every at: Moment {
    if start.at <= at <= cut_off {
      chains.has_chain(past.graph, undone, at)
        == graphs.has_chain(past.stored, site.roots, Query { ..undone, at })
    }
  } by {
    graphs.stricter_blocks_as_much(past, unbanned, Query { ..undone, at })
    graphs.same_chains(past, Query { ..undone, at })
  }

  prove every last: Chain {
    if causes.blames_last(last, danger, start, past.graph, Query { person, at: now, bans }) {
      danger.cause == cause_of_end(past.stored, site, bans, person, start, cut_off)
    }
  } by {
    has_stored_end(last, danger, person, start, past, site, bans, now)
  }
}

proof fn has_stored_end(
  last: Chain,
  danger: Danger,
  person: Text,
  start: Start,
  past: Loader,
  site: Site,
  bans: Bans,
  now: Moment,
) {
  spec cut_off = danger.cut_off_at
  spec undone = Query {
    person,
    at: cut_off,
    bans: bans.older_than(start.job),
    ignores_withdrawals_from: start.at,
  }

  require past.person == person, past.roots == site.roots, past.since <= start.at <= now
  require past.excludes_only_blocked(undone)
  require causes.blames_last(last, danger, start, past.graph, Query { person, at: now, bans })
  require every at: Moment {
    if start.at <= at <= cut_off {
      chains.has_chain(past.graph, undone, at)
        == graphs.has_chain(past.stored, site.roots, Query { ..undone, at })
    }
  }

  claim danger.cause == cause_of_end(past.stored, site, bans, person, start, cut_off)

  end = last.ends_at
  whole = Query { ..undone, at: end - 1us, ignores_withdrawals_from: end }
  prove start.at < end <= cut_off
  prove chains.is_valid(last.links, past.graph, Query { ..undone, at: end - 1us })
  graphs.stricter_blocks_as_much(past, undone, whole)
  graphs.same_chains(past, whole)
  if danger.cause is :expiry {
    prove chains.is_valid(last.links, past.graph, whole)
    prove is_whole_end(end, past.stored, site, bans, person, start, cut_off)
  } else {
    prove every other: Moment {
      not is_whole_end(other, past.stored, site, bans, person, start, cut_off)
    } by {
      prove every links: List<Link> {
        if start.at < other and graphs.is_valid(links, past.stored, site.roots, Query {
          ..undone,
          at: other - 1us,
          ignores_withdrawals_from: other,
        }) {
          graphs.is_valid(links, past.stored, site.roots, Query { ..undone, at: other - 1us })
        }
      }
    }
  }
}

proof fn has_true_ends(
  danger: Danger,
  start: Start,
  past: Loader,
  removed: RemovedRoots,
  present: Query,
) {
  require causes.is_explained(danger, start, past.graph, removed, present)
  claim blames_only_true_ends(danger, past.stored)
}
