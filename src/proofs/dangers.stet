// What a job's cut-off and its cause have to be, going by the whole store.
part of watch

// Whether the person has a valid chain now, and at every moment until just before `end`.
spec fn is_covered(
  stored: Endorsements,
  roots: [Text],
  bans: Bans,
  person: Text,
  now: Moment,
  end: Moment,
) -> Bool {
  every at: Moment {
    if forecast.is_during(at, now, end) {
      graphs.has_chain(stored, roots, Query { person, at, bans })
    }
  }
}

// Whether `cut_off` is the first moment at which the job needs a chain and the store has none, or
// none if there's no such moment.
spec fn Watch.is_cut_off(self, run: Run, cut_off: Moment?) -> Bool {
  first =
    cut_off else return is_covered(@stored, @site.roots, @bans, run.person, @now, run.expected_end)
  forecast.is_during(first, @now, run.expected_end)
    and is_first_gap(first, @stored, @site.roots, @bans, run.person, @now)
}

spec fn is_first_gap(
  at: Moment,
  stored: Endorsements,
  roots: [Text],
  bans: Bans,
  person: Text,
  now: Moment,
) -> Bool {
  not graphs.has_chain(stored, roots, Query { person, at, bans })
    and (at == now or (now < at and is_covered(stored, roots, bans, person, now, at)))
}

// Whether the finding has the right cut-off, and the right cause for each start that it covers.
spec fn is_true(
  found: Finding,
  stored: Endorsements,
  site: Site,
  bans: Bans,
  person: Text,
  now: Moment,
) -> Bool {
  is_first_gap(found.danger.cut_off_at, stored, site.roots, bans, person, now)
    and blames_only_true_ends(found.danger, stored)
    and every start: Start {
      if found.covers(start) and start.at <= now {
        found.danger.cause == cause_of(stored, site, bans, person, start, found.danger.cut_off_at)
      }
    }
}

// A site mustn't be told to have something renewed that its issuer took back.
spec fn blames_only_true_ends(danger: Danger, stored: Endorsements) -> Bool {
  danger.cause is not :expiry or every id in danger.endorsements {
    stored.row(id) is some(row) and (row.withdrawn_at else row.ends_at) >= row.ends_at
  }
}

// The cause of a cut-off to a job that began at `start`, in the order that NOTES.md gives.
spec fn cause_of(
  stored: Endorsements,
  site: Site,
  bans: Bans,
  person: Text,
  start: Start,
  cut_off: Moment,
) -> Cause {
  unbanned = Query { person, at: cut_off, bans: bans.older_than(start.job) }
  if graphs.has_chain(stored, site.roots, unbanned) { return :ban }

  undone = Query { ..unbanned, ignores_withdrawals_from: start.at }
  if graphs.has_chain(stored, site.roots, undone) { return :withdrawal }

  had_chain = any at: Moment {
    start.at <= at <= cut_off and graphs.has_chain(stored, site.roots, Query { ..undone, at })
  }

  if not had_chain or removed_roots.has_chain(stored, site, bans, person, start, cut_off) {
    return :root_removed
  }

  cause_of_end(stored, site, bans, person, start, cut_off)
}

// It's an expiry if one of the chains that ended last had no link withdrawn before its end.
spec fn cause_of_end(
  stored: Endorsements,
  site: Site,
  bans: Bans,
  person: Text,
  start: Start,
  cut_off: Moment,
) -> Cause {
  ran_its_course = any end: Moment {
    is_whole_end(end, stored, site, bans, person, start, cut_off)
  }

  if ran_its_course { :expiry } else { :withdrawal }
}

spec fn is_whole_end(
  end: Moment,
  stored: Endorsements,
  site: Site,
  bans: Bans,
  person: Text,
  start: Start,
  cut_off: Moment,
) -> Bool {
  undone = Query {
    person,
    at: cut_off,
    bans: bans.older_than(start.job),
    ignores_withdrawals_from: start.at,
  }

  start.at < end <= cut_off
    and graphs.has_chain(stored, site.roots, Query {
      ..undone,
      at: end - 1us,
      ignores_withdrawals_from: end,
    })
    and every at: Moment {
      if end <= at <= cut_off {
        not graphs.has_chain(stored, site.roots, Query { ..undone, at })
      }
    }
}
