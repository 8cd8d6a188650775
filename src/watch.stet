// Checks one site's jobs against the store, at one moment.
import ./chains { Chain, Query }
import ./forecast { Cause, Danger, Finding, Run }
import ./graphs { Loader }
import ./state { Endorsements, Site }

// One person often has thousands of jobs, so `covered_until` and `findings` save a search for each.
pub type Watch {
  pub readonly stored: read Endorsements,
  pub readonly site: read Site,
  pub readonly now: Moment,
  present: Loader,
  past: Loader? = none,  // This is only loaded once a job may need its danger explained.
  // What removed roots lead to is kept apart, so that it can't slow the other searches down.
  removed: Loader? = none,
  covered_until: Map<Text, Moment> = Map(),
  findings: Map<Text, Finding> = Map(),  // each person's latest
}
  claim identical(@present.stored, @stored)
    and @present.roots == @site.roots
    and @present.since == @now
  claim if @past is some(past) {
    identical(past.stored, @stored) and past.roots == @site.roots and past.since <= @now
  }
  claim if @removed is some(removed) {
    identical(removed.stored, @stored) and removed.since == @now
  }
  claim every person, end in @covered_until {
    @now < end and is_covered(@stored, @site.roots, person, @now, end)
  }

// Whether the person has a valid chain now, and at every moment until just before `end`.
spec fn is_covered(
  stored: Endorsements,
  roots: [Text],
  person: Text,
  now: Moment,
  end: Moment,
) -> Bool {
  every at: Moment {
    if forecast.is_during(at, now, end) { graphs.has_chain(stored, roots, Query { person, at }) }
  }
}

// Whether `cut_off` is the first moment at which the job needs a chain and the store has none, or
// none if there's no such moment.
spec fn Watch.is_cut_off(self, run: Run, cut_off: Moment?) -> Bool {
  first = cut_off else return is_covered(@stored, @site.roots, run.person, @now, run.expected_end)
  forecast.is_during(first, @now, run.expected_end)
    and not graphs.has_chain(@stored, @site.roots, Query { person: run.person, at: first })
    and (first == @now or is_covered(@stored, @site.roots, run.person, @now, first))
}

// The cause of a cut-off, going by today's roots alone.
spec fn Watch.cause_by_roots(self, run: Run, cut_off: Moment) -> Cause {
  undone = Query { person: run.person, at: cut_off, ignores_withdrawals_from: run.started_at }
  if graphs.has_chain(@stored, @site.roots, undone) { return :withdrawal }
  had_chain = any at: Moment {
    run.started_at <= at <= cut_off
      and graphs.has_chain(@stored, @site.roots, Query { ..undone, at })
  }

  if had_chain { :expiry } else { :root_removed }
}

spec fn Watch.cause_of(self, run: Run, cut_off: Moment) -> Cause {
  cause = @cause_by_roots(run, cut_off)
  if cause is :expiry and @has_chain_from_removed(run, cut_off) { :root_removed } else { cause }
}

spec fn Watch.has_chain_from_removed(self, run: Run, at: Moment) -> Bool {
  any root in @site.removed_roots {
    root.removed_at >= run.started_at
      and graphs.has_chain(@stored, [root.authority], Query { person: run.person, at })
  }
}

spec fn Watch.has_same_view(self, other: Watch) -> Bool {
  identical(@stored, other.stored) and @site == other.site and @now == other.now
}

pub fn Watch.new(stored: Endorsements, site: Site, now: Moment) -> Watch {
  claim identical(result.stored, stored) and result.site == site and result.now == now

  Watch { stored, site, now, present: Loader(stored, site.roots, since: now) }
}

// Returns none if the person has no valid chain now.
pub fn Watch.chain_for(edit self, person: Str) -> Chain? {
  claim @has_same_view(old self)
  claim graphs.is_best(result, @stored, @site.roots, Query { person, at: @now })

  found = @present.search(Query { person, at: @now })
  if found is some(chain) { @covered_until[person] = chain.ends_at }
  found
}

pub fn Watch.danger_to(edit self, run: Run) -> Danger? {
  claim @has_same_view(old self)
  claim @is_cut_off(run, result?.cut_off_at)
  claim if result is some(danger) and run.started_at <= @now {
    danger.cause == @cause_of(run, danger.cut_off_at)
  }

  // Once a job is found safe, no job of that person's that ends by then needs a search.
  claim if result is none { @is_known_safe(run) }
  claim if (old self).knows(run) { chains.longest_ending_in never called }
  claim not @knows_nothing()

  if @is_known_safe(run) { return none }
  if @known_danger(run) is some(danger) { return danger }
  @look_ahead(run)
  if @is_known_safe(run) { return none }

  // The forecast only knows today's roots, so it would blame the end of a second, shorter chain.
  var found = try @forecast_for(run)
  cut_off_at = found.danger.cut_off_at
  if found.danger.cause is :expiry and @removed_root_would_save(run, cut_off_at) {
    found.danger = Danger { cut_off_at, cause: :root_removed, endorsements: [] }
    found.last_start = @site.first_removal_since(run.started_at) else panic("a root was removed")
  }

  @findings[run.person] = found
  found.danger
}

// Whether `danger_to` can answer without a search.
pub fn Watch.knows(self, run: Run) -> Bool { @is_known_safe(run) or @known_danger(run) is not none }

// Whether it has yet to check a job.
pub fn Watch.knows_nothing(self) -> Bool { @covered_until.is_empty() and @findings.is_empty() }

fn Watch.known_danger(self, run: Run) -> Danger? {
  Finding { danger, first_start, last_start } = try @findings.get(run.person)
  is_cut_off = danger.cut_off_at == @now or danger.cut_off_at < run.expected_end
  if is_cut_off and first_start <= run.started_at <= last_start { danger } else { none }
}

fn Watch.is_known_safe(self, run: Run) -> Bool {
  @covered_until.get(run.person) is some(end) and end >= run.expected_end
}

// Extends `covered_until` to the job's end, or else to the first gap.
fn Watch.look_ahead(edit self, run: Run) {
  claim @has_same_view(old self)
  claim @is_known_safe(run) or not graphs.has_chain(@stored, @site.roots, Query {
    person: run.person,
    at: @covered_until.get(run.person) else @now,
  })

  query = Query { person: run.person, at: @covered_until.get(run.person) else @now }
  @present.add_person(run.person)
  prove every at: Moment {
    if at >= @now {
      chains.has_chain(@present.graph, query, at)
        == graphs.has_chain(@stored, @site.roots, Query { person: run.person, at })
    }
  } by {
    graphs.same_chains(@present, Query { person: run.person, at })
  }

  last = forecast.follow_renewals(@present.graph, query, run.expected_end) else return
  @covered_until[run.person] = last.ends_at
}

fn Watch.forecast_for(edit self, run: Run) -> Finding? {
  claim @has_same_view(old self)
  claim @is_cut_off(run, result?.danger.cut_off_at)
  claim if result is some(found) and run.started_at <= @now {
    found.danger.cause == @cause_by_roots(run, found.danger.cut_off_at)
  }

  var past = match @past.take() {
    some(loaded) if loaded.since <= run.started_at => loaded
    else => Loader(@stored, @site.roots, since: min(run.started_at, @now))
  }

  // Skip the renewals that have already been followed.
  from = @covered_until.get(run.person).map(end => end - 1us) else @now
  past.add_person(run.person)
  prove every at: Moment {
    if at >= @now {
      chains.has_chain(past.graph, Query { person: run.person, at: from }, at)
        == graphs.has_chain(@stored, @site.roots, Query { person: run.person, at })
    }
  } by {
    graphs.same_chains(past, Query { person: run.person, at })
  }

  spec undone = Query { person: run.person, at: @now, ignores_withdrawals_from: run.started_at }
  prove every at: Moment {
    if at >= run.started_at {
      chains.has_chain(past.graph, undone, at)
        == graphs.has_chain(@stored, @site.roots, Query { ..undone, at })
    }
  } by {
    graphs.same_chains(past, Query { ..undone, at })
  }

  found = forecast.find_danger(run, past.graph, from)
  @past = past
  found
}

// Whether the job would have a chain at `at` from a root that was removed since it started.
fn Watch.removed_root_would_save(edit self, run: Run, at: Moment) -> Bool {
  proved require @now <= at
  claim @has_same_view(old self)
  claim result == @has_chain_from_removed(run, at)

  roots = @site.roots_removed_since(run.started_at)
  if roots.is_empty() { return false }
  var removed = match @removed.take() {
    some(loaded) if loaded.graph.roots == Set.of(roots) => loaded
    else => Loader(@stored, roots, since: @now)
  }

  chain = removed.search(Query { person: run.person, at })
  @removed = removed
  chain is not none
}
