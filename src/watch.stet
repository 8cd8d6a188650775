// Checks one site's jobs against the store, at one moment. proofs/dangers.stet says what its
// answers have to be.
part proofs/dangers, proofs/watch

import ./bans { Bans }
import ./causes { Cause, Danger, Finding, Start }
import ./chains { Chain, Link, Query }
import ./forecast { Run }
import ./graphs { Loader }
import ./state { Endorsements, Site }

// One person often has thousands of jobs, so `covered_until` and `findings` save a search for each.
pub type Watch {
  pub readonly stored: read Endorsements,
  pub readonly site: read Site,
  pub readonly bans: Bans,
  pub readonly now: Moment,
  present: Loader,  // This leaves out the authorities that are banned now.
  // This lets them back in, for a job that needs one once its ban has ended.
  later: Loader? = none,
  past: Loader? = none,  // This is only loaded once a job may need its danger explained.
  // What removed roots lead to is kept apart, so that it can't slow the other searches down.
  removed: Loader? = none,
  covered_until: Map<Text, Moment> = Map(),
  findings: Map<Text, Finding> = Map(),  // each person's latest
}
  claim @bans.before is none
  claim is_of(@present, @stored, @bans) and @present.roots == @site.roots and @present.since == @now
  claim if @later is some(later) {
    is_of(later, @stored, @bans) and later.roots == @site.roots and later.since == @now
  }
  claim if @past is some(past) {
    is_of(past, @stored, @bans) and past.roots == @site.roots and past.since <= @now
  }
  claim if @removed is some(removed) { is_of(removed, @stored, @bans) and removed.since == @now }
  claim every person, end in @covered_until {
    @now < end and is_covered(@stored, @site.roots, @bans, person, @now, end)
  }
  claim every person, found in @findings { is_true(found, @stored, @site, @bans, person, @now) }

spec fn is_of(loader: Loader, stored: Endorsements, bans: Bans) -> Bool {
  identical(loader.stored, stored) and identical(loader.bans, bans)
}

spec fn Watch.has_same_view(self, other: Watch) -> Bool {
  identical(@stored, other.stored)
    and @site == other.site
    and identical(@bans, other.bans)
    and @now == other.now
}

pub fn Watch.new(stored: Endorsements, site: Site, bans: Bans, now: Moment) -> Watch {
  proved require bans.before is none
  claim identical(result.stored, stored)
    and result.site == site
    and identical(result.bans, bans)
    and result.now == now

  Watch { stored, site, bans, now, present: Loader(stored, site.roots, bans, since: now) }
}

// Returns none if the person has no valid chain now.
pub fn Watch.chain_for(edit self, person: Str) -> Chain? {
  claim @has_same_view(old self)
  claim graphs.is_best(result, @stored, @site.roots, Query { person, at: @now, bans: @bans })

  found = @present.search(Query { person, at: @now, bans: @bans })
  if found is some(chain) { @covered_until[person] = chain.ends_at }
  found
}

pub fn Watch.danger_to(edit self, job: Str, run: Run) -> Danger? {
  claim @has_same_view(old self)
  claim @is_cut_off(run, result?.cut_off_at)
  claim if result is some(danger) and run.started_at <= @now {
    danger.cause == cause_of(
      @stored,
      @site,
      @bans,
      run.person,
      Start { at: run.started_at, job },
      danger.cut_off_at,
    )
  }

  claim if result is some(danger) { blames_only_true_ends(danger, @stored) }

  // Once a job is found safe, no job of that person's that ends by then needs a search.
  claim if result is none { @is_known_safe(run) }
  claim if (old self).knows(job, run) { chains.longest_ending_in never called }
  claim not @knows_nothing()

  if @is_known_safe(run) { return none }
  if @is_known_endangered(job, run) { return @findings[run.person].danger }
  @look_ahead(run)
  if @is_known_safe(run) { return none }

  found = @with_removed_roots(try @forecast_for(job, run), run.person)
  @findings[run.person] = found
  found.danger
}

// Whether `danger_to` can answer without a search.
pub fn Watch.knows(self, job: Str, run: Run) -> Bool {
  @is_known_safe(run) or @is_known_endangered(job, run)
}

// Whether it has yet to check a job.
pub fn Watch.knows_nothing(self) -> Bool { @covered_until.is_empty() and @findings.is_empty() }

fn Watch.is_known_endangered(self, job: Str, run: Run) -> Bool {
  @findings.get(run.person) is some(found)
    and found.holds_for(Start { at: run.started_at, job })
    and (found.danger.cut_off_at == @now or found.danger.cut_off_at < run.expected_end)
}

fn Watch.is_known_safe(self, run: Run) -> Bool {
  @covered_until.get(run.person) is some(end) and end >= run.expected_end
}

// Asks for a chain at the first moment when the person isn't yet known to have one.
fn Watch.next_query(self, person: Text) -> Query {
  Query { person, at: @covered_until.get(person) else @now, bans: @bans }
}

// Extends `covered_until` to the job's end, or else to the first gap. An authority that's banned
// now is only searched if the person would have a gap without it, after its ban has ended.
fn Watch.look_ahead(edit self, run: Run) {
  claim @has_same_view(old self)
  claim @is_known_safe(run) or not graphs.has_chain(@stored, @site.roots, @next_query(run.person))

  person = run.person
  @present.load_keeping_exclusions(Query { person, at: @now, bans: @bans })
  if follow(@present, @next_query(person), run.expected_end) is some(end) {
    @covered_until[person] = end
  }

  if @is_known_safe(run) or @present.can_keep_exclusions(@next_query(person)) { return }

  var later = @later.take() else Loader(@stored, @site.roots, @bans, since: @now)
  while not @is_known_safe(run) {
    invariant @has_same_view(old self)
      and is_of(later, @stored, @bans)
      and later.roots == @site.roots
      and later.since == @now

    later.load_all_chains(@next_query(person))
    @covered_until[person] = follow(later, @next_query(person), run.expected_end) else break
  }

  @later = later
}

// Returns how long the loaded chains last without a gap, looking no further than it needs to pass
// `end`, or none if there's no chain at `query.at`.
fn follow(loader: Loader, query: Query, end: Moment) -> Moment? {
  proved require loader.person == query.person and loader.since <= query.at
  proved require query.ignores_expiries_after is none and query.ignores_withdrawals_from is none
  claim if result is some(until) {
    query.at < until
      and is_covered(loader.stored, loader.roots, query.bans, query.person, query.at, until)
  }

  // It has stopped at a true gap, unless the loader left out a chain that no ban blocks by then.
  claim (result is some(until) and until >= end)
    or not loader.excludes_only_blocked(Query { ..query, at: result else query.at })
    or not graphs.has_chain(loader.stored, loader.roots, Query {
      ..query,
      at: result else query.at,
    })

  prove every at: Moment {
    if at >= query.at {
      if chains.has_chain(loader.graph, query, at)
          or loader.excludes_only_blocked(Query { ..query, at }) {
        chains.has_chain(loader.graph, query, at)
          == graphs.has_chain(loader.stored, loader.roots, Query { ..query, at })
      }
    }
  } by {
    graphs.same_chains(loader, Query { ..query, at })
  }

  forecast.follow_renewals(loader.graph, query, end)?.ends_at
}

fn Watch.forecast_for(edit self, job: Str, run: Run) -> Finding? {
  proved require not graphs.has_chain(@stored, @site.roots, @next_query(run.person))
  claim @has_same_view(old self)
  claim @is_cut_off(run, result?.danger.cut_off_at)
  claim if result is some(found) {
    @is_true_by_roots(found, run.person, Start { at: run.started_at, job })
  }

  var past = match @past.take() {
    some(loaded) if loaded.since <= run.started_at => loaded
    else => Loader(@stored, @site.roots, @bans, since: min(run.started_at, @now))
  }

  // Skip the renewals that have already been followed.
  from = @covered_until.get(run.person).map(end => end - 1us) else @now
  spec gap = @next_query(run.person)
  past.load_all_chains(Query { ..@next_query(run.person), bans: @bans.older_than(job) })
  prove every at: Moment {
    if @now <= at <= gap.at {
      chains.has_chain(past.graph, Query { person: run.person, at: from, bans: @bans }, at)
        == graphs.has_chain(@stored, @site.roots, Query { person: run.person, at, bans: @bans })
    }
  } by {
    graphs.stricter_blocks_as_much(
      past,
      Query { ..gap, bans: @bans.older_than(job) },
      Query { ..gap, at },
    )
    graphs.same_chains(past, Query { person: run.person, at, bans: @bans })
  }

  found = forecast.find_danger(job, run, past.graph, @bans, from)
  spec first = Start { at: run.started_at, job }
  prove if found is some(it) { it.danger.cut_off_at == gap.at }
  prove every start: Start {
    if found is some(it) and (start == first or it.holds_for(start)) and start.at <= @now {
      has_cause_by_roots(it, @stored, @site, @bans, run.person, start)
    }
  } by {
    if found is some(it) {
      graphs.stricter_blocks_as_much(
        past,
        Query { ..gap, bans: @bans.older_than(job) },
        Query { ..gap, bans: @bans.older_than(start.job) },
      )
      has_stored_cause(it, run.person, start, past, @site, @bans, from)
    }
  }

  prove if found is some(it) { blames_only_true_ends(it.danger, @stored) } by {
    if found is some(it) { has_true_ends(it, first, past, Query { ..gap, at: from }) }
  }

  @past = past
  found
}

// The forecast only knows today's roots, so it would blame the end of a second, shorter chain.
fn Watch.with_removed_roots(edit self, found: Finding, person: Text) -> Finding {
  spec at = found.danger.cut_off_at
  proved require is_first_gap(at, @stored, @site.roots, @bans, person, @now)
    and @is_true_by_roots(found, person, found.first_start)
  claim @has_same_view(old self) and result.danger.cut_off_at == at
  claim is_true(result, @stored, @site, @bans, person, @now)
  claim if found.first_start.at <= @now {
    result.danger.cause == cause_of(@stored, @site, @bans, person, found.first_start, at)
  }

  if not found.has_run_out { return found }
  cut_off_at = found.danger.cut_off_at
  chain = @chain_from_removed(person, found.first_start, cut_off_at) else return found

  removed_at = @site.first_removal_since(found.first_start.at) else panic("a root was removed")
  last_job = @bans.last_job_with(person, chain.links, cut_off_at)
  prove every later: Start {
    if found.first_start.is_by(later) and later.at <= removed_at and later.job <= last_job {
      has_chain_from_removed(@stored, @site, @bans, person, later, at)
    }
  } by {
    prove graphs.is_valid(chain.links, @stored, [chain.links[0].terms.issuer], Query {
      person,
      at,
      bans: @bans.older_than(later.job),
    })
  }

  last = found.last_start
  Finding {
    danger: Danger { cut_off_at, cause: :root_removed, endorsements: [] },
    first_start: found.first_start,
    last_start: Start {
      at: min(last.at, removed_at),
      job: if last_job < last.job { last_job } else { last.job },
    },
  }
}

// A chain that the job would have at `at` from a root that was removed since it started.
fn Watch.chain_from_removed(edit self, person: Text, start: Start, at: Moment) -> Chain? {
  proved require @now <= at
  claim @has_same_view(old self)
  claim (result is not none) == has_chain_from_removed(@stored, @site, @bans, person, start, at)
  claim if result is some(chain) {
    any root in @site.removed_roots {
      root.removed_at >= start.at
        and graphs.is_valid(chain.links, @stored, [root.authority], Query {
          person,
          at,
          bans: @bans.older_than(start.job),
        })
    }
  }

  roots = @site.roots_removed_since(start.at)
  if roots.is_empty() { return none }
  var removed = match @removed.take() {
    some(loaded) if loaded.graph.roots == Set.of(roots) => loaded
    else => Loader(@stored, roots, @bans, since: @now)
  }

  query = Query { person, at, bans: @bans.older_than(start.job) }
  chain = removed.search(query)
  prove if chain is some(found) {
    graphs.is_valid(found.links, @stored, [found.links[0].terms.issuer], query)
      and roots.has(found.links[0].terms.issuer)
  }

  @removed = removed
  chain
}
