// Checks one site's jobs against the store, at one moment. proofs/dangers.stet says what its
// answers have to be.
part proofs/dangers, proofs/watch

import ./bans { Bans }
import ./causes { Cause, Danger, Finding, Start }
import ./chains { Chain, Link, Query }
import ./forecast { Run }
import ./graphs { Loader }
import ./lazy_loaders { LazyLoader }
import ./removed_roots { RemovedRoots }
import ./state { Endorsements, Site }

// One person often has thousands of jobs, so `covered_until` and `findings` save a search for each.
pub type Watch {
  pub readonly stored: read Endorsements,
  pub readonly site: read Site,
  pub readonly bans: Bans,
  pub readonly now: Moment,
  present: Loader,    // This leaves out the authorities that are banned now.
  later: LazyLoader,  // This lets them back in, for a job that needs one once its ban has ended.
  past: LazyLoader,   // This also has what was lost since a job started, to explain its danger.
  removed: RemovedRoots,
  covered_until: Map<Text, Moment> = Map(),
  findings: Map<Text, Finding> = Map(),  // each person's latest
}
  claim @bans.before is none
  claim @present.reads(@stored, @bans) and @present.roots == @site.roots and @present.since == @now
  claim @later.is_of(@stored, @site.roots, @bans) and @past.is_of(@stored, @site.roots, @bans)
  claim @removed.are_of(@stored, @site, @bans, @now)
  claim every person, end in @covered_until {
    @now < end and is_covered(@stored, @site.roots, @bans, person, @now, end)
  }
  claim every person, found in @findings { is_true(found, @stored, @site, @bans, person, @now) }

spec fn Watch.has_same_view(self, other: Watch) -> Bool {
  identical(@stored, other.stored)
    and @site == other.site
    and identical(@bans, other.bans)
    and @now == other.now
}

pub fn Watch.new(stored: Endorsements, site: Site, bans: Bans, now: Moment) -> Watch {
  proved require bans.before is none
  claim identical(result.stored, stored)
    and result.site == site
    and identical(result.bans, bans)
    and result.now == now

  Watch {
    stored,
    site,
    bans,
    now,
    present: Loader(stored, site.roots, bans, since: now),
    later: LazyLoader(stored, site.roots, bans),
    past: LazyLoader(stored, site.roots, bans),
    removed: RemovedRoots(stored, site, bans, now),
  }
}

// Returns none if the person has no valid chain now.
pub fn Watch.chain_for(edit self, person: Str) -> Chain? {
  claim @has_same_view(old self)
  claim graphs.is_best(result, @stored, @site.roots, Query { person, at: @now, bans: @bans })

  found = @present.search(Query { person, at: @now, bans: @bans })
  if found is some(chain) { @covered_until[person] = chain.ends_at }
  found
}

pub fn Watch.danger_to(edit self, job: Str, run: Run) -> Danger? {
  claim @has_same_view(old self)
  claim @is_cut_off(run, result?.cut_off_at)
  claim if result is some(danger) and run.started_at <= @now {
    danger.cause == cause_of(
      @stored,
      @site,
      @bans,
      run.person,
      Start { at: run.started_at, job },
      danger.cut_off_at,
    )
  }

  claim if result is some(danger) { blames_only_true_ends(danger, @stored) }

  // Once a job is found safe, no job of that person's that ends by then needs a search.
  claim if result is none { @is_known_safe(run) }
  claim if (old self).knows(job, run) { chains.longest_ending_in never called }
  claim not @knows_nothing()

  if @is_known_safe(run) { return none }
  if @is_known_endangered(job, run) { return @findings[run.person].danger }
  @look_ahead(run)
  if @is_known_safe(run) { return none }

  found = try @forecast_for(job, run)
  @findings[run.person] = found
  found.danger
}

// Whether `danger_to` can answer without a search.
pub fn Watch.knows(self, job: Str, run: Run) -> Bool {
  @is_known_safe(run) or @is_known_endangered(job, run)
}

// Whether it has yet to check a job.
pub fn Watch.knows_nothing(self) -> Bool { @covered_until.is_empty() and @findings.is_empty() }

fn Watch.is_known_endangered(self, job: Str, run: Run) -> Bool {
  @findings.get(run.person) is some(found)
    and found.holds_for(Start { at: run.started_at, job })
    and (found.danger.cut_off_at == @now or found.danger.cut_off_at < run.expected_end)
}

fn Watch.is_known_safe(self, run: Run) -> Bool {
  @covered_until.get(run.person) is some(end) and end >= run.expected_end
}

// The first moment when the person isn't yet known to have a chain.
fn Watch.first_unknown(self, person: Str) -> Moment { @covered_until.get(person) else @now }

fn Watch.next_query(self, person: Text) -> Query {
  Query { person, at: @first_unknown(person), bans: @bans }
}

// Extends `covered_until` to the job's end, or else to the first gap. An authority that's banned
// now is only searched if the person would have a gap without it, after its ban has ended.
fn Watch.look_ahead(edit self, run: Run) {
  claim @has_same_view(old self)
  claim @is_known_safe(run) or not graphs.has_chain(@stored, @site.roots, @next_query(run.person))

  person = run.person
  @present.load_keeping_exclusions(Query { person, at: @now, bans: @bans })
  if follow(@present, @next_query(person), run.expected_end) is some(end) {
    @covered_until[person] = end
  }

  if @is_known_safe(run) or @present.can_keep_exclusions(@next_query(person)) { return }

  while not @is_known_safe(run) {
    query = Query { person, at: @first_unknown(person), bans: @bans }
    edit later = @later.back_to(@now)
    later.load_all_chains(query)
    @covered_until[person] = follow(later, query, run.expected_end) else break
  }
}

// Returns how long the loaded chains last without a gap, looking no further than it needs to pass
// `end`, or none if there's no chain at `query.at`.
fn follow(loader: Loader, query: Query, end: Moment) -> Moment? {
  proved require loader.person == query.person and loader.since <= query.at
  proved require query.ignores_expiries_after is none and query.ignores_withdrawals_from is none
  claim if result is some(until) {
    query.at < until
      and is_covered(loader.stored, loader.roots, query.bans, query.person, query.at, until)
  }

  // It has stopped at a true gap, unless the loader left out a chain that no ban blocks by then.
  claim (result is some(until) and until >= end)
    or not loader.excludes_only_blocked(Query { ..query, at: result else query.at })
    or not graphs.has_chain(loader.stored, loader.roots, Query {
      ..query,
      at: result else query.at,
    })

  prove every at: Moment {
    if at >= query.at {
      if chains.has_chain(loader.graph, query, at)
          or loader.excludes_only_blocked(Query { ..query, at }) {
        chains.has_chain(loader.graph, query, at)
          == graphs.has_chain(loader.stored, loader.roots, Query { ..query, at })
      }
    }
  } by {
    graphs.same_chains(loader, Query { ..query, at })
  }

  forecast.follow_renewals(loader.graph, query, end)?.ends_at
}

fn Watch.forecast_for(edit self, job: Str, run: Run) -> Finding? {
  proved require not graphs.has_chain(@stored, @site.roots, @next_query(run.person))
  claim @has_same_view(old self)
  claim @is_cut_off(run, result?.danger.cut_off_at)
  claim if result is some(found) {
    found.first_start == (Start { at: run.started_at, job })
      and is_true(found, @stored, @site, @bans, run.person, @now)
  }

  // Skip the renewals that have already been followed.
  from = @covered_until.get(run.person).map(end => end - 1us) else @now
  spec gap = @next_query(run.person)
  unbanned = Query {
    person: run.person,
    at: @first_unknown(run.person),
    bans: @bans.older_than(job),
  }

  edit past = @past.back_to(min(run.started_at, @now))
  past.load_all_chains(unbanned)
  prove every at: Moment {
    if @now <= at <= gap.at {
      chains.has_chain(past.graph, Query { person: run.person, at: from, bans: @bans }, at)
        == graphs.has_chain(@stored, @site.roots, Query { person: run.person, at, bans: @bans })
    }
  } by {
    graphs.stricter_blocks_as_much(past, unbanned, Query { ..gap, at })
    graphs.same_chains(past, Query { person: run.person, at, bans: @bans })
  }

  found = forecast.find_danger(job, run, past.graph, edit @removed, @bans, from)
  spec first = Start { at: run.started_at, job }
  prove if found is some(it) { it.danger.cut_off_at == gap.at }
  prove every start: Start {
    if found is some(it) and it.covers(start) and start.at <= @now {
      it.danger.cause == cause_of(@stored, @site, @bans, run.person, start, gap.at)
    }
  } by {
    if found is some(it) {
      graphs.stricter_blocks_as_much(past, unbanned, Query {
        ..gap,
        bans: @bans.older_than(start.job),
      })

      has_stored_cause(it.danger, run.person, start, past, @removed, @site, @bans, from)
    }
  }

  prove if found is some(it) { blames_only_true_ends(it.danger, @stored) } by {
    if found is some(it) {
      has_true_ends(it.danger, first, past, @removed, Query { ..gap, at: from })
    }
  }

  found
}
