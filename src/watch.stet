// Checks one site's jobs against the store, at one moment.
import ./chains { Chain, Query }
import ./forecast { Danger, Run }
import ./graphs { Loader }
import ./state { Endorsements, RemovedRoot, Site }

// One person often has thousands of jobs, so `chain_ends` saves a search for each.
pub type Watch {
  pub readonly now: Moment,
  pub readonly present: Loader,
  past: Loader? = none,  // This is only loaded once a job may need its danger explained.
  removed_roots: List<RemovedRoot>,
  // What removed roots lead to is kept apart, so that it can't slow the other searches down.
  removed: Loader? = none,
  chain_ends: Map<Text, Moment?> = Map(),
}
  claim @present.since == @now
  claim if @removed is some(removed) { removed.since == @now }

spec fn Watch.has_same_view(self, other: Watch) -> Bool {
  identical(@present.stored, other.present.stored)
    and @present.roots == other.present.roots
    and @now == other.now
}

pub fn Watch.new(stored: Endorsements, site: Site, now: Moment) -> Watch {
  claim identical(result.present.stored, stored)
    and result.present.roots == site.roots
    and result.now == now

  Watch { now, present: Loader(stored, site.roots, since: now), removed_roots: site.removed_roots }
}

// Returns none if the person has no valid chain now.
pub fn Watch.chain_for(edit self, person: Str) -> Chain? {
  claim @has_same_view(old self)
  claim graphs.is_best(result, @present.stored, @present.roots, Query { person, at: @now })

  found = @present.search(Query { person, at: @now })
  @chain_ends[person] = found?.ends_at
  found
}

pub fn Watch.danger_to(edit self, run: Run) -> Danger? {
  claim @has_same_view(old self)

  if not @chain_ends.has(run.person) { _ = @chain_for(run.person) }
  if @chain_ends[run.person] is some(end) and end >= run.expected_end { return none }

  var past = match @past.take() {
    some(loaded) if loaded.since <= run.started_at => loaded
    else => Loader(@present.stored, @present.graph.roots.keys(), since: min(run.started_at, @now))
  }

  past.add_person(run.person)
  found = forecast.danger_to(run, past.graph, @now)
  @past = past

  // The forecast only knows today's roots, so it would blame the end of a second, shorter chain.
  danger = try found
  if danger.cause is :expiry and @removed_root_would_save(run, danger.cut_off_at) {
    return Danger { cut_off_at: danger.cut_off_at, cause: :root_removed, endorsements: [] }
  }

  danger
}

// Whether the job would have a chain at `at` from a root that was removed since it started.
fn Watch.removed_root_would_save(edit self, run: Run, at: Moment) -> Bool {
  proved require @now <= at
  claim @has_same_view(old self)

  roots =
    @removed_roots.filter(root => root.removed_at >= run.started_at).map(root => root.authority)
  if roots.is_empty() { return false }
  var removed = match @removed.take() {
    some(loaded) if loaded.graph.roots == Set.of(roots) => loaded
    else => Loader(@present.stored, roots, since: @now)
  }

  chain = removed.search(Query { person: run.person, at })
  @removed = removed
  chain is not none
}
