// Checks one site's jobs against the store, at one moment.
import ./chains { Chain, Query }
import ./forecast { Danger, Run }
import ./graphs { Loader }
import ./state { RemovedRoot, Site, State }

// Pass each of its methods the State that it began with. One person often has thousands of jobs,
// so `chain_ends` saves a search for each.
pub type Watch {
  now: Moment,
  present: Loader,
  past: Loader? = none,  // This is only loaded once a job may need its danger explained.
  removed_roots: List<RemovedRoot>,
  // What removed roots lead to is kept apart, so that it can't slow the other searches down.
  removed: Loader? = none,
  chain_ends: Map<Text, Moment?> = Map(),
}

pub fn Watch.new(state: State, site: Site, now: Moment) -> Watch {
  Watch { now, present: Loader(state, site.roots, since: now), removed_roots: site.removed_roots }
}

// Returns none if the person has no valid chain now.
pub fn Watch.chain_for(edit self, state: State, person: Str) -> Chain? {
  @present.add_person(state, person)
  found = chains.longest_lasting(@present.graph, Query { person, at: @now })
  @chain_ends[person] = found?.ends_at
  found
}

pub fn Watch.danger_to(edit self, state: State, run: Run) -> Danger? {
  if not @chain_ends.has(run.person) { _ = @chain_for(state, run.person) }
  if @chain_ends[run.person] is some(end) and end >= run.expected_end { return none }

  var past = match @past.take() {
    some(loaded) if loaded.since <= run.started_at => loaded
    else => Loader(state, @present.graph.roots.keys(), since: min(run.started_at, @now))
  }

  past.add_person(state, run.person)
  found = forecast.danger_to(run, past.graph, @now)
  @past = past

  // The forecast only knows today's roots, so it would blame the end of a second, shorter chain.
  danger = try found
  if danger.cause is :expiry and @removed_root_would_save(state, run, danger.cut_off_at) {
    return Danger { cut_off_at: danger.cut_off_at, cause: :root_removed, endorsements: [] }
  }

  danger
}

// Whether the job would have a chain at `at` from a root that was removed since it started.
fn Watch.removed_root_would_save(edit self, state: State, run: Run, at: Moment) -> Bool {
  roots =
    @removed_roots.filter(root => root.removed_at >= run.started_at).map(root => root.authority)
  if roots.is_empty() { return false }
  var removed = match @removed.take() {
    some(loaded) if loaded.graph.roots == Set.of(roots) => loaded
    else => Loader(state, roots, since: @now)
  }

  removed.add_person(state, run.person)
  chain = chains.longest_lasting(removed.graph, Query { person: run.person, at })
  @removed = removed
  chain is not none
}

// Whether a chain that was found in an earlier State is valid in this one.
pub fn still_stands(chain: Chain, state: State, site: Site, now: Moment) -> Bool {
  chain.links.all(link => link.terms.starts_at <= now < link.terms.ends_at)
    and site.roots.has(chain.links[0].terms.issuer)
    and chain.links.all(link => state.endorsements.get(link.id) == link.terms)
}
