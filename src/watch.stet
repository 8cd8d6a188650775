// Checks one site's jobs against the store, at one moment.
import ./chains { Chain, Query }
import ./forecast { Danger, Run }
import ./graphs { Loader }
import ./state { Site, State }

// Pass each of its methods the State that it began with. One person often has thousands of jobs,
// so `chain_ends` saves a search for each.
pub type Watch {
  now: Moment,
  present: Loader,
  past: Loader? = none,  // This is only loaded once a job may need its danger explained.
  chain_ends: Map<Text, Moment?> = Map(),
}

pub fn Watch.new(state: State, site: Site, now: Moment) -> Watch {
  Watch { now, present: Loader(state, site.roots, since: now) }
}

// Returns none if the person has no valid chain now.
pub fn Watch.chain_for(edit self, state: State, person: Str) -> Chain? {
  @present.add_person(state, person)
  found = chains.longest_lasting(@present.graph, Query { person, at: @now })
  @chain_ends[person] = found?.ends_at
  found
}

pub fn Watch.danger_to(edit self, state: State, run: Run) -> Danger? {
  if not @chain_ends.has(run.person) { _ = @chain_for(state, run.person) }
  if @chain_ends[run.person] is some(end) and end >= run.expected_end { return none }

  var past = match @past.take() {
    some(loaded) if loaded.since <= run.started_at => loaded
    else => Loader(state, @present.graph.roots.keys(), since: min(run.started_at, @now))
  }

  past.add_person(state, run.person)
  danger = forecast.danger_to(run, past.graph, @now)
  @past = past
  danger
}

// Whether a chain that was found in an earlier State is valid in this one.
pub fn still_stands(chain: Chain, state: State, site: Site, now: Moment) -> Bool {
  chain.links.all(link => link.terms.starts_at <= now < link.terms.ends_at)
    and site.roots.has(chain.links[0].terms.issuer)
    and chain.links.all(link => state.endorsements.get(link.id) == link.terms)
}
