// Checks one site's jobs against the store, at one moment. Pass every call the same State.
import ./chains { Query }
import ./forecast { Danger, Run }
import ./graphs { Loader }
import ./state { Site, State }

// One person often has thousands of jobs, so `chain_ends` saves a search for each.
pub type Watch { loader: Loader, now: Moment, chain_ends: Map<Text, Moment?> = Map() }

pub fn Watch.new(state: State, site: Site, now: Moment) -> Watch {
  Watch { loader: Loader(state, site.roots), now }
}

// Returns when the person's longest-lasting chain ends, or none if they have no chain now.
pub fn Watch.chain_end(edit self, state: State, person: Str) -> Moment? {
  if @chain_ends.get(person) is some(known) { return known }
  @loader.add_person(state, person)
  end = chains.longest_lasting(@loader.graph, Query { person, at: @now })?.ends_at
  @chain_ends[person] = end
  end
}

pub fn Watch.danger_to(edit self, state: State, run: Run) -> Danger? {
  if @chain_end(state, run.person) is some(end) and end >= run.expected_end { return none }
  forecast.danger_to(run, @loader.graph, @now)
}
