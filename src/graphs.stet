// Reads from the store the endorsements that a site's chains could use. It goes outward from the
// roots, so that an authority that isn't trusted, or no longer is, can't slow the search down.
import ./chains { Graph }
import ./endorsements { Endorsement }
import ./state { State }

// `reached` has every authority that some endorsements lead to, whether or not those are valid.
// `people` has those whose own endorsements have been added to the graph.
pub type Loader {
  pub readonly graph: Graph,
  pub readonly since: Moment,
  reached: Set<Text>,
  people: Set<Text> = Set(),
}

// Leaves out the endorsements that had already ended or been withdrawn at `since`.
pub fn Loader.new(state: State, roots: [Text], since: Moment) -> Loader {
  var graph = Graph { roots: Set.of(roots) }, reached = Set.of(roots), waiting = copy roots
  while waiting.pop() is some(issuer) {
    for row in state.endorsements.all_with_key(it => it.delegator, issuer) {
      endorsement = row.value()
      if was_over(endorsement, since) { continue }
      if endorsement.subject is :authority(delegation) and not reached.has(delegation.authority) {
        reached.add(delegation.authority)
        waiting.push(delegation.authority)
      }

      graph.add(row.key(), endorsement)
    }
  }

  Loader { graph, since, reached }
}

// After this, `graph` has all of this person's chains. Pass the State that the Loader began with.
pub fn Loader.add_person(edit self, state: State, person: Str) {
  if @people.has(person) { return }
  @people.add(person)
  for row in state.endorsements.all_with_key(it => it.person, person) {
    endorsement = row.value()
    if @reached.has(endorsement.issuer) and not was_over(endorsement, @since) {
      @graph.add(row.key(), endorsement)
    }
  }
}

fn was_over(endorsement: Endorsement, at: Moment) -> Bool {
  endorsement.ends_at <= at
    or (endorsement.withdrawn_at is some(withdrawn_at) and withdrawn_at < at)
}
