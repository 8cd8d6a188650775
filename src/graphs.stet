// Reads from the store the endorsements that a site's chains could use. It goes outward from the
// roots, so that what an untrusted authority records never reaches the search.
import ./chains { Graph }
import ./state { State }

// `reached` has every authority that some endorsements lead to, whether or not those are valid.
pub type Loader { pub readonly graph: Graph, reached: Set<Text> }

pub fn Loader.new(state: State, roots: [Text]) -> Loader {
  var graph = Graph { roots: Set.of(roots) }, reached = Set.of(roots), waiting = copy roots
  while waiting.pop() is some(issuer) {
    for row in state.endorsements.all_with_key(it => it.delegator, issuer) {
      endorsement = row.value()
      if endorsement.subject is :authority(delegation) and not reached.has(delegation.authority) {
        reached.add(delegation.authority)
        waiting.push(delegation.authority)
      }

      graph.add(row.key(), endorsement)
    }
  }

  Loader { graph, reached }
}

// After this, `graph` has all of this person's chains. Pass the State that the Loader began with.
pub fn Loader.add_person(edit self, state: State, person: Str) {
  for row in state.endorsements.all_with_key(it => it.person, person) {
    if @reached.has(row.value().issuer) { @graph.add(row.key(), row.value()) }
  }
}
