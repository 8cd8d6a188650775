// Reads from the store the endorsements that a site's chains could use. It goes outward from the
// roots, so that an authority that isn't trusted, or no longer is, can't slow the search down.
part proofs/graphs

import ./chains { Chain, Graph, Link, Query }
import ./endorsements { Endorsement }
import ./state { Endorsements }

// What it means for a site with these roots to accept a chain of stored endorsements.
pub spec fn is_valid(links: [Link], stored: Endorsements, roots: [Text], query: Query) -> Bool {
  chains.follows_rules(links, query)
    and roots.has(links[0].terms.issuer)
    and every link in links { stored.row(link.id) == link.terms }
}

pub spec fn has_chain(stored: Endorsements, roots: [Text], query: Query) -> Bool {
  any links: List<Link> { is_valid(links, stored, roots, query) }
}

// Whether `found` is a valid chain that ends with its earliest link, and that no other outlasts. It
// may be none only if there's no valid chain.
pub spec fn is_best(found: Chain?, stored: Endorsements, roots: [Text], query: Query) -> Bool {
  chain = found else return not has_chain(stored, roots, query)
  is_valid(chain.links, stored, roots, query)
    and chains.ends_exactly_at(chain.links, chain.ends_at)
    and every other: List<Link> {
      if is_valid(other, stored, roots, query) { chains.ends_by(other, chain.ends_at) }
    }
}

pub fn longest_lasting(stored: Endorsements, roots: [Text], person: Str, at: Moment) -> Chain? {
  claim is_best(result, stored, roots, Query { person, at })

  var loader = Loader(stored, roots, since: at)
  loader.search(Query { person, at })
}

// `reached` has every authority that some endorsements lead to, whether or not those are valid.
// `people` has those whose own endorsements have been added to the graph.
pub type Loader {
  pub readonly stored: read Endorsements,
  pub readonly graph: Graph,
  pub readonly since: Moment,
  pub readonly roots: ProofOnly<List<Text>>,
  reached: Set<Text>,
  pub readonly people: Set<Text> = Set(),
}
  claim is_loaded(@graph, @stored, @roots, @since, @reached, @people)

// Leaves out the endorsements that had already ended or been withdrawn at `since`.
pub fn Loader.new(stored: Endorsements, roots: [Text], since: Moment) -> Loader {
  claim identical(result.stored, stored) and result.since == since and result.roots == roots

  var graph = Graph { roots: Set.of(roots) }, reached = Set.of(roots), waiting = copy roots
  while waiting.pop() is some(issuer) {
    invariant has_only_stored(graph, stored)
    invariant every id: Text { graph.roots.has(id) == roots.has(id) }
    invariant every root in roots { reached.has(root) }
    invariant every link: Link {
      if is_live(link, stored, since) and reached.has(link.terms.issuer) {
        waiting.has(link.terms.issuer) or is_followed(link, graph, reached)
      }
    }

    for row in stored.all_with_key(it => it.delegator, issuer) {
      invariant has_only_stored(graph, stored)
      invariant every id: Text { graph.roots.has(id) == roots.has(id) }
      invariant every root in roots { reached.has(root) }
      invariant every link: Link {
        if is_live(link, stored, since) and reached.has(link.terms.issuer) {
          waiting.has(link.terms.issuer)
            or is_followed(link, graph, reached)
            or _rest.rows_left().has(link.id)
        }
      }

      endorsement = row.value()
      if was_over(endorsement, since) { continue }
      if endorsement.subject is :authority(delegation) and not reached.has(delegation.authority) {
        reached.add(delegation.authority)
        waiting.push(delegation.authority)
      }

      graph.add(row.key(), endorsement)
    }
  }

  Loader { stored, graph, since, roots: proof_only(roots), reached }
}

// After this, `graph` has all of this person's chains.
pub fn Loader.add_person(edit self, person: Str) {
  claim identical(@stored, old @stored)
    and @people.has(person)
    and @since == old @since
    and @roots == old @roots

  if @people.has(person) { return }
  for row in @stored.all_with_key(it => it.person, person) {
    invariant is_loaded(@graph, @stored, @roots, @since, @reached, @people)
    invariant every link: Link {
      if is_live(link, @stored, @since)
          and @reached.has(link.terms.issuer)
          and link.terms.subject is :person(name)
          and name == person {
        @graph.has(link) or _rest.rows_left().has(link.id)
      }
    }

    endorsement = row.value()
    if @reached.has(endorsement.issuer) and not was_over(endorsement, @since) {
      @graph.add(row.key(), endorsement)
    }
  }

  @people.add(person)
}

pub fn Loader.search(edit self, query: Query) -> Chain? {
  proved require looks_back_to(query, @since)
  claim identical(@stored, old @stored) and @since == old @since and @roots == old @roots
  claim is_best(result, @stored, @roots, query)

  @add_person(query.person)
  proof same_chains(self, query)
  chains.longest_lasting(@graph, query)
}

fn was_over(endorsement: Endorsement, at: Moment) -> Bool {
  endorsement.ends_at <= at
    or (endorsement.withdrawn_at is some(withdrawn_at) and withdrawn_at < at)
}
