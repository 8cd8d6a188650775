// Reads from the store the endorsements that a site's chains could use. It goes outward from the
// roots and stops at their limits, so that an authority can't tangle the search for a person whom
// it isn't trusted for.
part proofs/graphs

import ./bans { Bans }
import ./chains { Chain, Graph, Link, Query }
import ./endorsements { Delegation, Endorsement }
import ./names
import ./state { Endorsements }

// What it means for a site with these roots to accept a chain of stored endorsements.
pub spec fn is_valid(links: [Link], stored: Endorsements, roots: [Text], query: Query) -> Bool {
  chains.follows_rules(links, query)
    and roots.has(links[0].terms.issuer)
    and every link in links { stored.row(link.id) == link.terms }
}

pub spec fn has_chain(stored: Endorsements, roots: [Text], query: Query) -> Bool {
  any links: List<Link> { is_valid(links, stored, roots, query) }
}

// Whether `found` is a valid chain that ends with its earliest link, and that no other outlasts. It
// may be none only if there's no valid chain.
pub spec fn is_best(found: Chain?, stored: Endorsements, roots: [Text], query: Query) -> Bool {
  chain = found else return not has_chain(stored, roots, query)
  is_valid(chain.links, stored, roots, query)
    and chains.ends_exactly_at(chain.links, chain.ends_at)
    and every other: List<Link> {
      if is_valid(other, stored, roots, query) { chains.ends_by(other, chain.ends_at) }
    }
}

pub fn longest_lasting(
  stored: Endorsements,
  roots: [Text],
  bans: Bans,
  person: Str,
  at: Moment,
) -> Chain? {
  claim is_best(result, stored, roots, Query { person, at, bans })

  var loader = Loader(stored, roots, since: at)
  loader.search(Query { person, at, bans })
}

// A root's link, and the largest `MaxLength`.
const max_links = 1 + 32

// The graph has all of `person`'s chains. It keeps the delegations that were loaded for earlier
// people, but not their own endorsements, which nobody else needs.
pub type Loader {
  pub readonly stored: read Endorsements,
  pub readonly graph: Graph,
  pub readonly since: Moment,
  pub readonly roots: ProofOnly<List<Text>>,
  frontier: Frontier,
  pub readonly person: Text? = none,
}
  claim is_loaded(@graph, @stored, @since, @frontier)
  claim every id: Text { @graph.roots.has(id) == @roots.has(id) }
  claim @frontier.starts_from(@roots)
  claim if @person is some(person) { has_chains_of(person, @graph, @stored, @roots, @since) }

// Leaves out the endorsements that had already ended or been withdrawn at `since`.
pub fn Loader.new(stored: Endorsements, roots: [Text], since: Moment) -> Loader {
  claim identical(result.stored, stored) and result.since == since and result.roots == roots

  var graph = Graph { roots: Set.of(roots) }, frontier = Frontier {}
  for at, root in roots {
    invariant frontier.starts_from(roots[..at])

    frontier.reach(edit graph, stored, since, root, max_links)
  }

  Loader { stored, graph, since, roots: proof_only(roots), frontier }
}

pub fn Loader.turn_to(edit self, person: Str) {
  claim identical(@stored, old @stored)
    and @person == person
    and @since == old @since
    and @roots == old @roots

  if @person == person { return }
  if @person.take() is some(previous) { @graph.forget(:person(previous)) }
  @frontier.advance_toward(edit @graph, @stored, @since, person)
  for row in @stored.all_with_key(it => it.person, person) {
    invariant is_loaded(@graph, @stored, @since, @frontier)
      and identical(@graph.roots, old @graph.roots)
    invariant every link: Link {
      if is_last_link(link, person, @stored, @since, @frontier) {
        @graph.has(link) or _rest.rows_left().has(link.id)
      }
    }

    endorsement = row.value()
    if @frontier.links_left(endorsement.issuer) > 0 and not was_over(endorsement, @since) {
      @graph.add(row.key(), endorsement)
    }
  }

  proof chains_are_loaded(person, @graph, @stored, @roots, @since, @frontier)
  @person = person
}

pub fn Loader.search(edit self, query: Query) -> Chain? {
  proved require looks_back_to(query, @since)
  claim identical(@stored, old @stored) and @since == old @since and @roots == old @roots
  claim is_best(result, @stored, @roots, query)

  @turn_to(query.person)
  proof same_chains(self, query)
  chains.longest_lasting(@graph, query)
}

// How far the loading has got. `reached` has the most links that a chain may have from each
// authority down. `waiting` has the delegations that haven't been followed, with their lengths cut
// to fit the limits above them.
data Frontier { reached: Map<Text, Int> = Map(), waiting: List<Delegation> = [] }

fn Frontier.links_left(self, authority: Str) -> Int { @reached.get(authority) else 0 }

// Follows every delegation whose prefix covers the person.
fn Frontier.advance_toward(
  edit self,
  edit graph: Graph,
  stored: Endorsements,
  since: Moment,
  person: Str,
) {
  proved require is_loaded(graph, stored, since, self)
  claim is_loaded(graph, stored, since, self) and extends(graph, old graph) and @is_past(old self)
  claim @is_done_for(person)

  var at = 0
  while at < @waiting.size {
    invariant is_loaded(graph, stored, since, self)
      and extends(graph, old graph)
      and @is_past(old self)
    invariant 0 <= at <= @waiting.size and every i in 0..at {
      if names.covers(@waiting[i].prefix, person) { @has_followed(@waiting[i]) }
    }

    if names.covers(@waiting[at].prefix, person) {
      next = copy @waiting[at]
      @reach(edit graph, stored, since, next.authority, next.max_length)
    }

    at += 1
  }

  @waiting.retain(next => not names.covers(next.prefix, person))
}

// Notes that a chain may have this many links from `issuer` down. If that's more than was known,
// and enough for it to endorse authorities, this loads those endorsements.
fn Frontier.reach(
  edit self,
  edit graph: Graph,
  stored: Endorsements,
  since: Moment,
  issuer: Str,
  links: Int,
) {
  proved require is_loaded(graph, stored, since, self)
  claim is_loaded(graph, stored, since, self) and extends(graph, old graph) and @is_past(old self)
  claim @links_left(issuer) >= links and (old @waiting).is_prefix_of(@waiting)

  if links <= @links_left(issuer) { return }
  if links > 1 {
    issued = delegations_by(issuer, stored, since)
    for at, id in issued {
      invariant is_loaded(graph, stored, since, self) and extends(graph, old graph)
      invariant every link: Link {
        if is_live(link, stored, since) and link.terms.issuer == issuer {
          is_noted(link, links, graph, self) or issued[at..].has(link.id)
        }
      }

      endorsement = stored.get(id) else panic("an index only has stored rows")
      if was_over(endorsement, since) { continue }
      if endorsement.subject is :authority(next) {
        cut = Delegation { ..next, max_length: min(next.max_length, links - 1) }
        if not @has_followed(cut) { @waiting.push(cut) }
      }

      if @links_left(issuer) <= 1 { graph.add(id, endorsement) }
    }
  }

  @reached[issuer] = links
}

// Returns their ids, oldest first. No quota limits those that were over before `since`, so this
// doesn't visit them.
fn delegations_by(issuer: Text, stored: Endorsements, since: Moment) -> List<Text> {
  claim every id in result { stored.row(id) is not none }
  claim every id: Text {
    if stored.row(id) is some(row)
        and row.issuer == issuer
        and row.subject is :authority(_)
        and not was_over(row, since) {
      result.has(id)
    }
  }

  stored.all_by(it => it.delegator_until).under(issuer).from((issuer, since)).keys().sorted()
}

fn Frontier.has_followed(self, next: Delegation) -> Bool {
  @links_left(next.authority) >= next.max_length
}

fn was_over(endorsement: Endorsement, at: Moment) -> Bool {
  endorsement.ends_at <= at
    or (endorsement.withdrawn_at is some(withdrawn_at) and withdrawn_at < at)
}
