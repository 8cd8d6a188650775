// Reads from the store the endorsements that a site's chains could use. It goes outward from the
// roots and stops at their limits and at banned authorities, so that an authority can't tangle the
// search for a person whom it isn't trusted for.
part proofs/graphs

import server/store
import ./bans { Bans, BanSummary }
import ./chains { Chain, Graph, Link, Query }
import ./endorsements { Endorsement }
import ./names
import ./state { Endorsements }

// What it means for a site with these roots to accept a chain of stored endorsements.
pub spec fn is_valid(links: [Link], stored: Endorsements, roots: [Text], query: Query) -> Bool {
  chains.follows_rules(links, query)
    and roots.has(links[0].terms.issuer)
    and every link in links { stored.row(link.id) == link.terms }
}

pub spec fn has_chain(stored: Endorsements, roots: [Text], query: Query) -> Bool {
  any links: List<Link> { is_valid(links, stored, roots, query) }
}

// Whether `found` is a valid chain that ends with its earliest link, and that no other outlasts. It
// may be none only if there's no valid chain.
pub spec fn is_best(found: Chain?, stored: Endorsements, roots: [Text], query: Query) -> Bool {
  chain = found else return not has_chain(stored, roots, query)
  is_valid(chain.links, stored, roots, query)
    and chains.ends_exactly_at(chain.links, chain.ends_at)
    and every other: List<Link> {
      if is_valid(other, stored, roots, query) { chains.ends_by(other, chain.ends_at) }
    }
}

pub fn longest_lasting(
  stored: Endorsements,
  roots: [Text],
  bans: Bans,
  person: Str,
  at: Moment,
) -> Chain? {
  claim is_best(result, stored, roots, Query { person, at, bans })

  var loader = Loader(stored, roots, bans, since: at)
  loader.search(Query { person, at, bans })
}

// A root's link, and the largest `MaxLength`.
const max_links = 1 + 32

// The graph has all of `person`'s chains, except for those through an excluded authority. That's
// one at which the loading stopped, since it was banned for the query at the time. The graph keeps
// the delegations that were loaded for earlier people, but not their own endorsements, which nobody
// else needs.
pub type Loader {
  pub readonly stored: read Endorsements,
  pub readonly bans: Bans,  // Its queries may heed just the older ones.
  pub readonly graph: Graph,
  pub readonly since: Moment,
  pub readonly roots: ProofOnly<List<Text>>,
  frontier: Frontier,
  open: Set<Text> = Set(),  // the prefixes that the people so far have needed
  pub readonly person: Text? = none,
}
  claim is_loaded(@graph, @stored, @since, @open, @frontier)
  claim every id: Text { @graph.roots.has(id) == @roots.has(id) }
  claim @frontier.starts_from(@roots) and @frontier.has_true_summary(@bans)
  claim if @person is some(person) {
    has_chains_of(person, @graph, @stored, @roots, @since, @frontier.excluded)
  }

// Leaves out the endorsements that had already ended or been withdrawn at `since`.
pub fn Loader.new(stored: Endorsements, roots: [Text], bans: Bans, since: Moment) -> Loader {
  from stored, bans
  claim identical(result.bans, bans)
  claim identical(result.stored, stored) and result.since == since and result.roots == roots

  var frontier = Frontier {}
  for root in roots { frontier.offer(root, max_links) }

  graph = Graph { roots: Set.of(roots) }
  Loader { stored, bans, graph, since, roots: proof_only(roots), frontier }
}

// Loads all of the chains that are valid for the query, letting excluded authorities back in if
// their bans may not count for it.
pub fn Loader.load_all_chains(edit self, query: Query) {
  proved require @bans.has_same_site(query.bans)
  claim @has_same_source(old self) and @person == query.person and @excludes_only_blocked(query)

  if not @can_keep_exclusions(query) {
    @drop_person()
    @frontier.readmit()
  }

  @load_keeping_exclusions(query)
}

// Whether the bans for which authorities were excluded all count for this query too. It's a quick
// test, so it may say no when other bans would do instead.
pub fn Loader.can_keep_exclusions(self, query: Query) -> Bool {
  proved require @bans.has_same_site(query.bans)
  claim if result { @excludes_only_blocked(query) }

  summary = @frontier.summary else return true
  query.bans.counts_all_of(summary, query.at)
}

// Loads the person's chains, except for those through an authority that's already excluded.
pub fn Loader.load_keeping_exclusions(edit self, query: Query) {
  proved require @bans.has_same_site(query.bans)
  claim @has_same_source(old self) and @person == query.person
  claim if (old self).excludes_only_blocked(query) { @excludes_only_blocked(query) }

  person = query.person
  if @person == person { return }
  @drop_person()

  // Advancing first is only for speed. It reaches the roots while they have nothing to load, so
  // that their delegations can then be looked up by prefix.
  @frontier.advance(edit @graph, @stored, @since, @open, query)
  @frontier.open_prefixes(edit @graph, @stored, @since, edit @open, person)
  @frontier.advance(edit @graph, @stored, @since, @open, query)
  for row in @stored.all_with_key(it => it.person, person) {
    invariant is_loaded(@graph, @stored, @since, @open, @frontier)
      and identical(@graph.roots, old @graph.roots)
    invariant every link: Link {
      if is_last_link(link, person, @stored, @since, @frontier) {
        @graph.has(link) or _rest.rows_left().has(link.id)
      }
    }

    endorsement = row.value()
    if @frontier.links_left(endorsement.issuer) > 0 and not was_over(endorsement, @since) {
      @graph.add(row.key(), endorsement)
    }
  }

  proof chains_are_loaded(person, @graph, @stored, @roots, @since, @open, @frontier)
  @person = person
}

fn Loader.drop_person(edit self) {
  claim @has_same_source(old self) and @person is none and identical(@frontier, old @frontier)

  if @person.take() is some(previous) { @graph.forget(:person(previous)) }
}

pub fn Loader.search(edit self, query: Query) -> Chain? {
  proved require looks_back_to(query, @since) and @bans.has_same_site(query.bans)
  claim @has_same_source(old self) and is_best(result, @stored, @roots, query)

  @load_all_chains(query)
  proof same_chains(self, query)
  chains.longest_lasting(@graph, query)
}

// How far the loading has got. The graph has each delegation that a reached authority has room to
// make, if its prefix is open.
data Frontier {
  reached: Map<Text, Int> = Map(),  // the most links that a chain may have from each authority down
  waiting: Map<Text, Int> = Map(),  // the same, for those that have yet to be reached with so many
  excluded: Map<Text, Int> = Map(),  // and for those that were excluded for being banned
  summary: BanSummary? = none,  // There may be thousands of their bans, so this sums them up.
  issued: Int = 0,  // how many delegations the reached authorities have made, with any prefix
}

fn Frontier.links_left(self, authority: Str) -> Int { @reached.get(authority) else 0 }

// Has `authority` wait to be reached with this many links, if that's more than it has.
fn Frontier.offer(edit self, authority: Str, links: Int) {
  claim identical(self, Frontier { ..old self, waiting: @waiting })
  claim every id: Text {
    @offered(id)
      == if id == authority { max((old self).offered(id), links) } else { (old self).offered(id) }
  }

  if links > max(@links_left(authority), @waiting.get(authority) else 0) {
    @waiting[authority] = links
  }
}

// Puts the excluded authorities back on the waiting list.
fn Frontier.readmit(edit self) {
  claim identical(@reached, old @reached)
  claim @is_past(old self) and @excluded.is_empty()

  excluded = copy @excluded
  for authority, links in excluded {
    invariant every id, most in excluded { _rest.has(id) or @offered(id) >= most }

    @offer(authority, links)
  }

  @excluded.clear()
  @summary = none
}

// Reaches every authority that's waiting, unless the query's bans shut it out. Those with the most
// links go first, so that none is reached twice.
fn Frontier.advance(
  edit self,
  edit graph: Graph,
  stored: Endorsements,
  since: Moment,
  open: Set<Text>,
  query: Query,
) {
  proved require is_loaded(graph, stored, since, open, self) and @has_true_summary(query.bans)
  claim is_loaded(graph, stored, since, open, self)
    and extends(graph, old graph)
    and @is_past(old self)
  claim @waiting.is_empty()
  claim @has_true_summary(query.bans)
    and if (old self).excludes_only_blocked(query) { @excludes_only_blocked(query) }

  while @waiting.values().max() is some(most) {
    invariant is_loaded(graph, stored, since, open, self) and extends(graph, old graph)
    invariant @is_past(old self)
    invariant @has_true_summary(query.bans)
      and if (old self).excludes_only_blocked(query) { @excludes_only_blocked(query) }

    for authority in @waiting.filter((_, links) => links == most).keys() {
      invariant is_loaded(graph, stored, since, open, self) and extends(graph, old graph)
      invariant @is_past(old self)
      invariant @has_true_summary(query.bans)
        and if (old self).excludes_only_blocked(query) { @excludes_only_blocked(query) }

      if query.bans.summary_of_ban_on(authority, query.at) is some(summary) {
        @summary = summary.joined(@summary else summary)
        @excluded[authority] = max(most, @excluded.get(authority) else 0)
      } else {
        @reach(edit graph, stored, since, open, authority, most)
      }

      if @waiting.get(authority) == most { @waiting.swap_remove(authority) }
    }
  }
}

// Notes that a chain may have this many links from `issuer` down. If that's enough for it to
// endorse authorities, this loads those of its delegations whose prefixes are open.
fn Frontier.reach(
  edit self,
  edit graph: Graph,
  stored: Endorsements,
  since: Moment,
  open: Set<Text>,
  issuer: Str,
  links: Int,
) {
  proved require is_loaded(graph, stored, since, open, self)
  claim is_loaded(graph, stored, since, open, self)
    and extends(graph, old graph)
    and @is_past(old self)
  claim @has_same_exclusions(old self) and @links_left(issuer) >= links

  had = @links_left(issuer)
  if links <= had { return }
  @reached[issuer] = links
  if links <= 1 { return }

  // It may have been reached before with fewer links, and then its delegations are already loaded.
  are_new = had <= 1
  if open.is_empty() {
    // None of them can be needed yet, so they're counted without being read.
    if are_new { @issued += rows_by(issuer, stored, since).count() }
  } else {
    ids = ids_by(issuer, stored, since).sorted()
    if are_new { @issued += ids.size }
    @load_delegations(edit graph, stored, since, ids, open, are_new)
  }
}

// Loads the reached authorities' delegations whose prefixes cover the person.
fn Frontier.open_prefixes(
  edit self,
  edit graph: Graph,
  stored: Endorsements,
  since: Moment,
  edit open: Set<Text>,
  person: Str,
) {
  proved require is_loaded(graph, stored, since, open, self)
  claim is_loaded(graph, stored, since, open, self)
    and extends(graph, old graph)
    and @is_past(old self)
  claim is_open_for(person, stored, since, open) and @has_same_exclusions(old self)

  prefixes = names.covering_prefixes(person)
    .filter(prefix => not open.has(prefix) and is_in_use(prefix, stored, since))
  if prefixes.is_empty() { return }
  ids = @delegations_with(prefixes, stored, since)
  @load_delegations(edit graph, stored, since, ids, Set.of(prefixes), are_new: true)
  open.extend(prefixes)
}

// Goes through those of `ids` that have one of the prefixes, and whose issuers have room for them.
// It offers each one's subject the links that are left, and adds it to the graph if they're new.
fn Frontier.load_delegations(
  edit self,
  edit graph: Graph,
  stored: Endorsements,
  since: Moment,
  ids: [Text],
  prefixes: Set<Text>,
  are_new: Bool,
) {
  proved require has_only_stored(graph, stored)
  claim has_only_stored(graph, stored)
    and extends(graph, old graph)
    and @has_only_offered_since(old self)
  claim every link: Link {
    if @needs(link, stored, since, prefixes)
        and ids.has(link.id)
        and (are_new or (old graph).has(link)) {
      is_noted(link, graph, self)
    }
  }

  for id in ids {
    invariant has_only_stored(graph, stored) and extends(graph, old graph)

    endorsement = stored.get(id) else panic("an index only has stored rows")
    :authority(next) = endorsement.subject else continue
    if was_over(endorsement, since) or not prefixes.has(next.prefix) { continue }
    links = @links_left(endorsement.issuer)
    if links <= 1 { continue }
    @offer(next.authority, min(next.max_length, links - 1))
    if are_new { graph.add(id, endorsement) }
  }
}

// Returns ids, oldest first, among which are the reached authorities' delegations with these
// prefixes. Anyone can use a prefix, so they're found by issuer if that gives fewer.
fn Frontier.delegations_with(
  self,
  prefixes: [Text],
  stored: Endorsements,
  since: Moment,
) -> List<Text> {
  claim every id: Text {
    if delegation_in(stored, id, since) is some((issuer, prefix))
        and @links_left(issuer) > 1
        and prefixes.has(prefix) {
      result.has(id)
    }
  }

  var ids = List<Text>()
  if prefixes.sum(prefix => rows_with(prefix, stored, since).count()) <= @issued {
    for prefix in prefixes { ids.append(ids_with(prefix, stored, since)) }
  } else {
    for issuer, links in @reached {
      invariant every id: Text {
        if delegation_in(stored, id, since) is some((its, _)) and @links_left(its) > 1 {
          ids.has(id) or _rest.has(its)
        }
      }

      if links > 1 { ids.append(ids_by(issuer, stored, since)) }
    }
  }

  ids.sorted()
}

fn is_in_use(prefix: Text, stored: Endorsements, since: Moment) -> Bool {
  claim every id: Text {
    if delegation_in(stored, id, since)?.1 == prefix { result }
  }

  for _ in rows_with(prefix, stored, since) { return true }
  false
}

type ByEnd = store.Iter<Text, Endorsement, store.InMemory, store.ByIndex<(Text, Moment)>>

// The delegations with this prefix. No quota limits those that were over before `since`, so neither
// this range nor the next visits them.
fn rows_with(prefix: Text, stored: Endorsements, since: Moment) -> ByEnd {
  from stored
  claim not result.has_started and not result.plan.is_limited
  claim every id: Text {
    if delegation_in(stored, id, since)?.1 == prefix { result.rows_left().has(id) }
  }

  stored.all_by(it => it.prefix_until).under(prefix).from((prefix, since))
}

fn ids_with(prefix: Text, stored: Endorsements, since: Moment) -> List<Text> {
  claim every id: Text {
    if delegation_in(stored, id, since)?.1 == prefix { result.has(id) }
  }

  rows_with(prefix, stored, since).keys()
}

// The delegations that this authority has made.
fn rows_by(issuer: Text, stored: Endorsements, since: Moment) -> ByEnd {
  from stored

  stored.all_by(it => it.delegator_until).under(issuer).from((issuer, since))
}

fn ids_by(issuer: Text, stored: Endorsements, since: Moment) -> List<Text> {
  claim every id: Text {
    if delegation_in(stored, id, since)?.0 == issuer { result.has(id) }
  }

  rows_by(issuer, stored, since).keys()
}

fn was_over(endorsement: Endorsement, at: Moment) -> Bool {
  endorsement.ends_at <= at
    or (endorsement.withdrawn_at is some(withdrawn_at) and withdrawn_at < at)
}
