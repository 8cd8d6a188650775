// Finds the longest-lasting valid chain from a site's roots to a person.
//
// The search starts at the person and works upward, breadth first. It can't keep just one way down
// from each authority, because a limit higher up may refuse the one that lasts longest and accept
// one with fewer links or narrower names. So it keeps each tail that no other can stand in for.
// That's at most one for each authority, length and part of the person's name.
part proofs/chains

import ./bans { Bans, Screen }
import ./endorsements { Endorsement, Party }
import ./names

pub data Recorded { id: Text, terms: Endorsement }

// Many candidate chains share a link, so it's frozen to save copying it.
pub type Link = Frozen<Recorded>

// A site's roots, and the links that its chains can be made of.
pub data Graph { roots: Set<Text>, links_to: Map<Party, List<Link>> = Map() }

pub fn Graph.add(edit self, id: Str, take terms: Endorsement) {
  claim identical(@roots, old @roots)
  claim @has(Frozen.of(Recorded { id, terms }))
  claim every link: Link {
    @has(link) == ((old self).has(link) or (link.id == id and link.terms == terms))
  }

  party = terms.subject.party()
  @links_to.get_or_insert(party, []).push(Frozen.of(Recorded { id, terms }))
}

pub fn Graph.forget(edit self, party: Party) {
  claim identical(@roots, old @roots)
  claim every link: Link {
    @has(link) == ((old self).has(link) and link.terms.subject.party() != party)
  }

  @links_to.swap_remove(party)
}

pub fn Graph.links_for(self, party: Party) -> [Link] { @links_to.get(party) else [] }

// The last two fields ask what would have been, in order to explain a lost chain. Never set them to
// decide whether someone is trusted.
pub data Query {
  person: Text,
  at: Moment,
  bans: Bans,
  ignores_withdrawals_from: Moment? = none,
  ignores_expiries_after: Moment? = none,
}

// The links go from the root down to the person.
pub data Chain { links: List<Link>, ends_at: Moment }

// What it means for a site to accept a chain.
pub spec fn is_valid(links: [Link], graph: Graph, query: Query) -> Bool {
  leads_to_person(links, graph, query) and graph.roots.has(links[0].terms.issuer)
}

spec fn leads_to_person(links: [Link], graph: Graph, query: Query) -> Bool {
  follows_rules(links, query) and every link in links { graph.has(link) }
}

// What a chain's links have to be, wherever they're kept and whoever the roots are.
pub spec fn follows_rules(links: [Link], query: Query) -> Bool {
  is_connected(links, query.person) and respects_limits(links) and every link in links {
    is_in_force(link, query) and not is_blocked(link.terms.issuer, query)
  }
}

pub spec fn is_blocked(issuer: Str, query: Query) -> Bool {
  query.bans.any_blocks(query.person, issuer, query.at)
}

pub fn is_unblocked(links: [Link], query: Query) -> Bool {
  claim result == every link in links { not is_blocked(link.terms.issuer, query) }

  var screen = Screen(query.bans, query.person, query.at)
  for link in links {
    if screen.blocks(link.terms.issuer) { return false }
  }

  true
}

pub spec fn Graph.has(self, link: Link) -> Bool { @links_for(link.terms.subject.party()).has(link) }

pub spec fn is_in_force(link: Link, query: Query) -> Bool {
  link.terms.starts_at <= query.at
    and (query.ignores_expiries_after else query.at) < link.terms.ends_at
    and if link.terms.withdrawn_at is some(withdrawn_at) {
      query.ignores_withdrawals_from is some(from) and from <= withdrawn_at
    } else {
      true
    }
}

// Each link endorses the next one's issuer, and the last endorses the person.
pub spec fn is_connected(links: [Link], person: Str) -> Bool {
  links.size > 0
    and links[links.size - 1].terms.subject is :person(name)
    and name == person
    and every i in 1..links.size {
      links[i - 1].terms.subject is :authority(above) and above.authority == links[i].terms.issuer
    }
}

pub spec fn respects_limits(links: [Link]) -> Bool {
  every lower in 0..links.size {
    every upper in 0..lower { allows(links[upper], links[lower], lower - upper) }
  }
}

pub spec fn allows(upper: Link, lower: Link, distance: Int) -> Bool {
  upper.terms.subject is :authority(limits)
    and distance <= limits.max_length
    and names.covers(limits.prefix, lower.terms.subject.name())
}

pub spec fn ends_by(links: [Link], moment: Moment) -> Bool {
  any link in links { link.terms.ends_at <= moment }
}

pub spec fn ends_exactly_at(links: [Link], moment: Moment) -> Bool {
  ends_by(links, moment) and every link in links { link.terms.ends_at >= moment }
}

// Of the chains that last equally long, this returns one with the fewest links.
pub fn longest_lasting(graph: Graph, query: Query) -> Chain? {
  claim if result is some(chain) { is_valid(chain.links, graph, query) }
  claim if result is some(chain) { ends_exactly_at(chain.links, chain.ends_at) }

  // If there's a valid chain then one is found, and it lasts at least as long.
  claim every other: List<Link> {
    if is_valid(other, graph, query) { result is some(chain) and ends_by(other, chain.ends_at) }
  }

  longest_ending_in(graph.links_for(:person(query.person)), graph, query)
}

// Whether `links` are some of the person's own endorsements, including all that are in force.
pub spec fn are_last_links(links: [Link], graph: Graph, query: Query) -> Bool {
  own = graph.links_for(:person(query.person))
  (every link in links { own.has(link) }) and every link in own {
    if is_in_force(link, query) { links.has(link) }
  }
}

// Like `longest_lasting`, for a caller who can spare it the person's other endorsements.
pub fn longest_ending_in(last_links: [Link], graph: Graph, query: Query) -> Chain? {
  proved require are_last_links(last_links, graph, query)
  claim if result is some(chain) { is_valid(chain.links, graph, query) }
  claim if result is some(chain) { ends_exactly_at(chain.links, chain.ends_at) }
  claim every other: List<Link> {
    if is_valid(other, graph, query) { result is some(chain) and ends_by(other, chain.ends_at) }
  }

  tails = find_tails(last_links, graph, query)
  prove every other: List<Link> {
    if is_valid(other, graph, query) {
      any tail in tails { is_as_good(tail.reach, other, query) }
    }
  } by {
    no_tail_is_missed(tails, other, graph, query)
  }

  var best: Chain? = none
  for at, tail in tails {
    invariant every seen in tails[..at] {
      if graph.roots.has(seen.reach.issuer) {
        best is some(chain) and chain.ends_at >= seen.reach.ends_at
      }
    }

    if not graph.roots.has(tail.reach.issuer) { continue }
    if best is some(chain) and chain.ends_at >= tail.reach.ends_at { continue }
    best = Chain { links: tail.links, ends_at: tail.reach.ends_at }
  }

  best
}

// Whether there's no chain from the end of `found` up to `query.at`, or from `since` if it's none.
pub spec fn is_most_recent(found: Chain?, graph: Graph, query: Query, since: Moment) -> Bool {
  has_none_later = every later: Moment {
    if (found?.ends_at else since) <= later <= query.at { not has_chain(graph, query, later) }
  }

  chain = found else return has_none_later
  has_none_later and ends_exactly_at(chain.links, chain.ends_at) and any at: Moment {
    since <= at <= query.at and is_valid(chain.links, graph, Query { ..query, at })
  }
}

// Returns the longest-lasting chain of the latest moment that has one, from `since` to `query.at`.
pub fn most_recent(graph: Graph, query: Query, since: Moment) -> Chain? {
  proved require query.ignores_expiries_after is none
  claim is_most_recent(result, graph, query, since)

  var at = query.at
  while at >= since {
    invariant at <= query.at
    invariant every later: Moment {
      if at < later <= query.at { not has_chain(graph, query, later) }
    }

    // No chain that had begun by `at` outlasts this one. But its links may never have overlapped,
    // or it may have ended before a ban on it did.
    lenient = Query { ..query, at, ignores_expiries_after: since }
    prove every earlier: Moment {
      every links: List<Link> {
        if since <= earlier <= at and is_valid(links, graph, Query { ..query, at: earlier }) {
          is_valid(links, graph, lenient)
        }
      }
    }

    chain = try longest_lasting(graph, lenient)
    at = min(at, chain.ends_at - 1us)
    if chain.links.all(link => link.terms.starts_at <= at)
        and is_unblocked(chain.links, Query { ..query, at }) {
      prove is_valid(chain.links, graph, Query { ..query, at })
      return chain
    }
  }

  none
}

// The lower end of a chain. It's valid, except that its first issuer needn't be a root.
data Tail { links: List<Link>, reach: Reach }

// All that a higher link needs to know about a tail. Any prefix above it has to cover the person,
// and such a prefix covers the tail's other names if it has at most `shared_size` bytes.
data Reach { issuer: Text, length: Int, shared_size: Int, ends_at: Moment }

fn Reach.stands_in_for(self, other: Reach) -> Bool {
  @issuer == other.issuer
    and @shared_size >= other.shared_size
    and @length <= other.length
    and @ends_at >= other.ends_at
}

fn find_tails(last_links: [Link], graph: Graph, query: Query) -> List<Tail> {
  proved require are_last_links(last_links, graph, query)
  claim all_sound(result, graph, query) and is_finished(result, graph, query)

  var search = Search(last_links, graph, query)
  while search.started < search.tails.size {
    // Each tail is valid, and each way to begin one or to extend a started one has been tried.
    invariant all_sound(search.tails, graph, query) and has_last_links(search.tails, graph, query)
    invariant every i in 0..search.started {
      has_extensions(search.tails, search.tails[i].reach, graph, query)
    }

    search.extend_next(graph, query)
  }

  search.tails
}

// Returns none unless the link can end a chain.
fn reach_of_last(link: Link, query: Query) -> Reach? {
  :person(name) = link.terms.subject else return none
  if not is_usable(link, query) or name != query.person { return none }
  Reach {
    issuer: link.terms.issuer,
    length: 1,
    shared_size: name.size,
    ends_at: link.terms.ends_at,
  }
}

// Returns none unless the link can go on top of a tail with the reach `below`.
fn reach_above(link: Link, below: Reach, query: Query) -> Reach? {
  :authority(delegation) = link.terms.subject else return none
  fits = is_usable(link, query)
    and delegation.authority == below.issuer
    and below.length <= delegation.max_length
    and delegation.prefix.size <= below.shared_size
    and names.covers(delegation.prefix, query.person)
  if not fits { return none }

  Reach {
    issuer: link.terms.issuer,
    length: below.length + 1,
    shared_size: min(below.shared_size, names.shared_size(query.person, delegation.name)),
    ends_at: min(below.ends_at, link.terms.ends_at),
  }
}

fn is_usable(link: Link, query: Query) -> Bool {
  if query.at < link.terms.starts_at { return false }
  if (query.ignores_expiries_after else query.at) >= link.terms.ends_at { return false }
  withdrawn_at = link.terms.withdrawn_at else return true
  query.ignores_withdrawals_from is some(from) and withdrawn_at >= from
}

// `tails` is also the queue: the search has begun to extend the first `started` of them. `newest`
// has the position of the last tail that was added for each issuer and shared size.
data Search {
  screen: Screen,
  tails: List<Tail> = [],
  started: Size = 0,
  newest: Map<Text, Map<Int, Size>> = Map(),
}

// Begins with the person's own endorsements.
fn Search.new(links: [Link], graph: Graph, query: Query) -> Search {
  proved require are_last_links(links, graph, query)
  claim result.started == 0 and result.is_for(query)
  claim all_sound(result.tails, graph, query) and has_last_links(result.tails, graph, query)

  var search = Search { screen: Screen(query.bans, query.person, query.at) }
  for at, link in links {
    invariant search.is_for(query) and search.started == 0 and all_sound(search.tails, graph, query)
    invariant every done in links[..at] {
      if reach_of_last(done, query) is some(reach) { is_settled(search.tails, reach, query) }
    }

    reach = reach_of_last(link, query) else continue
    search.offer(link, [], reach)
  }

  search
}

// Tries each link that could go on top of the next tail in the queue.
fn Search.extend_next(edit self, graph: Graph, query: Query) {
  proved require @is_for(query) and @started < @tails.size and all_sound(@tails, graph, query)
  claim @is_for(query) and @started == old @started + 1 and all_sound(@tails, graph, query)
  claim improves_on(@tails, old @tails, @started)
  claim has_extensions(@tails, (old @tails)[old @started].reach, graph, query)

  below = copy @tails[@started]
  @started += 1
  links = graph.links_for(:authority(below.reach.issuer))
  for at, link in links {
    invariant every done in links[..at] {
      if reach_above(done, below.reach, query) is some(reach) { is_settled(@tails, reach, query) }
    }

    reach = reach_above(link, below.reach, query) else continue
    proof extension_is_sound(link, below, reach, graph, query)
    @offer(link, below.links, reach)
  }
}

// Keeps the tail that has `link` on top of `below`, unless a known one can stand in for it or a ban
// blocks it.
fn Search.offer(edit self, link: Link, below: [Link], reach: Reach) {
  claim @started == old @started and improves_on(@tails, old @tails, @started)
  spec is_banned =
    (old @screen).bans.any_blocks((old @screen).person, reach.issuer, (old @screen).at)
  claim @screen.has_same_view(old @screen)
  claim has_stand_in(@tails, reach) or is_banned
  claim every i, tail in @tails {
    (old @tails).get(i) == tail
      or (tail.links == [link] + below and tail.reach == reach and not is_banned)
  }

  edit rivals = @newest.get_or_insert(reach.issuer, Map())
  for _, at in rivals {
    if @tails[at].reach.stands_in_for(reach) { return }
  }

  if @screen.blocks(reach.issuer) { return }
  tail = Tail { links: [link] + below, reach }
  if rivals.get(reach.shared_size) is some(at)
      and at >= @started
      and reach.stands_in_for(@tails[at].reach) {
    @tails[at] = tail
  } else {
    rivals[reach.shared_size] = @tails.size
    @tails.push(tail)
  }
}

pub spec fn has_chain(graph: Graph, query: Query, at: Moment) -> Bool {
  any links: List<Link> { is_valid(links, graph, Query { ..query, at }) }
}
