// Finds the longest-lasting valid chain from a site's roots to a person.
//
// The search starts at the person and works upward, breadth first. It can't keep just one way down
// from each authority, because a limit higher up may refuse the one that lasts longest and accept
// one with fewer links or narrower names. So it keeps each tail that no other can stand in for.
// That's at most one for each authority, length and part of the person's name.
import ./endorsements { Endorsement, Party }
import ./names

pub data Recorded { id: Text, terms: Endorsement }

// Many candidate chains share a link, so it's frozen to save copying it.
pub type Link = Frozen<Recorded>

// A site's roots, and the links that its chains can be made of.
pub data Graph { roots: Set<Text>, links_to: Map<Party, List<Link>> = Map() }

pub fn Graph.add(edit self, id: Str, take terms: Endorsement) {
  party = terms.subject.party()
  @links_to.get_or_insert(party, []).push(Frozen.of(Recorded { id, terms }))
}

pub data Query { person: Text, at: Moment }

// The links go from the root down to the person.
pub data Chain { links: List<Link>, ends_at: Moment }

// Of the chains that last equally long, this returns one with the fewest links.
pub fn longest_lasting(graph: Graph, query: Query) -> Chain? {
  tails = find_tails(graph, query)
  var best: Chain? = none
  for tail in tails {
    if not graph.roots.has(tail.reach.issuer) { continue }
    if best is some(chain) and chain.ends_at >= tail.reach.ends_at { continue }
    best = Chain { links: tail.links, ends_at: tail.reach.ends_at }
  }

  best
}

// The lower end of a chain. It's valid, except that its first issuer needn't be a root.
data Tail { links: List<Link>, reach: Reach }

// All that a higher link needs to know about a tail. Any prefix above it has to cover the person,
// and such a prefix covers the tail's other names if it has at most `shared_size` bytes.
data Reach { issuer: Text, length: Int, shared_size: Int, ends_at: Moment }

fn Reach.stands_in_for(self, other: Reach) -> Bool {
  @issuer == other.issuer
    and @shared_size == other.shared_size
    and @length <= other.length
    and @ends_at >= other.ends_at
}

fn find_tails(graph: Graph, query: Query) -> List<Tail> {
  var search = Search {}
  if graph.links_to.get(:person(query.person)) is some(links) {
    for link in links {
      if reach_of_last(link, query) is some(reach) { search.offer(link, [], reach) }
    }
  }

  while search.started < search.tails.size {
    tail = copy search.tails[search.started]
    search.started += 1
    links = graph.links_to.get(:authority(tail.reach.issuer)) else continue
    for link in links {
      if reach_above(link, tail.reach, query) is some(reach) {
        search.offer(link, tail.links, reach)
      }
    }
  }

  search.tails
}

// Returns none unless the link can end a chain.
fn reach_of_last(link: Link, query: Query) -> Reach? {
  :person(name) = link.terms.subject else return none
  if not is_usable(link, query) or name != query.person { return none }
  Reach {
    issuer: link.terms.issuer,
    length: 1,
    shared_size: name.size,
    ends_at: link.terms.ends_at,
  }
}

// Returns none unless the link can go on top of a tail with the reach `below`.
fn reach_above(link: Link, below: Reach, query: Query) -> Reach? {
  :authority(delegation) = link.terms.subject else return none
  fits = is_usable(link, query)
    and delegation.authority == below.issuer
    and below.length <= delegation.max_length
    and delegation.prefix.size <= below.shared_size
    and names.covers(delegation.prefix, query.person)
  if not fits { return none }

  Reach {
    issuer: link.terms.issuer,
    length: below.length + 1,
    shared_size: min(below.shared_size, names.shared_size(query.person, delegation.name)),
    ends_at: min(below.ends_at, link.terms.ends_at),
  }
}

fn is_usable(link: Link, query: Query) -> Bool {
  link.terms.starts_at <= query.at < link.terms.ends_at and link.terms.withdrawn_at is none
}

// `tails` is also the queue: the search has begun to extend the first `started` of them. `newest`
// has the position of the last tail that was added for each issuer and shared size.
data Search { tails: List<Tail> = [], started: Size = 0, newest: Map<(Text, Int), Size> = Map() }

// Keeps the tail that has `link` on top of `below`, unless a known one can stand in for it.
fn Search.offer(edit self, link: Link, below: [Link], take reach: Reach) {
  key = (reach.issuer, reach.shared_size)
  if @newest.get(key) is some(at) {
    if @tails[at].reach.stands_in_for(reach) { return }
    if at >= @started and reach.stands_in_for(@tails[at].reach) {
      @tails[at] = Tail { links: [link] + below, reach }
      return
    }
  }

  @newest[key] = @tails.size
  @tails.push(Tail { links: [link] + below, reach })
}
