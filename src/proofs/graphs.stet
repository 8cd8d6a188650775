// Why a loaded graph has the same valid chains as the store. It has only stored endorsements. And
// by induction down a valid chain, each link's issuer is reached with enough links left, so the
// link is loaded.
part of graphs

// Whether the graph has only stored endorsements, and each delegation that a reached authority has
// room to make with an open prefix.
spec fn is_loaded(
  graph: Graph,
  stored: Endorsements,
  since: Moment,
  open: Set<Text>,
  frontier: Frontier,
) -> Bool {
  opaque
  has_only_stored(graph, stored) and every link: Link {
    if frontier.needs(link, stored, since, open) { is_noted(link, graph, frontier) }
  }
}

spec fn has_only_stored(graph: Graph, stored: Endorsements) -> Bool {
  every link: Link {
    if graph.has(link) { stored.row(link.id) == link.terms }
  }
}

spec fn is_live(link: Link, stored: Endorsements, since: Moment) -> Bool {
  stored.row(link.id) == link.terms and not was_over(link.terms, since)
}

// Whether the link is a delegation with one of these prefixes, which its issuer has room to make.
spec fn Frontier.needs(
  self,
  link: Link,
  stored: Endorsements,
  since: Moment,
  prefixes: Set<Text>,
) -> Bool {
  is_live(link, stored, since)
    and @links_left(link.terms.issuer) > 1
    and link.terms.subject is :authority(next)
    and prefixes.has(next.prefix)
}

// Whether a delegation is in the graph, and its subject has been offered the links that it leaves.
spec fn is_noted(link: Link, graph: Graph, frontier: Frontier) -> Bool {
  :authority(next) = link.terms.subject else return true
  left = frontier.links_left(link.terms.issuer)
  graph.has(link) and frontier.most_links(next.authority) >= min(next.max_length, left - 1)
}

spec fn Frontier.offered(self, authority: Text) -> Int {
  max(@links_left(authority), @waiting.get(authority) else 0)
}

spec fn Frontier.most_links(self, authority: Text) -> Int {
  max(@offered(authority), @excluded.get(authority) else 0)
}

spec fn Frontier.has_only_offered_since(self, earlier: Frontier) -> Bool {
  identical(@reached, earlier.reached) and @has_same_exclusions(earlier) and @is_past(earlier)
}

// The issuer and the prefix of a stored delegation that wasn't over before `since`.
spec fn delegation_in(stored: Endorsements, id: Text, since: Moment) -> (Text, Text)? {
  row = try stored.row(id)
  :authority(next) = row.subject else return none
  if was_over(row, since) { none } else { (row.issuer, next.prefix) }
}

spec fn Frontier.has_same_exclusions(self, other: Frontier) -> Bool {
  identical(@excluded, other.excluded) and @summary == other.summary
}

spec fn Frontier.has_true_summary(self, bans: Bans) -> Bool {
  every id: Text {
    if @excluded.has(id) {
      @summary is some(summary) and bans.is_in_summary(id, summary)
    }
  }
}

spec fn Frontier.excludes_only_blocked(self, query: Query) -> Bool {
  every id: Text {
    if @excluded.has(id) { chains.is_blocked(id, query) }
  }
}

// Whether each excluded authority is blocked for this query, so that no valid chain is missing.
pub spec fn Loader.excludes_only_blocked(self, query: Query) -> Bool {
  @frontier.excludes_only_blocked(query)
}

pub spec fn Loader.reads(self, stored: Endorsements, bans: Bans) -> Bool {
  identical(@stored, stored) and identical(@bans, bans)
}

pub spec fn Loader.has_same_source(self, other: Loader) -> Bool {
  identical(@stored, other.stored)
    and identical(@bans, other.bans)
    and @since == other.since
    and @roots == other.roots
}

spec fn extends(graph: Graph, earlier: Graph) -> Bool {
  identical(graph.roots, earlier.roots) and every link: Link {
    if earlier.has(link) { graph.has(link) }
  }
}

spec fn Frontier.starts_from(self, roots: [Text]) -> Bool {
  every id: Text {
    if roots.has(id) { @most_links(id) >= max_links }
  }
}

spec fn Frontier.is_past(self, earlier: Frontier) -> Bool {
  every id: Text { @most_links(id) >= earlier.most_links(id) }
}

spec fn is_open_for(person: Str, stored: Endorsements, since: Moment, open: Set<Text>) -> Bool {
  every link: Link {
    if is_live(link, stored, since) and link.terms.subject is :authority(next) {
      open.has(next.prefix) or not names.covers(next.prefix, person)
    }
  }
}

spec fn is_last_link(
  link: Link,
  person: Str,
  stored: Endorsements,
  since: Moment,
  frontier: Frontier,
) -> Bool {
  is_live(link, stored, since)
    and frontier.links_left(link.terms.issuer) > 0
    and link.terms.subject is :person(name)
    and name == person
}

// Whether the links would be a valid chain if they were all in force, and no issuer is excluded.
spec fn is_candidate(
  links: [Link],
  person: Str,
  stored: Endorsements,
  roots: [Text],
  since: Moment,
  excluded: Map<Text, Int>,
) -> Bool {
  chains.is_connected(links, person)
    and chains.respects_limits(links)
    and roots.has(links[0].terms.issuer)
    and every link in links {
      is_live(link, stored, since) and not excluded.has(link.terms.issuer)
    }
}

spec fn has_chains_of(
  person: Str,
  graph: Graph,
  stored: Endorsements,
  roots: [Text],
  since: Moment,
  excluded: Map<Text, Int>,
) -> Bool {
  every links: List<Link> {
    if is_candidate(links, person, stored, roots, since, excluded) {
      every link in links { graph.has(link) }
    }
  }
}

// Whether the query needs nothing that was over before `since`.
pub spec fn looks_back_to(query: Query, since: Moment) -> Bool {
  since <= (query.ignores_expiries_after else query.at)
    and since <= (query.ignores_withdrawals_from else since)
}

pub proof fn same_chains(loader: Loader, query: Query) {
  require loader.person == query.person, looks_back_to(query, loader.since)
  claim every links: List<Link> {
    if chains.is_valid(links, loader.graph, query) or loader.excludes_only_blocked(query) {
      chains.is_valid(links, loader.graph, query)
        == is_valid(links, loader.stored, loader.roots, query)
    }
  }
}

// A ban counts at every earlier time too, and a later job has more bans that are older than it.
pub proof fn stricter_blocks_as_much(loader: Loader, query: Query, stricter: Query) {
  require loader.excludes_only_blocked(query),
    stricter.person == query.person,
    stricter.at <= query.at
  require identical(stricter.bans, Bans { ..query.bans, before: stricter.bans.before })
  require stricter.bans.before is none
    or (stricter.bans.before is some(later)
      and query.bans.before is some(earlier)
      and earlier <= later)
  claim loader.excludes_only_blocked(stricter)
}

spec fn is_ready(
  person: Str,
  graph: Graph,
  stored: Endorsements,
  roots: [Text],
  since: Moment,
  open: Set<Text>,
  frontier: Frontier,
) -> Bool {
  is_loaded(graph, stored, since, open, frontier)
    and is_open_for(person, stored, since, open)
    and frontier.waiting.is_empty()
    and frontier.starts_from(roots)
}

proof fn chains_are_loaded(
  person: Str,
  graph: Graph,
  stored: Endorsements,
  roots: [Text],
  since: Moment,
  open: Set<Text>,
  frontier: Frontier,
) {
  require is_ready(person, graph, stored, roots, since, open, frontier)
  require every link: Link {
    if is_last_link(link, person, stored, since, frontier) { graph.has(link) }
  }

  claim has_chains_of(person, graph, stored, roots, since, frontier.excluded)

  prove every links: List<Link> {
    if is_candidate(links, person, stored, roots, since, frontier.excluded) {
      every link in links { graph.has(link) }
    }
  } by {
    first_links_are_loaded(
      links.size - 1,
      links,
      person,
      graph,
      stored,
      roots,
      since,
      open,
      frontier,
    )
  }
}

proof fn first_links_are_loaded(
  count: Int,
  links: [Link],
  person: Str,
  graph: Graph,
  stored: Endorsements,
  roots: [Text],
  since: Moment,
  open: Set<Text>,
  frontier: Frontier,
) {
  require is_ready(person, graph, stored, roots, since, open, frontier)
  require is_candidate(links, person, stored, roots, since, frontier.excluded),
    0 <= count < links.size
  claim every i in 0..count { graph.has(links[i]) }
  claim frontier.links_left(links[count].terms.issuer) >= links.size - count

  last = links.size - 1
  if count > 0 {
    first_links_are_loaded(count - 1, links, person, graph, stored, roots, since, open, frontier)
    prove chains.allows(links[count - 1], links[last], last - (count - 1))
  }
}
