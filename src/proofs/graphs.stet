// Why a loaded graph has the same valid chains as the store. It has only stored endorsements. And
// by induction down a valid chain, each link's issuer is reached, so the link is loaded.
part of graphs

// Whether the graph has all that a Loader should have read of these endorsements, and nothing else.
spec fn is_loaded(
  graph: Graph,
  stored: Endorsements,
  roots: [Text],
  since: Moment,
  reached: Set<Text>,
  people: Set<Text>,
) -> Bool {
  opaque
  has_only_stored(graph, stored)
    and (every id: Text { graph.roots.has(id) == roots.has(id) })
    and (every root in roots { reached.has(root) })
    and every link: Link {
      if is_live(link, stored, since) and reached.has(link.terms.issuer) {
        is_followed(link, graph, reached)
          and (graph.has(link) or not (link.terms.subject is :person(name) and people.has(name)))
      }
    }
}

spec fn has_only_stored(graph: Graph, stored: Endorsements) -> Bool {
  every link: Link {
    if graph.has(link) { stored.row(link.id) == link.terms }
  }
}

spec fn is_live(link: Link, stored: Endorsements, since: Moment) -> Bool {
  stored.row(link.id) == link.terms and not was_over(link.terms, since)
}

spec fn is_followed(link: Link, graph: Graph, reached: Set<Text>) -> Bool {
  :authority(delegation) = link.terms.subject else return true
  graph.has(link) and reached.has(delegation.authority)
}

// Whether the query needs nothing that was over before `since`.
pub spec fn looks_back_to(query: Query, since: Moment) -> Bool {
  since <= (query.ignores_expiries_after else query.at)
    and since <= (query.ignores_withdrawals_from else since)
}

pub proof fn same_chains(loader: Loader, query: Query) {
  require loader.people.has(query.person), looks_back_to(query, loader.since)
  claim every links: List<Link> {
    chains.is_valid(links, loader.graph, query)
      == is_valid(links, loader.stored, loader.roots, query)
  }

  prove every links: List<Link> {
    if is_valid(links, loader.stored, loader.roots, query) {
      chains.is_valid(links, loader.graph, query)
    }
  } by {
    first_links_are_loaded(links.size, links, loader, query)
  }
}

proof fn first_links_are_loaded(count: Int, links: [Link], loader: Loader, query: Query) {
  require loader.people.has(query.person), looks_back_to(query, loader.since)
  require is_valid(links, loader.stored, loader.roots, query), 0 <= count <= links.size
  claim every i in 0..count { loader.graph.has(links[i]) }
  claim count == links.size or loader.reached.has(links[count].terms.issuer)

  if count > 0 { first_links_are_loaded(count - 1, links, loader, query) }
}
