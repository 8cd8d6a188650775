// Why the search is right. Every tail that it keeps is valid and is described by its Reach. And by
// induction on a valid tail's length, the search keeps one that stands in for it.
part of chains

spec fn describes(reach: Reach, links: [Link], query: Query) -> Bool {
  links.size > 0
    and reach.issuer == links[0].terms.issuer
    and reach.length == links.size
    and ends_exactly_at(links, reach.ends_at)
    and reach.shared_size == shared_by(links, query)
}

// The size of the longest prefix that covers the person and all of the links' names.
spec fn shared_by(links: [Link], query: Query) -> Int {
  if links.size <= 1 { return query.person.size }
  min(shared_by(links[1..], query), names.shared_size(query.person, links[0].terms.subject.name()))
}

spec fn is_sound(links: [Link], reach: Reach, graph: Graph, query: Query) -> Bool {
  opaque
  leads_to_person(links, graph, query) and describes(reach, links, query)
}

spec fn all_sound(tails: [Tail], graph: Graph, query: Query) -> Bool {
  every tail in tails { is_sound(tail.links, tail.reach, graph, query) }
}

spec fn has_stand_in(tails: [Tail], reach: Reach) -> Bool {
  any tail in tails { tail.reach.stands_in_for(reach) }
}

// Whether a tail with this reach needn't be added.
spec fn is_settled(tails: [Tail], reach: Reach, query: Query) -> Bool {
  has_stand_in(tails, reach) or is_blocked(reach.issuer, query)
}

spec fn Search.is_for(self, query: Query) -> Bool {
  identical(@screen.bans, query.bans) and @screen.person == query.person and @screen.at == query.at
}

// Each earlier tail is still there, or has given way to a stand-in if it wasn't yet started.
spec fn improves_on(tails: [Tail], earlier: [Tail], started: Int) -> Bool {
  earlier.size <= tails.size and every i in 0..earlier.size {
    tails[i].reach.stands_in_for(earlier[i].reach)
      and (i >= started or tails[i].reach == earlier[i].reach)
  }
}

spec fn has_last_links(tails: [Tail], graph: Graph, query: Query) -> Bool {
  every link in graph.links_for(:person(query.person)) {
    if reach_of_last(link, query) is some(reach) { is_settled(tails, reach, query) }
  }
}

spec fn has_extensions(tails: [Tail], below: Reach, graph: Graph, query: Query) -> Bool {
  every link in graph.links_for(:authority(below.issuer)) {
    if reach_above(link, below, query) is some(reach) { is_settled(tails, reach, query) }
  }
}

spec fn is_finished(tails: [Tail], graph: Graph, query: Query) -> Bool {
  has_last_links(tails, graph, query)
    and every tail in tails { has_extensions(tails, tail.reach, graph, query) }
}

proof fn shared_size_decides(prefix: names.Prefix, links: [Link], graph: Graph, query: Query) {
  require leads_to_person(links, graph, query)
  claim (every link in links { names.covers(prefix, link.terms.subject.name()) })
    == (names.covers(prefix, query.person) and prefix.size <= shared_by(links, query))

  if links.size > 1 {
    shared_size_decides(prefix, links[1..], graph, query)
    names.covers_both(prefix, query.person, links[0].terms.subject.name())
  }
}

proof fn extension_is_sound(link: Link, below: Tail, reach: Reach, graph: Graph, query: Query) {
  require is_sound(below.links, below.reach, graph, query)
  require graph.links_for(:authority(below.reach.issuer)).has(link)
  require reach_above(link, below.reach, query) == reach
  claim is_sound([link] + below.links, reach, graph, query) or is_blocked(reach.issuer, query)

  if link.terms.subject is :authority(delegation) {
    shared_size_decides(delegation.prefix, below.links, graph, query)
  }
}

spec fn is_as_good(reach: Reach, links: [Link], query: Query) -> Bool {
  links.size > 0
    and reach.issuer == links[0].terms.issuer
    and reach.length <= links.size
    and reach.shared_size >= shared_by(links, query)
    and ends_by(links, reach.ends_at)
}

proof fn extension_is_as_good(
  tails: [Tail],
  below: Reach,
  links: [Link],
  graph: Graph,
  query: Query,
) {
  require leads_to_person(links, graph, query), links.size > 1
  require is_as_good(below, links[1..], query), has_extensions(tails, below, graph, query)
  claim any tail in tails { is_as_good(tail.reach, links, query) }

  prove allows(links[0], links[links.size - 1], links.size - 1)

  if links[0].terms.subject is :authority(delegation) {
    shared_size_decides(delegation.prefix, links[1..], graph, query)
  }

  prove graph.links_for(:authority(below.issuer)).has(links[0])
}

proof fn no_tail_is_missed(tails: [Tail], links: [Link], graph: Graph, query: Query) {
  require is_finished(tails, graph, query), leads_to_person(links, graph, query)
  claim any tail in tails { is_as_good(tail.reach, links, query) }

  if links.size > 1 {
    no_tail_is_missed(tails, links[1..], graph, query)
    if tails.first_where(tail => is_as_good(tail.reach, links[1..], query)) is some(below) {
      extension_is_as_good(tails, below.reach, links, graph, query)
    }
  }
}
