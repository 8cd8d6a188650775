// What a `Why` has to say, and why mending what it names gives the person a chain.
part of refusals

// Whether `why` has the first cause that fits, and names the right things.
pub spec fn is_right(
  why: Why,
  stored: Endorsements,
  roots: [Text],
  bans: Bans,
  person: Text,
  at: Moment,
) -> Bool {
  unbanned = Query { person, at, bans: no_bans() }
  lenient = counting_lapses(bans, person, at)
  is_not_ban = why.bans.is_empty() and not graphs.has_chain(stored, roots, unbanned)
  match why.cause {
    :ban => why.endorsements.is_empty() and why.bans.is_sorted() and any chain: Chain {
      graphs.is_best(chain, stored, roots, unbanned) and every id: Text {
        why.bans.has(id) == bans.blocks_chain(id, person, chain.links, at)
      }
    }
    :lapsed => is_not_ban and any chain: Chain {
      graphs.is_best(chain, stored, roots, lenient)
        and why.endorsements
          == chain.links.filter(link => has_lapsed(link, at)).map(link => link.id)
    }
    :other =>
      is_not_ban and why.endorsements.is_empty() and not graphs.has_chain(stored, roots, lenient)
  }
}

// The code and `is_right` share two helpers, so this says which links they name and count.
pub proof fn lapses_count_for_30_days(link: Link, bans: Bans, person: Text, at: Moment) {
  claim if has_lapsed(link, at) { not chains.is_in_force(link, Query { person, at, bans }) }
  claim chains.is_in_force(link, counting_lapses(bans, person, at))
    == (link.terms.starts_at <= at
      and link.terms.ends_at > at - 720h
      and not (link.terms.withdrawn_at is some(withdrawn_at) and withdrawn_at <= at - 720h))
}

// `left` has none of the bans that are named, and no new ones.
pub proof fn lifting_gives_a_chain(
  why: Why,
  stored: Endorsements,
  roots: [Text],
  bans: Bans,
  left: Bans,
  person: Text,
  at: Moment,
) {
  require why.cause is :ban, is_right(why, stored, roots, bans, person, at)
  require every id: Text {
    if left.in_force(id, at) is not none {
      left.in_force(id, at) == bans.in_force(id, at) and not why.bans.has(id)
    }
  }

  claim graphs.has_chain(stored, roots, Query { person, at, bans: left })
}

// Whether `after` has all of `before`, and a fresh issue that covers `at` of each of `ids`.
spec fn has_renewals(after: Endorsements, before: Endorsements, ids: [Text], at: Moment) -> Bool {
  every id: Text {
    if before.row(id) is some(terms) {
      after.row(id) == terms
        and (not ids.has(id) or any fresh: Link { can_replace(fresh, terms, after, at) })
    }
  }
}

spec fn can_replace(fresh: Link, terms: Endorsement, stored: Endorsements, at: Moment) -> Bool {
  stored.row(fresh.id) == fresh.terms
    and fresh.terms.issuer == terms.issuer
    and fresh.terms.subject == terms.subject
    and fresh.terms.starts_at <= at < fresh.terms.ends_at
    and fresh.terms.withdrawn_at is none
}

pub proof fn renewing_gives_a_chain(
  why: Why,
  before: Endorsements,
  after: Endorsements,
  roots: [Text],
  bans: Bans,
  person: Text,
  at: Moment,
) {
  require why.cause is :lapsed, is_right(why, before, roots, bans, person, at)
  require has_renewals(after, before, why.endorsements, at)
  claim graphs.has_chain(after, roots, Query { person, at, bans })

  prove every links: List<Link> {
    if graphs.is_valid(links, before, roots, counting_lapses(bans, person, at))
        and why.endorsements == links.filter(link => has_lapsed(link, at)).map(link => link.id) {
      graphs.has_chain(after, roots, Query { person, at, bans })
    }
  } by {
    all_are_replaced(links, after, at)
    prove every renewed: List<Link> {
      if can_replace_all(renewed, links, after, at) {
        graphs.is_valid(renewed, after, roots, Query { person, at, bans })
      }
    } by {
      replacements_follow_rules(renewed, links, after, bans, person, at)
    }
  }
}

spec fn can_replace_all(renewed: [Link], links: [Link], stored: Endorsements, at: Moment) -> Bool {
  renewed.size == links.size
    and every i in 0..links.size { can_replace(renewed[i], links[i].terms, stored, at) }
}

proof fn replacements_follow_rules(
  renewed: [Link],
  links: [Link],
  stored: Endorsements,
  bans: Bans,
  person: Text,
  at: Moment,
) {
  require can_replace_all(renewed, links, stored, at)
  require chains.follows_rules(links, counting_lapses(bans, person, at))
  claim chains.follows_rules(renewed, Query { person, at, bans })
}

proof fn all_are_replaced(links: List<Link>, stored: Endorsements, at: Moment) {
  require every link in links {
    any fresh: Link { can_replace(fresh, link.terms, stored, at) }
  }

  claim any renewed: List<Link> { can_replace_all(renewed, links, stored, at) }

  if links.size == 0 {
    prove can_replace_all([], links, stored, at)  // The induction starts here.
  } else {
    all_are_replaced(links[1..], stored, at)
    prove every fresh: Link {
      every rest: List<Link> {
        if can_replace(fresh, links[0].terms, stored, at)
            and can_replace_all(rest, links[1..], stored, at) {
          can_replace_all([fresh] + rest, links, stored, at)
        }
      }
    }
  }
}
