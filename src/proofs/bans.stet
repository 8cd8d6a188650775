// Why looking bans up by a chain's keys finds them all, and what a ban can and can't do to a
// search.
part of bans

spec fn are_keys_for(keys: [Key], person: Str, links: [Link]) -> Bool {
  (every prefix: Text {
    keys.has(:people(prefix)) == (prefix.size > 0 and names.covers(prefix, person))
  })
    and every id: Text {
      keys.has(:authority(id)) == any link in links { link.terms.issuer == id }
    }
}

proof fn keys_decide(bans: Bans, keys: [Key], person: Str, links: [Link], at: Moment) {
  require links.size > 0, are_keys_for(keys, person, links)
  claim every id: Text {
    bans.blocks_chain(id, person, links, at) == any key in keys { bans.is_on(id, key, at) }
  }

  prove every id: Text {
    if bans.in_force(id, at) is some(ban) {
      bans.blocks_chain(id, person, links, at) == keys.has(ban.target.key())
    }
  }
}

// Nothing calls this. It proves that once the site `banning` has made a ban, a search there gives
// no chain that the ban names. And at any site, whoever had a chain that the ban doesn't name, or
// that was for another site, still gets one that lasts as long.
pub fn shuts_out_no_more(
  edit stored: Table,
  banning: Text,
  id: Text,
  ban: Ban,
  endorsements: Endorsements,
  site: Text,
  roots: [Text],
  person: Text,
  at: Moment,
  other: List<Link>,
) -> ProofOnly<Bool> {
  claim result

  spec had_another = graphs.is_valid(other, endorsements, roots, Query {
    person,
    at,
    bans: Bans { stored, site },
  }) and not (site == banning and names_chain(ban, other, person, at))

  stored.insert((banning, id), ban)
  after = of_site(stored, site)
  prove if had_another {
    graphs.is_valid(other, endorsements, roots, Query { person, at, bans: after })
  }

  chain = graphs.longest_lasting(endorsements, roots, after, person, at)
    else return proof_only(not had_another)
  spec heeds_ban = not (site == banning and names_chain(ban, chain.links, person, at))
  prove heeds_ban by {
    prove chain.links.has(chain.links[0])
    prove not Bans { stored, site }.blocks_chain(id, person, chain.links, at)
  }

  proof_only(heeds_ban and (not had_another or chains.ends_by(other, chain.ends_at)))
}

spec fn names_chain(ban: Ban, links: [Link], person: Str, at: Moment) -> Bool {
  has_ended = ban.ends_at is some(end) and end <= at
  not has_ended and match ban.target {
    :people(prefix) => names.covers(prefix, person)
    :authority(id) => any link in links { link.terms.issuer == id }
  }
}
