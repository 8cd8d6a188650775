// Explains why a person has no chain at a site. The chains that it finds aren't valid, so none of
// them leaves this module.
part proofs/refusals

import ./bans { Bans, no_bans }
import ./chains { Chain, Link, Query }
import ./endorsements { Endorsement }
import ./graphs { Loader }
import ./state { Endorsements }

pub type Cause = ban | lapsed | other

// The lists have the ids of what has to be issued afresh, or lifted.
pub data Why { cause: Cause, endorsements: List<Text> = [], bans: List<Text> = [] }

pub fn explain(stored: Endorsements, roots: [Text], bans: Bans, person: Str, at: Moment) -> Why {
  proved require not graphs.has_chain(stored, roots, Query { person, at, bans })
  claim is_right(result, stored, roots, bans, person, at)

  // A stranger is spared the searches, which may have to load a tangle that's been withdrawn.
  if is_stranger(stored, person) { return Why { cause: :other } }

  if chain_but_for_bans(stored, roots, bans, person, at) is some(blocked) {
    return Why { cause: :ban, bans: bans.blocking(person, blocked.links, at) }
  }

  var loader = Loader(stored, roots, bans, since: at - lapse_memory)
  chain = loader.search(counting_lapses(bans, person, at)) else return Why { cause: :other }
  lapsed = chain.links.filter(link => has_lapsed(link, at))
  Why { cause: :lapsed, endorsements: lapsed.map(link => link.id) }
}

// Whether someone who has no chain would have one but for the site's bans.
pub fn is_due_to_bans(
  stored: Endorsements,
  roots: [Text],
  bans: Bans,
  person: Str,
  at: Moment,
) -> Bool {
  proved require not graphs.has_chain(stored, roots, Query { person, at, bans })
  claim result == graphs.has_chain(stored, roots, Query { person, at, bans: no_bans() })

  chain_but_for_bans(stored, roots, bans, person, at) is not none
}

// The best chain that someone who has none would have, if the site had no bans.
fn chain_but_for_bans(
  stored: Endorsements,
  roots: [Text],
  bans: Bans,
  person: Str,
  at: Moment,
) -> Chain? {
  proved require not graphs.has_chain(stored, roots, Query { person, at, bans })
  claim graphs.is_best(result, stored, roots, Query { person, at, bans: no_bans() })

  if bans.has_any() {
    return graphs.longest_lasting(stored, roots, no_bans(), person, at)
  }

  // With no bans to leave out, that would only repeat the search that found no chain.
  prove every links: List<Link> {
    not graphs.is_valid(links, stored, roots, Query { person, at, bans: no_bans() })
  }

  none
}

fn is_stranger(stored: Endorsements, person: Str) -> Bool {
  claim every id: Text {
    if stored.row(id)?.subject is some(:person(name)) and name == person { not result }
  }

  stored.all_with_key(it => it.person, person).count() == 0
}

// An endorsement that has been over for this long no longer explains a refusal.
const lapse_memory = 24h * 30

// Asks for the chain that there would be, if lately ended and withdrawn links still counted.
fn counting_lapses(bans: Bans, person: Str, at: Moment) -> Query {
  since = at - lapse_memory
  Query { person, at, bans, ignores_expiries_after: since, ignores_withdrawals_from: since + 1us }
}

fn has_lapsed(link: Link, at: Moment) -> Bool {
  link.terms.ends_at <= at or link.terms.withdrawn_at is not none
}
