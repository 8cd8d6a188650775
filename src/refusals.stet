// Explains why a person has no chain at a site. The chains that it finds aren't valid, so only ids
// leave this module.
import ./bans { Bans, no_bans }
import ./chains { Chain, Query }
import ./graphs { Loader }
import ./state { Endorsements }

pub type Cause = ban | lapsed | other

// The lists have the ids of what has to be issued afresh, or lifted.
pub data Why { cause: Cause, endorsements: List<Text> = [], bans: List<Text> = [] }

pub fn explain(stored: Endorsements, roots: [Text], bans: Bans, person: Str, at: Moment) -> Why {
  // A stranger is spared the searches, which may have to load a tangle that's been withdrawn.
  if stored.count_by(it => it.person, person) == 0 { return Why { cause: :other } }

  if bans.has_any_since("")
      and graphs.longest_lasting(stored, roots, no_bans(), person, at) is some(blocked) {
    return Why { cause: :ban, bans: bans.blocking(person, blocked.links, at) }
  }

  chain = lapsed_chain(stored, roots, bans, person, at) else return Why { cause: :other }
  lapsed =
    chain.links.filter(link => link.terms.ends_at <= at or link.terms.withdrawn_at is not none)
  Why { cause: :lapsed, endorsements: lapsed.map(link => link.id) }
}

// An endorsement that has been over for this long no longer explains a refusal.
const lapse_memory = 24h * 30

// The longest-lasting chain that there would be, if lately ended and withdrawn links still counted.
fn lapsed_chain(
  stored: Endorsements,
  roots: [Text],
  bans: Bans,
  person: Str,
  at: Moment,
) -> Chain? {
  since = at - lapse_memory
  var loader = Loader(stored, roots, since)
  loader.search(Query {
    person,
    at,
    bans,
    ignores_expiries_after: since,
    ignores_withdrawals_from: since + 1us,
  })
}
