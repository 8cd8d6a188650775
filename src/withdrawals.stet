// Withdraws an endorsement, and proves that doing so spares every other chain.
import error
import ./access
import ./bans { Bans }
import ./chains { Link, Query }
import ./endorsements { Endorsement }
import ./graphs
import ./state { State }

// Returns the endorsement as it now is.
pub fn withdraw(edit state: State, member: Str, id: Str, now: Moment) -> Endorsement {
  claim succeeds
    == ((old state).endorsements.row(id) is some(was)
      and state.authorities.row(was.issuer)?.operator == member)
  claim if succeeds {
    (old state).endorsements.row(id) is some(was)
      and result == Endorsement { ..was, withdrawn_at: was.withdrawn_at else now }
      and state.endorsements.row(id) == result
  }

  // Every other endorsement, and every site's roots, stay as they were.
  claim every other: Text {
    other == id or state.endorsements.row(other) == (old state).endorsements.row(other)
  }

  claim identical(state, State { ..old state, endorsements: state.endorsements })

  var endorsement = error.found(state.endorsements.get(id))
  access.check_speaks_for(state, member, endorsement.issuer)
  if endorsement.withdrawn_at is none {
    endorsement.withdrawn_at = now
    state.endorsements.put(id, endorsement)
  }

  endorsement
}

// Nothing calls this. It proves that a search of the store after a withdrawal never uses the
// withdrawn endorsement, and that whoever had another valid chain gets one that lasts as long.
pub fn spares_other_chains(
  edit state: State,
  member: Str,
  id: Str,
  now: Moment,
  site: Str,
  person: Str,
  at: Moment,
  other: List<Link>,
) -> ProofOnly<Bool> {
  claim if succeeds { result }

  roots = error.found(state.sites.get(site)).roots
  spec had_another = graphs.is_valid(other, state.endorsements, roots, Query {
    person,
    at,
    bans: Bans { stored: state.bans, site },
  }) and every link in other { link.id != id }

  _ = withdraw(edit state, member, id, now)
  roots_after = state.sites.get(site)?.roots else return proof_only(false)
  chain = graphs.longest_lasting(state.endorsements, roots_after, state.bans_at(site), person, at)
    else return proof_only(not had_another)
  spec avoids_withdrawn = every link in chain.links { link.id != id }
  proof_only(avoids_withdrawn and (not had_another or chains.ends_by(other, chain.ends_at)))
}
