// Proves that a withdrawal spares every other chain. Nothing calls this.
part of withdrawals

// A search of the store after a withdrawal never uses the withdrawn endorsement, and whoever had
// another valid chain gets one that lasts as long.
pub fn spares_other_chains(
  edit state: State,
  member: Str,
  id: Str,
  now: Moment,
  site: Str,
  person: Str,
  at: Moment,
  other: List<Link>,
) -> ProofOnly<Bool> {
  claim if succeeds { result }

  roots = error.found(state.sites.get(site)).roots
  spec had_another = graphs.is_valid(other, state.endorsements, roots, Query {
    person,
    at,
    bans: Bans { stored: state.bans, site },
  }) and every link in other { link.id != id }

  _ = withdraw(edit state, member, id, now)
  roots_after = state.sites.get(site)?.roots else return proof_only(false)
  chain = graphs.longest_lasting(state.endorsements, roots_after, state.bans_at(site), person, at)
    else return proof_only(not had_another)
  spec avoids_withdrawn = every link in chain.links { link.id != id }
  proof_only(avoids_withdrawn and (not had_another or chains.ends_by(other, chain.ends_at)))
}
