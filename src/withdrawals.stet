// Withdraws an endorsement.
part proofs/withdrawals

import error
import ./access
import ./bans { Bans }
import ./chains { Link, Query }
import ./endorsements { Endorsement }
import ./graphs
import ./state { State }

// Returns the endorsement as it now is.
pub fn withdraw(edit state: State, member: Str, id: Str, now: Moment) -> Endorsement {
  claim succeeds
    == ((old state).endorsements.row(id) is some(was)
      and state.authorities.row(was.issuer)?.operator == member)
  claim if succeeds {
    (old state).endorsements.row(id) is some(was)
      and result == Endorsement { ..was, withdrawn_at: was.withdrawn_at else now }
      and state.endorsements.row(id) == result
  }

  // Every other endorsement, and every site's roots, stay as they were.
  claim every other: Text {
    other == id or state.endorsements.row(other) == (old state).endorsements.row(other)
  }

  claim identical(state, State { ..old state, endorsements: state.endorsements })

  var endorsement = error.found(state.endorsements.get(id))
  access.check_speaks_for(state, member, endorsement.issuer)
  if endorsement.withdrawn_at is none {
    endorsement.withdrawn_at = now
    state.endorsements.put(id, endorsement)
  }

  endorsement
}
