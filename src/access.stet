// Who may do what. Handlers don't test the caller themselves.
import error
import server/saved_state { Tx }
import ./state { State }

pub fn check_speaks_for(state: State, tx: Tx, authority: Str) {
  if error.found(state.authorities.get(authority)).operator != tx.user_id {
    fail error.forbidden(code: "not_your_authority")
  }
}
