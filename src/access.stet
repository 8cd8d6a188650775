// Who may do what. Handlers don't test the caller themselves.
import error
import server/http { SignedIn }
import server/private_rows { Private, Reader }
import server/saved_state { Tx }
import ./bans { Ban, Details }
import ./state { Job, Site, State }

pub fn check_speaks_for(state: State, member: Str, authority: Str) {
  if error.found(state.authorities.get(authority)).operator != member {
    fail error.forbidden(code: "not_your_authority")
  }
}

pub fn own_site(state: State, member: Str, id: Str) -> Site {
  site = error.found(state.sites.get(id))
  if site.operator != member { fail error.forbidden(code: "not_your_site") }
  site
}

pub fn operates(state: State, caller: SignedIn<Text>, site: Str) -> Bool {
  state.sites.get(site)?.operator == caller.id
}

// The caller, once they're known to operate `site`. It's the only way to look inside a job, or
// at a ban's details.
pub check Operator { pub readonly site: Site, reader: Reader }

pub fn operator_of(state: State, caller: SignedIn<Text>, site: Str) -> Operator {
  claim succeeds == (state.sites.get(site)?.operator == caller.id)
  claim if succeeds { result.reader.owner == caller.id }

  Operator { site: own_site(state, caller.id, site), reader: private_rows.read_as(caller.id) }
}

// Use this inside a change, so that the proof of `State.rules` knows who the caller is.
pub fn operator_in_change(state: State, tx: Tx, site: Str) -> Operator {
  claim succeeds == (state.sites.get(site)?.operator == tx.user_id)
  claim if succeeds { result.reader.owner == tx.user_id }

  Operator { site: own_site(state, tx.user_id, site), reader: private_rows.read_as(tx.user_id) }
}

pub fn Operator.read_job(self, stored: Private<Job>) -> Job {
  claim stored.owner == @reader.owner

  stored.read(@reader) else panic("a job belongs to its site's operator")
}

pub fn Operator.read_details(self, ban: Ban) -> Details {
  claim ban.details.owner == @reader.owner

  ban.details.read(@reader) else panic("a ban belongs to its site's operator")
}
