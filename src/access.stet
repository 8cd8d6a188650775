// Who may do what. Handlers don't test the caller themselves.
import error
import ./state { Site, State }

pub fn check_speaks_for(state: State, member: Str, authority: Str) {
  if error.found(state.authorities.get(authority)).operator != member {
    fail error.forbidden(code: "not_your_authority")
  }
}

pub fn own_site(state: State, member: Str, id: Str) -> Site {
  site = error.found(state.sites.get(id))
  if site.operator != member { fail error.forbidden(code: "not_your_site") }
  site
}
