// The routes for sites, their roots, and the chains that they accept.
import error
import json { Json }
import time
import server/http { Created, Reply, Request, Response, SignedIn }
import server/verbs { Verbs }
import ./access
import ./ban_routes { BanView }
import ./chains { Chain, Query }
import ./endorsement_routes { EndorsementView }
import ./graphs
import ./names { Name }
import ./paging { Page, Wanted }
import ./refusals { Cause }
import ./searches
import ./state { database, Label, Site, State }

pub fn add_routes(edit router: http.Router<Text>) {
  router.write("POST /sites", register)
  router.read("GET /sites", list_own)
  router.read("GET /sites/:site", show)
  router.write("PUT /sites/:site/roots/:authority", add_root)
  router.write("DELETE /sites/:site/roots/:authority", remove_root)
  router.with(searches.route_options, group => group.read("GET /sites/:site/chain", find_chain))
}

data NewSite is Json { name: Label }
data SiteView is Json { id: Text, name: Text, roots: List<Text> }

fn SiteView.new(id: Str, site: Site) -> SiteView {
  SiteView { id, name: site.name, roots: site.roots }
}

fn register(caller: SignedIn<Text>, request: Request, new: NewSite) -> Response {
  database.write(request, caller, (state, tx) => {
    id = tx.new_id()
    site = Site { name: new.name, operator: tx.user_id }
    state.sites.insert(id, site)
    Created(SiteView(id, site)).respond()
  })
}

fn list_own(caller: SignedIn<Text>, request: Request, wanted: Wanted) -> Page<SiteView> {
  database.read(request, state => {
    rows = state.sites.all_with_key(it => it.operator, caller.id)
    Page(rows.page(wanted.from, wanted.limit, (id, site) => SiteView(id, site)))
  })
}

fn show(_: SignedIn<Text>, request: Request, site: Str) -> SiteView {
  database.read(request, state => SiteView(site, error.found(state.sites.get(site))))
}

fn add_root(caller: SignedIn<Text>, request: Request, site: Str, authority: Str) -> Response {
  database.write(request, caller, (state, tx) => {
    var row = access.own_site(state, tx.user_id, site)
    _ = error.found(state.authorities.get(authority))
    row.roots.push_unique(authority)
    state.sites.put(site, row)
    http.empty(204)
  })
}

// An id that isn't a root gets 404, so that a mistyped one doesn't seem to have been removed.
fn remove_root(caller: SignedIn<Text>, request: Request, site: Str, authority: Str) -> Response {
  database.write(request, caller, (state, tx) => {
    var row = access.own_site(state, tx.user_id, site)
    if not row.roots.has(authority) { fail error.not_found() }
    row.remove_root(authority, tx.now)
    tx.allow_when_full()
    state.sites.put(site, row)
    http.empty(204)
  })
}

data ChainWanted is http.Query { person: Name, at: Moment? }
data ChainView { ends_at: Text, links: List<EndorsementView> }
data WhyView { cause: Cause, endorsements: List<Text>, bans: List<BanView> }
data ChainAnswer { person: Text, at: Text, chain: ChainView?, why: WhyView? }
ChainAnswer is Json { writes_null = true }

fn ChainView.new(chain: Chain) -> ChainView {
  links = chain.links.map(link => EndorsementView(link.id, link.terms))
  ChainView { ends_at: time.format(chain.ends_at), links }
}

fn find_chain(
  caller: SignedIn<Text>,
  request: Request,
  site: Str,
  wanted: ChainWanted,
) -> ChainAnswer {
  searches.run(caller, request, (state, now) => {
    answer_for(state, caller, site, wanted.person, wanted.at else now)
  })
}

fn answer_for(
  state: State,
  caller: SignedIn<Text>,
  site: Str,
  person: Str,
  at: Moment,
) -> ChainAnswer {
  // An answer has a chain exactly when there's a valid one, and otherwise it says why.
  claim if succeeds {
    state.sites.get(site) is some(row)
      and (result.chain is not none) == graphs.has_chain(state.endorsements, row.roots, Query {
        person,
        at,
        bans: state.bans_at(site),
      })
  }

  claim if succeeds { (result.why is none) == (result.chain is not none) }
  claim if succeeds and state.sites.get(site)?.operator != caller.id {
    if result.why is some(why) { why.bans.is_empty() }
  }

  roots = error.found(state.sites.get(site)).roots
  bans = state.bans_at(site)
  if graphs.longest_lasting(state.endorsements, roots, bans, person, at) is some(chain) {
    return ChainAnswer { person, at: time.format(at), chain: ChainView(chain), why: none }
  }

  found = refusals.explain(state.endorsements, roots, bans, person, at)
  shown = ban_routes.show_to(caller, state, site, found.bans)
  why = WhyView { cause: found.cause, endorsements: found.endorsements, bans: shown }
  ChainAnswer { person, at: time.format(at), chain: none, why }
}
