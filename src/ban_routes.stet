// The routes by which a site makes, lists and lifts its bans.
import error
import json { Json }
import time
import server/http { Created, Reply, Request, Response, SignedIn }
import server/private_rows { Private }
import server/verbs { Verbs }
import ./access
import ./bans { Ban, Details, Target }
import ./names { NewPrefix, Prefix }
import ./paging { Page, Wanted }
import ./state { database, Label, State }

pub fn add_routes(edit router: http.Router<Text>) {
  router.write("POST /sites/:site/bans", make)
  router.read("GET /sites/:site/bans", list)
  router.write("DELETE /sites/:site/bans/:id", lift)
}

data People { prefix: Prefix }
data Authority { authority: Text }
type SubjectView = people(People) | authority(Authority)
SubjectView is Json { tag = :member("type") }

pub type BanView {
  id: Text,
  subject: SubjectView,
  ends_at: Text?,
  reason: Text?,
  created_at: Moment,
}

pub BanView is Json { writes_null = true }

fn BanView.new(id: Str, ban: Ban, details: Details) -> BanView {
  subject: SubjectView = match ban.target {
    :people(prefix) => :people(People { prefix })
    :authority(authority) => :authority(Authority { authority })
  }

  ends_at = ban.ends_at.map(end => time.format(end))
  BanView { id, subject, ends_at, reason: details.reason, created_at: details.created_at }
}

// Shows these bans to the site's operator. Anyone else gets none, since even their ids would tell
// how many there are and when they were made.
pub fn show_to(caller: SignedIn<Text>, state: State, site: Str, ids: [Text]) -> List<BanView> {
  claim if succeeds {
    if state.sites.get(site)?.operator == caller.id {
      result.map(shown => shown.id) == ids
    } else {
      result.is_empty()
    }
  }

  if not access.operates(state, caller, site) { return [] }
  operator = access.operator_of(state, caller, site)
  ids.map(id => {
    ban = state.bans.get((site, id)) else panic("the ids are of this site's bans")
    BanView(id, ban, operator.read_details(ban))
  })
}

data NewPeople { prefix: NewPrefix }
type NewSubject = people(NewPeople) | authority(Authority)
NewSubject is Json { tag = :member("type") }

data NewBan is Json { subject: NewSubject, ends_at: Moment? = none, reason: Label? = none }

fn make(caller: SignedIn<Text>, request: Request, site: Str, new: NewBan) -> Response {
  database.write(request, caller, (state, tx) => {
    _ = access.own_site(state, tx.user_id, site)
    if new.ends_at is some(end) and end <= tx.now {
      fail error.bad_request("A ban has to end in the future.", code: "bad_dates")
    }

    id = tx.new_id()
    target = resolve(state, new.subject)
    details = Details { reason: new.reason, created_at: tx.now }
    ban = Ban { target, ends_at: new.ends_at, details: Private(tx.user_id, details) }
    tx.allow_when_full()  // A full store mustn't keep a thief's chain valid.
    state.bans.insert((site, id), ban)
    Created(BanView(id, ban, details)).respond()
  })
}

fn resolve(state: State, subject: NewSubject) -> Target {
  match subject {
    :people(people) => :people(people.prefix)
    :authority(Authority { authority }) => {
      if not state.authorities.has(authority) {
        fail error.bad_request("No authority has that id.", code: "unknown_authority")
      }

      :authority(authority)
    }
  }
}

fn list(caller: SignedIn<Text>, request: Request, site: Str, wanted: Wanted) -> Page<BanView> {
  database.read(request, state => {
    operator = access.operator_of(state, caller, site)
    Page(state.bans.all().under(site).page(wanted.from, wanted.limit, ((_, id), ban) => {
      BanView(id, ban, operator.read_details(ban))
    }))
  })
}

fn lift(caller: SignedIn<Text>, request: Request, site: Str, id: Str) -> Response {
  database.write(request, caller, (state, tx) => {
    _ = access.own_site(state, tx.user_id, site)
    _ = error.found(state.bans.get((site, id)))
    tx.allow_when_full()
    state.bans.remove((site, id))
    http.empty(204)
  })
}
