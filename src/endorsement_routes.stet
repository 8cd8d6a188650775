// The routes that record, show and withdraw endorsements.
import error
import json { Json }
import time
import server/http { Created, Reply, Request, Response, SignedIn }
import server/verbs { Verbs }
import ./access
import ./endorsements { Delegation, Endorsement, MaxLength, Subject }
import ./names { Name, NewName, NewPrefix }
import ./paging { Page, Wanted }
import ./searches
import ./state { database, State }
import ./withdrawals

pub fn add_routes(edit router: http.Router<Text>) {
  router.write("POST /authorities/:issuer/endorsements", record)
  router.read("GET /authorities/:issuer/endorsements", list)
  router.read("GET /endorsements/:id", show)
  router.write("POST /endorsements/:id/withdraw", withdraw)
}

data Person { name: Name }
type SubjectView = person(Person) | authority(Delegation)
SubjectView is Json { tag = :member("type") }

// A time that a client chose is sent by `time.format`, since a Moment's JSON isn't RFC 3339 outside
// the years 0 to 9999.
pub type EndorsementView {
  id: Text,
  issuer: Text,
  subject: SubjectView,
  starts_at: Text,
  ends_at: Text,
  withdrawn_at: Moment?,
}

pub EndorsementView is Json { writes_null = true }

pub fn EndorsementView.new(id: Str, endorsement: Endorsement) -> EndorsementView {
  Endorsement { issuer, withdrawn_at, .. } = endorsement
  (starts_at, ends_at) = (time.format(endorsement.starts_at), time.format(endorsement.ends_at))
  subject: SubjectView = match endorsement.subject {
    :person(name) => :person(Person { name })
    :authority(delegation) => :authority(delegation)
  }

  EndorsementView { id, issuer, subject, starts_at, ends_at, withdrawn_at }
}

// The limits have no defaults, so that leaving one out can't grant more than was meant.
data NewDelegation { authority: Text, prefix: NewPrefix, max_length: MaxLength }
data NewPerson { name: NewName }
type NewSubject = person(NewPerson) | authority(NewDelegation)
NewSubject is Json { tag = :member("type") }

data NewEndorsement is Json { subject: NewSubject, starts_at: Moment? = none, ends_at: Moment }

fn record(caller: SignedIn<Text>, request: Request, issuer: Str, new: NewEndorsement) -> Response {
  database.write(request, caller, (state, tx) => {
    access.check_speaks_for(state, tx.user_id, issuer)
    starts_at = new.starts_at else searches.immediate_start(tx)
    if new.ends_at <= starts_at {
      fail error.bad_request("An endorsement has to end after it starts.", code: "bad_dates")
    }

    id = tx.new_id()
    subject = resolve(state, new.subject)
    endorsement = Endorsement { issuer, subject, starts_at, ends_at: new.ends_at }
    state.endorsements.insert(id, endorsement)
    Created(EndorsementView(id, endorsement)).respond()
  })
}

// An authority's name comes from its own record, so that an issuer can't relabel it to fit a
// prefix.
fn resolve(state: State, subject: NewSubject) -> Subject {
  match subject {
    :person(person) => :person(person.name)
    :authority(NewDelegation { authority, prefix, max_length }) => {
      known = state.authorities.get(authority)
        else fail error.bad_request("No authority has that id.", code: "unknown_authority")
      :authority(Delegation { authority, name: known.name, prefix, max_length })
    }
  }
}

fn list(_: SignedIn<Text>, request: Request, issuer: Str, wanted: Wanted) -> Page<EndorsementView> {
  database.read(request, state => {
    _ = error.found(state.authorities.get(issuer))
    rows = state.endorsements.all_with_key(it => it.issuer, issuer)
    Page(
      rows.page(wanted.from, wanted.limit, (id, endorsement) => EndorsementView(id, endorsement))
    )
  })
}

fn show(_: SignedIn<Text>, request: Request, id: Str) -> EndorsementView {
  database.read(request, state => EndorsementView(id, error.found(state.endorsements.get(id))))
}

fn withdraw(caller: SignedIn<Text>, request: Request, id: Str) -> Response {
  database.write(request, caller, (state, tx) => {
    // A full store mustn't keep a bad endorsement in force.
    if error.found(state.endorsements.get(id)).withdrawn_at is none { tx.allow_when_full() }
    http.json_of(200, EndorsementView(id, withdrawals.withdraw(edit state, tx.user_id, id, tx.now)))
  })
}
