// The routes for authorities.
import error
import json { Json }
import server/http { Created, Reply, Request, Response, SignedIn }
import server/verbs { Verbs }
import ./names { NewName }
import ./paging { Page, Wanted }
import ./state { Authority, database }

pub fn add_routes(edit router: http.Router<Text>) {
  router.write("POST /authorities", register)
  router.read("GET /authorities", list_own)
  router.read("GET /authorities/:id", show)
}

data NewAuthority is Json { name: NewName }
data AuthorityView is Json { id: Text, name: Text }

fn register(caller: SignedIn<Text>, request: Request, new: NewAuthority) -> Response {
  database.write(request, caller, (state, tx) => {
    id = tx.new_id()
    state.authorities.insert(id, Authority { name: new.name, operator: tx.user_id })
    Created(AuthorityView { id, name: new.name }).respond()
  })
}

fn list_own(caller: SignedIn<Text>, request: Request, wanted: Wanted) -> Page<AuthorityView> {
  database.read(request, state => {
    rows = state.authorities.all_with_key(it => it.operator, caller.id)
    Page(rows.page(wanted.from, wanted.limit, (id, row) => AuthorityView { id, name: row.name }))
  })
}

fn show(_: SignedIn<Text>, request: Request, id: Str) -> AuthorityView {
  database.read(request, state => {
    AuthorityView { id, name: error.found(state.authorities.get(id)).name }
  })
}
