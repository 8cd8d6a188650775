// The routes for authorities.
import json { Json }
import server/http { Created, Reply, Request, Response, SignedIn }
import server/verbs { Verbs }
import ./names { Name }
import ./state { Authority, database }

pub fn add_routes(edit router: http.Router<Text>) { router.write("POST /authorities", register) }

data NewAuthority is Json { name: Name }
data AuthorityView is Json { id: Text, name: Text }

fn register(caller: SignedIn<Text>, request: Request, new: NewAuthority) -> Response {
  database.write(request, caller, (state, tx) => {
    id = tx.new_id()
    state.authorities.insert(id, Authority { name: new.name, operator: tx.user_id })
    Created(AuthorityView { id, name: new.name }).respond()
  })
}
