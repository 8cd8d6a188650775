// Signing up, logging in and out, and changing a password. An account can't be deleted, since
// nobody could then withdraw its authorities' endorsements.
import error
import json
import settings
import server/account
import server/http { Anyone, NoLimit, Request, Response, SignedIn }
import server/members
import server/verbs { Verbs }
import ./invitations { Invitations }
import ./state { database }

pub fn add_routes(edit router: http.Router<Text>) {
  router.write("POST /logout", log_out)

  // These hash a password, so they get a longer time limit.
  router.with(members.slow, group => {
    group.write("POST /join", join)
    group.write("POST /login", log_in)
    group.write("POST /password", change_password)
  })
}

// server/members limits these two itself.
fn join(_: Anyone<NoLimit>, request: Request) -> Response {
  claim before members.sign_up_by_name { Invitations.admits returned true }

  // This comes first, so that a stranger can't learn which names are taken. A code that isn't text
  // is as good as none.
  code = account.text_if_sent(request, "code") catch _ { none }
  if not settings.Given<Invitations>.get().admits(code) {
    fail error.forbidden(code: "not_invited")
  }

  members.sign_up_by_name(request, database)
}

fn log_in(_: Anyone<NoLimit>, request: Request) -> Response {
  members.log_in_by_name(request, database)
}

fn log_out(caller: SignedIn<Text>, request: Request) -> Response {
  members.log_out(request, caller, database)
}

fn change_password(caller: SignedIn<Text>, request: Request) -> Response {
  old_password = account.password_in(request, "old_password")
  new_password = account.password_in(request, "new_password")
  members.new_password(request, caller, old_password, new_password, database, (_, _) => {
    http.json(200, json.object().finish())  // The library adds `token`.
  })
}
