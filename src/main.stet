// Grid Trust Paths: finds chains of endorsement from a site's roots to a person, and the running
// jobs that will outlast theirs. NOTES.md lists the rules that must always hold.

import cores
import settings
import system
import server/account
import server/auth
import server/config
import server/http
import server/members
import server/private_rows
import server/saved_state
import ./access
import ./accounts
import ./admissions
import ./authority_routes
import ./ban_routes
import ./chains
import ./endorsement_routes
import ./invitations
import ./job_routes
import ./searches
import ./site_routes
import ./state { database }
import ./watch { Watch }

// With the claims in access.stet, this keeps a stored job, and a ban's details, from anyone but
// the site's operator.
claim never uses private_rows.read_as except [access.operator_of, access.operator_in_change]

// With the claim in `join`, nobody gets an account without an invitation.
claim never uses account.sign_up_with_rules except [members.sign_up_by_name]
claim never uses members.sign_up_by_name except [accounts.join]

// A search can be long, so it's never part of a change, which every other writer has to wait for.
claim before chains.longest_ending_in(_, _, _) inside searches.take_turn { true }

// Any job's search can be long. `check_jobs` keeps to a Budget, and the others check one job.
claim never uses Watch.danger_to except [
  job_routes.check_jobs,
  job_routes.danger_if_revised,
  admissions.admit,
]

fn add_routes(edit router: http.Router<Text>) {
  accounts.add_routes(edit router)
  authority_routes.add_routes(edit router)
  endorsement_routes.add_routes(edit router)
  site_routes.add_routes(edit router)
  job_routes.add_routes(edit router)
  ban_routes.add_routes(edit router)
  router.health("/healthz", () => true)
}

fn sign_in(request: http.SignInRequest) -> auth.SignIn<Text> {
  members.identify_caller(request, database.members())
}

// HOSTS lists the names that the server answers to, and DATA is the folder for its data.
fn main() {
  system.private_file_modes()  // so that this machine's other users can't read what it saves
  host = settings.host("HOST") else "127.0.0.1"
  port = settings.port("PORT") else 8080

  http_config = http.Config {
    max_body: 65_536,
    logged_params: ["id", "issuer", "site", "authority"],  // None of these is a secret.
  }

  // Check the settings first, since opening the data may upgrade it, and that can't be undone.
  http_config.validate(host)
  invited = invitations.from_settings()
  with settings.Given = settings.give(invited), saved_state.Store = database.open() {
    // Up to four cores serve requests. They share what's provided above, and each has its own
    // copy of anything that's created inside this call.
    cores.each(config.core_count(port), _ => {
      http.serve(
        host,
        port,
        http_config,
        sign_in,
        http.coded_errors,
        add_routes,
        store: database.upkeep(),
      )
    })
  }
}
