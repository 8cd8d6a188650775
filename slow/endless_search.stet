// Starts a job that needs 1,000 searches of a tangle, and so runs out of time after 5 minutes.
// README.md says how to run it.
import exec
import json
import web { Client }
import /test/calls { Problem, add_authority, day, join, of_authority, renew, tangled_person, timed }

fn main() {
  server = calls.start()
  ann = Client { ..join("ann"), timeout: 6m }
  (_, tangle) = calls.build_tangle(join("rogue"))
  root = add_authority(ann, "/root")
  site = calls.add_site(ann, root)
  for number in 0..1000 {
    _ = renew(ann, root, of_authority(tangle[0]), number, days: 1)
  }

  body = json.object().put("person", tangled_person).put("expected_end", day(1000)).finish()
  call = web.Request { method: "POST", body: :json(body) }
  :response(reply) =
    timed("give up", () => ann.send("/sites/{site}/jobs", call)) else panic("there was no reply")
  if reply.status != 503 or json.decode<Problem>(reply.body).error != "search_too_slow" {
    panic("the error doesn't say that a search was too slow")
  }

  _ = calls.check_list(ann, site, "jobs", [])
  _ = exec.stop(server, :term, 10s)
}
