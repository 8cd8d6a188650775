// Checks what the built server says when a search doesn't fit in its memory, though the store does.
import exec
import json
import web { Client }
import ./calls {
  Jobs, Problem, add_authority, add_site, day, delegate, endangered, join, start_job,
  tangled_person, vouch,
}

fn check_refused(api: Client, path: Url, call: web.Request = web.Request {}) {
  :response(reply) = api.send(path, call) else panic("there was no reply")
  problem = json.decode<Problem>(reply.body)
  if reply.status != 503 or problem.error != "search_too_large" {
    panic("the error doesn't say that a search was too large")
  }
}

fn main() {
  var server = calls.start()
  (ann, rogue) = (join("ann"), join("rogue"))
  (root, tangle) = (add_authority(ann, "/root"), calls.build_tangle(rogue).1)
  site = add_site(ann, root)
  expiring = vouch(ann, root, "/fnal/bo", until: 1)
  _ = vouch(ann, root, tangled_person, until: 9)
  first = endangered(start_job(ann, site, "/fnal/bo", until: 5), "expiry", expiring)
  tangled = start_job(ann, site, tangled_person, until: 5)
  _ = calls.endorse(ann, root, calls.of_authority(tangle[0], tangled_person[..16]), day(9))
  _ = exec.stop(server, :term, 10s)

  server = calls.start([exec.EnvVar { name: "STET_MEMORY", value: "112M" }])
  start = json.object().put("person", tangled_person).put("expected_end", day(5)).finish()
  revision = json.object().put("expected_end", day(6)).finish()
  check_refused(ann, "/sites/{site}/chain?person={tangled_person}")
  check_refused(ann, "/sites/{site}/jobs", web.Request { method: "POST", body: :json(start) })
  check_refused(ann, "/sites/{site}/jobs/{tangled}", web.Request {
    method: "PATCH",
    body: :json(revision),
  })

  // The jobs before the one that's too large are still listed.
  for list in ["jobs", "endangered-jobs"] {
    page = ann.get_json<Jobs>("/sites/{site}/{list}")
    if not calls.are_same_jobs(page.items, [copy first]) { panic("the first job isn't listed") }
    next = page.next else panic("the list ends too soon")
    check_refused(ann, "/sites/{site}/{list}?from={next}")
  }

  _ = exec.stop(server, :term, 10s)
}
