// Starts and revises the jobs of someone whom a banned tangle also endorses, on the built server.
import exec
import json
import web { Client }
import ./calls {
  Danger, Job, add_authority, add_site, day, delegate, join, of_person, renew, start_job,
  tangled_person, timed,
}

fn revise(api: Client, site: Str, job: Str, until: Int) -> Danger? {
  body = json.object().put("expected_end", day(until)).finish()
  call = web.Request { method: "PATCH", body: :json(body) }
  reply = timed("revise a job", () => api.request("/sites/{site}/jobs/{job}", call))
  json.decode<Job>(reply.body).danger
}

fn main() {
  server = calls.start()
  ann = Client { ..join("ann"), timeout: 1m }
  (_, tangle) = calls.build_tangle(join("rogue"))
  root = add_authority(ann, "/root")
  site = add_site(ann, root)
  _ = delegate(ann, root, tangle[0], until: 1000)
  for number in 0..30 {
    _ = renew(ann, root, of_person(tangled_person), number, days: 1)
  }

  began = Clock.monotonic()
  first = start_job(ann, site, tangled_person, until: 14)
  before_ban = Clock.monotonic() - began
  ban = calls.ban_authority(ann, site, tangle[0])

  banned_at = Clock.monotonic()
  body = json.object().put("person", tangled_person).put("expected_end", day(14)).finish()
  second = timed("start a job", () => ann.post_json<Job>("/sites/{site}/jobs", body))
  if second.danger is not none or revise(ann, site, first, until: 15) is not none {
    panic("a safe job is endangered")
  }

  if Clock.monotonic() - banned_at > before_ban * 2 { panic("the ban slowed them down") }
  if revise(ann, site, first, until: 40)
      != (Danger { cut_off_at: day(30), cause: "ban", endorsements: [], bans: [ban] }) {
    panic("the ban isn't blamed")
  }

  _ = exec.stop(server, :term, 10s)
}
