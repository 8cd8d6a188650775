// Lists a job that needs 35 searches of a tangle, since a page has to finish at least one job. Then
// it revises that job, and starts others like it, which all have to wait for their searches too.
// README.md says how to run it.
import exec
import json
import tasks
import web { Client }
import /test/calls {
  Jobs, add_authority, day, endorse, join, of_authority, start_job, tangled_person, timed, vouch,
}

fn main() {
  server = calls.start()
  ann = Client { ..join("ann"), timeout: 6m }
  (_, tangle) = calls.build_tangle(join("rogue"))
  root = add_authority(ann, "/root")
  site = calls.add_site(ann, root)
  _ = vouch(ann, root, tangled_person, until: 0)
  job = start_job(ann, site, tangled_person, until: 35)
  for i in 0..35 {
    _ = endorse(ann, root, of_authority(tangle[0]), until: day(i + 1), from: day(i))
  }

  page = timed("list it", () => ann.get_json<Jobs>("/sites/{site}/jobs"))
  if page.items.first()?.id != job { panic("the job isn't listed") }

  revision = json.object().put("expected_end", day(14)).finish()
  call = web.Request { method: "PATCH", body: :json(revision) }
  _ = timed("revise it", () => ann.request("/sites/{site}/jobs/{job}", call))
  members = List.filled_by(4, i => Client { ..join("member{i}"), timeout: 6m })
  sites = members.map(member => calls.add_site(member, root))
  _ = timed("start 16 at once", () => {
    tasks.map_index(16, 16, i => start_job(members[i % 4], sites[i % 4], tangled_person, until: 10))
  })

  _ = exec.stop(server, :term, 10s)
}
