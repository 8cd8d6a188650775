// Lists the jobs of a site whose 100 roots have recorded a year of renewals for each of 8,000 labs.
// README.md says how to run it.
import exec
import tasks
import web
import /test/calls {
  add_authority, check_list, day, endorse, join, of_authority, of_person, renew, start_job, timed,
}

fn main() {
  server = calls.start()
  ann = join("ann")
  roots = List.filled_by(100, i => add_authority(ann, "/c{i}/ca"))
  site = calls.add_site(ann, roots[0])
  for root in roots {
    _ = ann.request("/sites/{site}/roots/{root}", web.Request { method: "PUT" })
  }

  // Lab i is under root i % 100, so the jobs mix the roots. A member may have 100 authorities.
  members = List.filled_by(80, i => join("member{i}"))
  prefixes = List.filled_by(8000, i => "/c{i % 100}/lab{i / 100}")
  labs = tasks.map_index(8000, 32, i => add_authority(members[i / 100], "{prefixes[i]}/ca"))
  subjects = List.filled_by(8000, i => of_authority(labs[i], prefixes[i], 1))
  _ = tasks.map_index(8000, 32, i => renew(ann, roots[i % 100], copy subjects[i], 0, days: 30))
  _ = timed("endorse 100,000 people and start their jobs", () => tasks.map_index(100_000, 32, i => {
    (lab, person) = (i % 8000, "{prefixes[i % 8000]}/person{i}")
    _ = endorse(members[lab / 100], labs[lab], of_person(person), until: day(300))
    start_job(ann, site, person, until: 2)
  }))

  _ = tasks.map_index(8000 * 11, 32, i => {
    renew(ann, roots[i % 100], copy subjects[i % 8000], 1 + i / 8000, days: 30)
  })

  _ = timed("find a chain", () => ann.get("/sites/{site}/chain?person=/c0/lab0/person0"))
  if check_list(ann, site, "endangered-jobs", []).sum(time => time.ms()) >= 15_000 {
    panic("the list took too long")
  }

  _ = exec.stop(server, :term, 10s)
}
