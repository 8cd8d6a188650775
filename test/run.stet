// Runs the built server at the size of its quotas, with real sockets and files.
import exec
import tasks
import unix
import web { Client }
import ./calls {
  Answer, Jobs, add_authority, add_site, day, delegate, join, start, start_job, timed, vouch,
}

// 100 authorities, 10,000 people and 100,000 jobs. Returns the site, after a withdrawal that
// endangers the 1,010 jobs of one lab's people.
fn build_busy_site(api: Client) -> Text {
  root = add_authority(api, "/root")
  site = add_site(api, root)
  labs = tasks.map_index(99, 32, i => add_authority(api, "/lab{i}"))
  delegations = tasks.map_index(99, 32, i => delegate(api, root, labs[i], until: 9))
  _ = tasks.map_index(10_000, 32, i => vouch(api, labs[i % 99], "/person{i}", until: 9))
  _ = timed("start 100,000 jobs", () => {
    tasks.map_index(100_000, 32, i => start_job(api, site, "/person{i % 10_000}", until: 5))
  })

  safe = timed("check them all", () => api.get_json<Jobs>("/sites/{site}/endangered-jobs"))
  if not safe.items.is_empty() { panic("a safe job is listed") }
  _ = api.post("/endorsements/{delegations[98]}/withdraw", :empty)
  site
}

fn check_endangered(api: Client, site: Str) {
  first = api.get_json<Jobs>("/sites/{site}/endangered-jobs?limit=1000")
  from = first.next else panic("there's no second page")
  jobs = first.items + api.get_json<Jobs>("/sites/{site}/endangered-jobs?from={from}").items
  if jobs.size != 1010 or jobs.any(job => job.danger?.cause != "withdrawal") {
    panic("the wrong jobs are listed")
  }
}

fn check_tangled_site(api: Client, other: Client) {
  person = calls.tangled_person
  (site, ids) = calls.build_tangle(api)

  // 32 steps of 3 don't reach authority 99, so the best chain has 25 steps of at most 4.
  answer =
    timed("search the tangle", () => api.get_json<Answer>("/sites/{site}/chain?person={person}"))
  if answer.chain.ends_at != day(969) or answer.chain.links.size != 26 {
    panic("the chain is wrong")
  }

  _ = timed("start a job there", () => start_job(api, site, person, until: 3000))
  jobs = timed("list it", () => api.get_json<Jobs>("/sites/{site}/endangered-jobs"))
  if jobs.items.size != 1 { panic("the long job isn't listed") }

  // With a second chain, it takes a search of the tangle to blame the removal of its root.
  spare = add_authority(other, "/spare")  // `api` has used up its quota.
  _ = vouch(other, spare, person, until: 5)
  _ = api.request("/sites/{site}/roots/{spare}", web.Request { method: "PUT" })
  _ = api.request("/sites/{site}/roots/{ids[0]}", web.Request { method: "DELETE" })
  left =
    timed("list it without that root", () => api.get_json<Jobs>("/sites/{site}/endangered-jobs"))
  if left.items.map(job => job.danger?.cause else "") != ["root_removed"] {
    panic("the removal isn't blamed")
  }
}

fn main() {
  var server = start()
  ann = join("ann")
  site = build_busy_site(ann)

  // The jobs and the withdrawal are really on the disk.
  _ = exec.stop(server, :kill, 0s)
  server = start()
  check_endangered(ann, site)
  check_tangled_site(join("bo"), other: join("cy"))

  // On Windows, :term is a kill.
  stopped = exec.stop(server, :term, 10s)
  if stopped is not :exited(0) and Process.system() is not :windows {
    panic("the server didn't stop cleanly")
  }
}
