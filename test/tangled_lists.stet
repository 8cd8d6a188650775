// Lists the jobs of a site whose root has endorsed a deliberate tangle, on the built server.
import exec
import web { Client }
import ./calls {
  add_authority, add_site, check_list, delegate, endangered, join, start_job, tangled_person, vouch,
}

// One site has 100 jobs of one person's, and at another, `people` have a safe job each. At both,
// the last job is Bo's, who has nothing to do with the tangle.
pub fn check_tangled_sites(people: Int) {
  server = calls.start()
  (ann, rogue) = (join("ann"), join("rogue"))
  (root, tangle) = (add_authority(ann, "/root"), calls.add_tangled_authorities(rogue))
  link = delegate(ann, root, tangle[0], until: 2000)
  expiring = vouch(ann, root, "/fnal/bo", until: 1)

  // The jobs start by this shortcut before there's a tangle, to save a search of it for each.
  _ = delegate(rogue, tangle[0], tangle[99], until: 9)
  _ = vouch(rogue, tangle[99], tangled_person, until: 2000)
  site = add_site(ann, root)
  var jobs = List.filled_by(100, _ => {
    endangered(start_job(ann, site, tangled_person, until: 5), "withdrawal", link)
  })

  jobs.push(endangered(start_job(ann, site, "/fnal/bo", until: 5), "expiry", expiring))
  safe_site = add_site(ann, root)
  for i in 0..people {
    person = "{tangled_person[..250]}{i}"
    _ = vouch(rogue, tangle[99], person, until: 2000)
    _ = start_job(ann, safe_site, person, until: 5)
  }

  last = endangered(start_job(ann, safe_site, "/fnal/bo", until: 5), "expiry", expiring)
  calls.entangle(rogue, tangle, count: 999)
  if check_list(ann, safe_site, "endangered-jobs", [last]).any(time => time >= 30s) {
    panic("a page wasn't ended in time")
  }

  _ = ann.post("/endorsements/{link}/withdraw", :empty)
  for list in ["jobs", "endangered-jobs"] {
    if check_list(ann, site, list, jobs).sum(time => time.ms()) >= 30_000 {
      panic("jobs that have one explanation took too long to list")
    }
  }

  why = calls.ask_why(Client { ..ann, timeout: 1m }, site, tangled_person, at: Clock.now())
  if why.cause != "lapsed" or why.endorsements != [link] { panic("the withdrawal isn't named") }

  _ = exec.stop(server, :term, 10s)
}

fn main() { check_tangled_sites(people: 8) }
