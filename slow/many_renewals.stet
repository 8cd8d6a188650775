// Lists the jobs of large, honest sites, whose people have their renewals recorded ahead.
// README.md says how to run it.
import exec
import tasks
import web { Client }
import /test/calls {
  add_authority, add_site, check_list, day, endangered, endorse, join, of_authority, of_person,
  renew, start_job, timed, vouch,
}

// Everyone has one job. Only the last, which is Bo's, is endangered.
fn check_site(api: Client, group: Str, people: Int, renewals: Int, days: Int) {
  root = add_authority(api, "/root")
  site = add_site(api, root)
  labs = List.filled_by(20, i => {
    lab = add_authority(api, "/lab{i}/ca")
    _ = endorse(api, root, of_authority(lab, "/lab{i}", 1), until: day(1000))
    lab
  })

  names = List.filled_by(people, i => "/lab{i % 20}/{group}/person{i}")
  _ = timed("endorse {people} people", () => tasks.map_index(people, 32, i => {
    for number in 0..renewals {
      _ = renew(api, labs[i % 20], of_person(names[i]), number, days)
    }
  }))

  _ = tasks.map_index(min(people, 99_999), 32, i => start_job(api, site, names[i], until: 2))
  expiring = vouch(api, root, "/fnal/bo", until: 1)
  expected = [endangered(start_job(api, site, "/fnal/bo", until: 5), "expiry", expiring)]
  for limit in [100, 1] {
    _ = check_list(api, site, "endangered-jobs", expected, limit)
  }
}

fn main() {
  server = calls.start()
  ann = join("ann")
  check_site(ann, "users", people: 100_000, renewals: 9, days: 30)
  check_site(ann, "staff", people: 10_000, renewals: 104, days: 7)
  _ = exec.stop(server, :term, 10s)
}
