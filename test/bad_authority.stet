// Checks that an authority which records a heap of endorsements can't stop a site's other people,
// on the built server.
import exec
import json
import tasks
import web { Client }
import ./calls {
  Answer, Chain, Job, Saved, add_authority, add_site, check_list, day, endangered, endorse, join,
  of_authority, of_person, start_job, vouch,
}

// `of_ada` and `of_cy` are the ids of their endorsements.
data Grid { ann: Client, site: Text, of_ada: Text, of_cy: Text, jobs: List<Job> }

fn Grid.check(self) {
  chain = @ann.get_json<Answer>("/sites/{@site}/chain?person=/cern/ada").chain
  if chain != (Chain { ends_at: day(30), links: [Saved { id: @of_ada }] }) {
    panic("Ada's chain is wrong")
  }

  why = calls.ask_why(@ann, @site, "/cern/cy", at: Clock.now())
  if why.cause != "lapsed" or why.endorsements != [@of_cy] { panic("Cy's lapse isn't named") }

  body = json.object().put("person", "/cern/ada").put("expected_end", day(2)).finish()
  short = @ann.post_json<Job>("/sites/{@site}/jobs", body)
  if short.danger is not none { panic("a safe job is endangered") }
  _ = check_list(@ann, @site, "endangered-jobs", @jobs)
  _ = check_list(@ann, @site, "jobs", @jobs + [short])
  _ = @ann.request("/sites/{@site}/jobs/{short.id}", web.Request { method: "DELETE" })
}

const long_name: Text = "/cern/" + "y".repeat(250)

// The bad authority endorses each of `count` others again and again, with ever longer limits. Each
// of those endorses one with a long name 1,000 times, for `prefix`.
fn check_heap(count: Int, shortest: Int, prefix: Str) {
  var server = calls.start()
  (ann, rogue) = (join("ann{count}"), join("rogue{count}"))
  (root, bad) = (add_authority(ann, "/root"), add_authority(rogue, "/cern/bad"))
  site = add_site(ann, root)
  (of_ada, of_bo) = (vouch(ann, root, "/cern/ada", 30), vouch(ann, root, "/fnal/bo", 1))
  now = Clock.now()
  of_cy = endorse(ann, root, of_person("/cern/cy"), until: now - 24h, from: now - 24h * 9)
  link = endorse(ann, root, of_authority(bad, "/cern", 32), until: day(100))
  jobs = [
    endangered(start_job(ann, site, "/cern/ada", until: 40), "expiry", of_ada),
    endangered(start_job(ann, site, "/fnal/bo", until: 5), "expiry", of_bo),
  ]

  xs = List.filled_by(count, i => add_authority(rogue, "/cern/x{i}"))
  y = add_authority(rogue, long_name)
  for x in xs {
    for length in shortest..=31 {
      _ = endorse(rogue, bad, of_authority(x, "/cern", length), until: day(100))
    }
  }

  _ = tasks.map_index(1000 * count, 32, i => {
    endorse(rogue, xs[i % count], of_authority(y, prefix, 1), until: day(100))
  })

  grid = Grid { ann: copy ann, site, of_ada, of_cy, jobs }
  grid.check()
  _ = calls.ban_authority(ann, site, bad)
  grid.check()
  _ = ann.post("/endorsements/{link}/withdraw", :empty)
  grid.check()
  _ = exec.stop(server, :term, 10s)
  server = calls.start()
  grid.check()
  _ = exec.stop(server, :term, 10s)
}

fn main() {
  check_heap(count: 14, shortest: 2, prefix: long_name)
  check_heap(count: 97, shortest: 22, prefix: long_name)
  check_heap(count: 10, shortest: 2, prefix: "/cern")
}
