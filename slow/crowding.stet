// Checks that one member's slow searches don't hold the others up. It compares times, so it needs
// a quiet machine. README.md says how to run it.
import exec
import tasks
import web { Client }
import /test/calls { add_authority, join, start_job, tangled_person, timed, vouch }

fn time_of<T, E>(work: fn() -> T fails E) -> Duration fails E {
  began = Clock.monotonic()
  _ = work()
  Clock.monotonic() - began
}

fn search(api: Client, site: Str) { _ = api.get("/sites/{site}/chain?person={tangled_person}") }

// `hog` withdraws a link while its jobs' searches are under way, so that each needs another.
fn check_writers(hog: Client, site: Str, issuer: Str, other: Client) {
  bystander = add_authority(other, "/bystander")
  best = vouch(hog, issuer, tangled_person, until: 2000)
  one_search = time_of(() => search(hog, site))
  (_, slowest) = tasks.all(
    () => tasks.map_index(2, 2, _ => start_job(hog, site, tangled_person, until: 5)),
    () => {
      _ = tasks.sleep(one_search / 4)
      _ = hog.post("/endorsements/{best}/withdraw", :empty)
      var longest = 0s
      for _ in 0..100 {
        longest = max(longest, time_of(() => vouch(other, bystander, "/ada", until: 5)))
        _ = tasks.sleep(one_search / 20)
      }

      longest
    },
  )

  Console.print("one search: {one_search}, and the slowest write meanwhile: {slowest}")
  if slowest > one_search / 2 { panic("a search held up another member's write") }
}

// `hog` sends 100 slow searches at once, and may be refused. `other` needs one now and then.
fn check_searches(hog: Client, site: Str, other: Client) {
  patient = Client { ..hog, timeout: 1m }
  _ = tasks.all(
    () => tasks.map_index(100, 100, _ => {
      reply = patient.send("/sites/{site}/chain?person={tangled_person}", web.Request {})
      if reply.status() is not some(200 | 429) {
        panic("a search was neither answered nor refused")
      }
    }),
    () => for _ in 0..3 {
      _ = tasks.sleep(1s)
      timed("a search beside the flood", () => search(other, site))
    },
  )
}

fn main() {
  server = calls.start()
  (hog, other) = (join("hog"), join("ann"))
  (site, ids) = calls.build_tangle(hog)
  check_writers(hog, site, ids[0], other)
  check_searches(hog, site, other)
  _ = exec.stop(server, :term, 10s)
}
