// Runs the built server at the size of its quotas, with real sockets and files.
import exec
import json { Json }
import settings
import tasks
import unix
import web { Client }

data Login is Json { name: Text, password: Text }
data Joined is Json { token: Text }
data Saved is Json { id: Text }
data Chain { ends_at: Moment, links: List<Saved> }
data Answer is Json { chain: Chain }
data Danger { cause: Text }
data Job is Json { danger: Danger }
data Jobs is Json { items: List<Job>, next: Text? }

// Starts the server, and waits until it says that it's ready.
fn start() -> exec.Child {
  program = settings.program("PROGRAM") else panic("PROGRAM isn't set")
  options = exec.Start { output: :pipe, overrides: exec.any_environment() }
  :started(server) = exec.start(program, options) else panic("the server didn't start")
  if Exec.stream(server, :output)?.next() is none { panic("the server didn't start") }
  server
}

fn join(name: Str) -> Client {
  url = settings.url("URL") else panic("URL isn't set")
  var api = Client { site: web.site(url) }
  login = Login { name, password: "a long password" }
  token = api.post_json<Joined>("/join", json.encode(login)).token
  api.auth = web.bearer_from_secret(copy token, url)
  api
}

// Days are counted from the start of 2100.
fn day(number: Int) -> Moment { Moment.from_seconds(4_102_444_800) + 24h * number }

fn add_authority(api: Client, name: Str) -> Text {
  api.post_json<Saved>("/authorities", json.object().put("name", name).finish()).id
}

fn add_site(api: Client, root: Str) -> Text {
  site = api.post_json<Saved>("/sites", `{"name":"Tier 1"}`).id
  _ = api.request("/sites/{site}/roots/{root}", web.Request { method: "PUT" })
  site
}

fn delegate(api: Client, issuer: Str, authority: Str, until: Int) -> Text {
  subject = json.object()
    .put("type", "authority")
    .put("authority", authority)
    .put("prefix", "/")
    .put("max_length", 32)
  body = json.object().object("subject", subject).put("ends_at", day(until)).finish()
  api.post_json<Saved>("/authorities/{issuer}/endorsements", body).id
}

fn vouch(api: Client, issuer: Str, person: Str, until: Int) -> Text {
  subject = json.object().put("type", "person").put("name", person)
  body = json.object().object("subject", subject).put("ends_at", day(until)).finish()
  api.post_json<Saved>("/authorities/{issuer}/endorsements", body).id
}

fn start_job(api: Client, site: Str, person: Str, until: Int) -> Text {
  body = json.object().put("person", person).put("expected_end", day(until)).finish()
  api.post_json<Saved>("/sites/{site}/jobs", body).id
}

fn timed<T, E>(what: Str, work: fn() -> T fails E) -> T fails E {
  began = Clock.monotonic()
  answer = work()
  Console.print("{what}: {Clock.monotonic() - began}")
  answer
}

// 100 authorities, 10,000 people and 100,000 jobs. Returns the site, after a withdrawal that
// endangers the 1,010 jobs of one lab's people.
fn build_busy_site(api: Client) -> Text {
  root = add_authority(api, "/root")
  site = add_site(api, root)
  labs = tasks.map_index(99, 32, i => add_authority(api, "/lab{i}"))
  delegations = tasks.map_index(99, 32, i => delegate(api, root, labs[i], until: 9))
  _ = tasks.map_index(10_000, 32, i => vouch(api, labs[i % 99], "/person{i}", until: 9))
  _ = timed("start 100,000 jobs", () => {
    tasks.map_index(100_000, 32, i => start_job(api, site, "/person{i % 10_000}", until: 5))
  })

  safe = timed("check them all", () => api.get_json<Jobs>("/sites/{site}/endangered-jobs"))
  if not safe.items.is_empty() { panic("a safe job is listed") }
  _ = api.post("/endorsements/{delegations[98]}/withdraw", :empty)
  site
}

fn check_endangered(api: Client, site: Str) {
  first = api.get_json<Jobs>("/sites/{site}/endangered-jobs?limit=1000")
  from = first.next else panic("there's no second page")
  jobs = first.items + api.get_json<Jobs>("/sites/{site}/endangered-jobs?from={from}").items
  if jobs.size != 1010 or jobs.any(job => job.danger.cause != "withdrawal") {
    panic("the wrong jobs are listed")
  }
}

// 100 authorities each endorse the others 1,000 times. An endorsement lasts longer the nearer its
// two authorities' numbers are, so each extra link makes a better chain, up to the length limit.
// The authorities' names also share every possible number of parts with the person's.
fn check_tangled_site(api: Client, other: Client) {
  person = "/aaaaaaaaaaaaaaa".repeat(16)
  ids = tasks.map_index(100, 32, i => add_authority(api, person[..16 * (1 + i * 16 / 100)]))
  site = add_site(api, ids[0])
  _ = vouch(api, ids[99], person, until: 2000)
  _ = tasks.map_index(100_000, 32, i => {
    (issuer, subject, renewal) = (i % 100, i / 100 % 100, i / 10_000)
    delegate(api, ids[issuer], ids[subject], until: 1000 - 10 * (issuer - subject).abs() + renewal)
  })

  // 32 steps of 3 don't reach authority 99, so the best chain has 25 steps of at most 4.
  answer =
    timed("search the tangle", () => api.get_json<Answer>("/sites/{site}/chain?person={person}"))
  if answer.chain.ends_at != day(969) or answer.chain.links.size != 26 {
    panic("the chain is wrong")
  }

  _ = timed("start a job there", () => start_job(api, site, person, until: 3000))
  jobs = timed("list it", () => api.get_json<Jobs>("/sites/{site}/endangered-jobs"))
  if jobs.items.size != 1 { panic("the long job isn't listed") }

  // With a second chain, it takes a search of the tangle to blame the removal of its root.
  spare = add_authority(other, "/spare")  // `api` has used up its quota.
  _ = vouch(other, spare, person, until: 5)
  _ = api.request("/sites/{site}/roots/{spare}", web.Request { method: "PUT" })
  _ = api.request("/sites/{site}/roots/{ids[0]}", web.Request { method: "DELETE" })
  left =
    timed("list it without that root", () => api.get_json<Jobs>("/sites/{site}/endangered-jobs"))
  if left.items.map(job => job.danger.cause) != ["root_removed"] {
    panic("the removal isn't blamed")
  }
}

fn main() {
  var server = start()
  ann = join("ann")
  site = build_busy_site(ann)

  // The jobs and the withdrawal are really on the disk.
  _ = exec.stop(server, :kill, 0s)
  server = start()
  check_endangered(ann, site)
  check_tangled_site(join("bo"), other: join("cy"))

  // On Windows, :term is a kill.
  stopped = exec.stop(server, :term, 10s)
  if stopped is not :exited(0) and Process.system() is not :windows {
    panic("the server didn't stop cleanly")
  }
}
