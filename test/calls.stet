// Helpers for the scripts that run the built server.
import exec
import json { Json }
import settings
import tasks
import time
import web { Client }

data Login is Json { name: Text, password: Text }
data Joined is Json { token: Text }
pub data Saved is Json { id: Text }
pub data Problem is Json { error: Text, message: Text }

pub data Chain { ends_at: Moment, links: List<Saved> }
pub data Answer is Json { chain: Chain }

// The server always sends `cut_off_at`. It's none in a danger that's only expected.
pub data Danger { cut_off_at: Moment?, cause: Text, endorsements: List<Text>, bans: List<Text> }
pub data Job is Json { id: Text, danger: Danger? }
pub data Jobs is Json { items: List<Job>, next: Text? }

// Starts the server, and waits until it says that it's ready.
pub fn start(take variables: List<exec.EnvVar> = []) -> exec.Child {
  program = settings.program("PROGRAM") else panic("PROGRAM isn't set")
  options = exec.Start { output: :pipe, settings: variables, overrides: exec.any_environment() }
  :started(server) = exec.start(program, options) else panic("the server didn't start")
  if Exec.stream(server, :output)?.next() is none { panic("the server didn't start") }
  server
}

pub fn join(name: Str) -> Client {
  url = settings.url("URL") else panic("URL isn't set")
  var api = Client { site: web.site(url) }
  login = Login { name, password: "a long password" }
  token = api.post_json<Joined>("/join", json.encode(login)).token
  api.auth = web.bearer_from_secret(copy token, url)
  api
}

// Days are counted from the start of 2100.
pub fn day(number: Int) -> Moment { Moment.from_seconds(4_102_444_800) + 24h * number }

pub fn add_authority(api: Client, name: Str) -> Text {
  api.post_json<Saved>("/authorities", json.object().put("name", name).finish()).id
}

pub fn add_site(api: Client, root: Str) -> Text {
  site = api.post_json<Saved>("/sites", `{"name":"Tier 1"}`).id
  _ = api.request("/sites/{site}/roots/{root}", web.Request { method: "PUT" })
  site
}

pub fn of_authority(id: Str, prefix: Str = "/", max_length: Int = 32) -> json.Writer {
  json.object()
    .put("type", "authority")
    .put("authority", id)
    .put("prefix", prefix)
    .put("max_length", max_length)
}

pub fn of_person(name: Str) -> json.Writer { json.object().put("type", "person").put("name", name) }

// It starts now, unless there's a `from`.
pub fn endorse(
  api: Client,
  issuer: Str,
  take subject: json.Writer,
  until: Moment,
  from: Moment? = none,
) -> Text {
  body = json.object().object("subject", subject).put("starts_at", from).put("ends_at", until)
  api.post_json<Saved>("/authorities/{issuer}/endorsements", body.finish()).id
}

// Records one of a run of endorsements, which each last `days`. Number 0 starts now.
pub fn renew(api: Client, issuer: Str, take subject: json.Writer, number: Int, days: Int) -> Text {
  from: Moment? = if number == 0 { none } else { day(number * days) }
  endorse(api, issuer, subject, until: day((number + 1) * days), from)
}

pub fn delegate(api: Client, issuer: Str, authority: Str, until: Int) -> Text {
  endorse(api, issuer, of_authority(authority), day(until))
}

pub fn vouch(api: Client, issuer: Str, person: Str, until: Int) -> Text {
  endorse(api, issuer, of_person(person), day(until))
}

pub fn start_job(api: Client, site: Str, person: Str, until: Int) -> Text {
  body = json.object().put("person", person).put("expected_end", day(until)).finish()
  api.post_json<Saved>("/sites/{site}/jobs", body).id
}

pub fn ban_authority(api: Client, site: Str, id: Str) -> Text {
  subject = json.object().put("type", "authority").put("authority", id)
  api.post_json<Saved>("/sites/{site}/bans", json.object().object("subject", subject).finish()).id
}

pub fn endangered(id: Text, cause: Text, endorsement: Text) -> Job {
  Job { id, danger: Danger { cut_off_at: none, cause, endorsements: [endorsement], bans: [] } }
}

// A cut-off is often the time of the request, so jobs are compared without it.
pub fn are_same_jobs(found: [Job], expected: [Job]) -> Bool {
  found.map(job => without_cut_off(job)) == expected.map(job => without_cut_off(job))
}

fn without_cut_off(job: Job) -> Job {
  Job { ..job, danger: job.danger.map(danger => Danger { ..danger, cut_off_at: none }) }
}

// Follows `next` to the end, and returns how long each page took.
pub fn check_list(
  api: Client,
  site: Str,
  list: Str,
  expected: [Job],
  limit: Int = 100,
) -> List<Duration> {
  patient = Client { ..api, timeout: 1m }
  var jobs = List<Job>(), times = List<Duration>(), from = ""
  loop {
    began = Clock.monotonic()
    path: Url = "/sites/{site}/{list}?limit={limit}&from={from}"
    page = timed("a page of {list}", () => patient.get_json<Jobs>(path))
    times.push(Clock.monotonic() - began)
    jobs += page.items
    from = page.next else break
  }

  if not are_same_jobs(jobs, expected) { panic("the wrong jobs or dangers are listed") }
  times
}

pub data Why { cause: Text, endorsements: List<Text>, bans: List<Saved> }
data Refusal is Json { why: Why }

pub fn ask_why(api: Client, site: Str, person: Str, at: Moment) -> Why {
  path: Url = "/sites/{site}/chain?person={person}&at={time.format(at)}"
  timed("explain a refusal", () => api.get_json<Refusal>(path)).why
}

pub fn timed<T, E>(what: Str, work: fn() -> T fails E) -> T fails E {
  began = Clock.monotonic()
  answer = work()
  Console.print("{what}: {Clock.monotonic() - began}")
  answer
}

pub const tangled_person: Text = "/aaaaaaaaaaaaaaa".repeat(16)

// Returns the ids of 100 authorities, whose names share every possible number of parts with the
// tangled person's.
pub fn add_tangled_authorities(api: Client) -> List<Text> {
  tasks.map_index(100, 32, i => add_authority(api, tangled_person[..16 * (1 + i * 16 / 100)]))
}

// Has each of them endorse the others `count` times. An endorsement lasts longer the nearer its two
// authorities' numbers are, so each extra link makes a better chain, up to the length limit.
pub fn entangle(api: Client, ids: [Text], count: Int) {
  _ = tasks.map_index(100 * count, 32, i => {
    (issuer, subject, renewal) = (i % 100, i / 100 % 100, i / 10_000)
    delegate(api, ids[issuer], ids[subject], until: 1000 - 10 * (issuer - subject).abs() + renewal)
  })
}

// Returns a site that trusts the first authority of a full tangle, and the authorities' ids.
pub fn build_tangle(api: Client) -> (Text, List<Text>) {
  ids = add_tangled_authorities(api)
  site = add_site(api, ids[0])
  _ = vouch(api, ids[99], tangled_person, until: 2000)
  entangle(api, ids, count: 1000)
  (site, ids)
}
