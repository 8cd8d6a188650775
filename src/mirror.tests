// Plays a random history on the real server and on the model, and compares them each day. The
// model's day 0 is March 1. It has no times of day, so each day's jobs start before its changes.
import json
import random { Rng }
import server/scenarios { Reply, TestClient, move_clock }
import ./causes { Cause, Danger }
import ./clients { add_authority, add_site, chain_of, endangered_ids, march, revise_job, try_job }
import ./endorsements { Endorsement }
import ./model { World }
import ./samples { ada, day, day_of }
import ./state { RemovedRoot }

data Job { id: Text, started: Int, until: Int }

// `authorities` and `endorsements` have the server's ids for the model's names and positions.
// `made` has those of jobs and bans, whose ids in the model are their positions too.
data Mirror {
  client: TestClient,
  site: Text,
  authorities: Map<Text, Text>,
  endorsements: List<Text> = [],
  world: World = World { roots: [], recorded: [] },
  jobs: List<Job> = [],
  made: List<Text> = [],
  today: Int = -1,  // The setup comes before the first day's job.
}

pub fn play_history(edit rng: Rng) {
  client = clients.sign_up("ann")
  var authorities = Map<Text, Text>()
  for name in model.authorities { authorities[name] = add_authority(client, name) }
  var mirror = Mirror { client, site: add_site(client, []), authorities }
  for _ in 0..3 { mirror.toggle_root(model.pick(edit rng, model.authorities)) }
  for _ in 0..20 { mirror.record(model.random_endorsement(edit rng)) }

  for today in 0..=model.last_day {
    mirror.today = today
    if rng.below(6) == 0 { mirror.change_bans(edit rng) }
    mirror.start_job(until: today + 1 + rng.below(8))
    for _ in 0..3 { mirror.change(edit rng) }
    if rng.below(3) == 0 { mirror.change_bans(edit rng) }
    mirror.compare_jobs()
    mirror.compare_chain(on: rng.below(model.last_day))
    for on in [today, rng.below(model.last_day + 31)] { mirror.compare_why(on) }
    move_clock(24h)
  }
}

fn Mirror.change(edit self, edit rng: Rng) {
  match rng.below(5) {
    0 => @record(model.random_endorsement(edit rng))
    1 => @toggle_root(model.pick(edit rng, model.authorities))
    2 if not @jobs.is_empty() => @revise(rng.below(@jobs.size), until: @today + 1 + rng.below(8))
    else => @withdraw(rng.below(@endorsements.size))
  }
}

fn Mirror.change_bans(edit self, edit rng: Rng) {
  if not @world.bans.is_empty() and rng.below(3) == 0 {
    (id, _) = @world.bans.remove(rng.below(@world.bans.size))
    position = id.to_int() else panic("ids are positions")
    expect clients.lift(@client, @site, @made[position]).status() == 204
    return
  }

  ban = model.random_ban(edit rng, @today)
  subject = match ban.target {
    :people(prefix) => clients.people(prefix)
    :authority(name) => clients.issuer(@authorities[name])
  }

  id = clients.add_ban(@client, @site, subject, ban.ends_at.map(end => march(day_of(end) + 1)))
  @made.push(id)
  @world.bans.push((@model_id(id), ban))
}

fn Mirror.model_id(self, id: Str) -> Text {
  (@made.find(id) else panic("the server named something that nobody made")).zero_pad(3)
}

fn Mirror.record(edit self, endorsement: Endorsement) {
  subject = match endorsement.subject {
    :person(name) => clients.person(name)
    :authority(to) => clients.authority(@authorities[to.authority], to.prefix, to.max_length)
  }

  (until, from) = (day_of(endorsement.ends_at) + 1, day_of(endorsement.starts_at) + 1)
  @endorsements.push(
    clients.endorse(@client, @authorities[endorsement.issuer], subject, until, from)
  )
  @world.recorded.push(Endorsement { ..endorsement, withdrawn_at: none })
}

fn Mirror.withdraw(edit self, position: Int) {
  expect clients.withdraw(@client, @endorsements[position]).status() == 200
  edit endorsement = @world.recorded[position]
  endorsement.withdrawn_at = endorsement.withdrawn_at else day(@today)
}

fn Mirror.toggle_root(edit self, name: Str) {
  path = "/sites/{@site}/roots/{@authorities[name]}"
  if @world.roots.has(name) {
    expect @client.delete(path).status() == 204
    @world.roots.retain(root => root != name)
    @world.removed_roots.push(RemovedRoot { authority: name, removed_at: day(@today) })
  } else {
    expect @client.put(path, "").status() == 204
    @world.roots.push(name)
  }
}

fn Mirror.has_chain(self, on: Int) -> Bool { not model.valid_chains(@world, day(on)).is_empty() }

fn Mirror.start_job(edit self, until: Int) {
  reply = try_job(@client, @site, ada, until + 1)
  expect reply.status() == if @has_chain(@today) { 201 } else { 409 }
  if reply.status() != 201 {
    is_banned = not model.valid_chains(World { ..@world, bans: [] }, day(@today)).is_empty()
    expect reply.text_at("error") == if is_banned { "banned" } else { "no_valid_chain" }
    return
  }

  job = Job { id: reply.text_at("id"), started: @today, until }
  @made.push(job.id)
  @compare_job(job, reply, "")
  @jobs.push(job)
}

fn Mirror.revise(edit self, position: Int, until: Int) {
  @jobs[position].until = until
  @compare_job(@jobs[position], revise_job(@client, @site, @jobs[position].id, until + 1), "")
}

fn Mirror.cut_off(self, job: Job) -> Int? {
  for number in @today..max(job.until, @today + 1) {
    if not @has_chain(number) { return number }
  }

  none
}

fn Mirror.compare_jobs(self) {
  listed = @client.get("/sites/{@site}/jobs")
  expect listed.int_at("items.size") == @jobs.size
  for position, job in @jobs { @compare_job(job, listed, "items.{position}.") }
  expect endangered_ids(@client, @site)
    == @jobs.filter(job => @cut_off(job) is not none).map(job => job.id)
}

// `path` leads to the job in the reply.
fn Mirror.compare_job(self, job: Job, reply: Reply, path: Str) {
  expect reply.text_at("{path}id") == job.id
  expect reply.text_at("{path}expected_end") == march(job.until + 1)
  cut_off = @cut_off(job) else {
    expect reply.json_at("{path}danger") == "null"
    return
  }

  if cut_off == @today {
    expect reply.is_time_near("{path}danger.cut_off_at", 0s)
  } else {
    expect reply.text_at("{path}danger.cut_off_at") == march(cut_off + 1)
  }

  cause = Cause.from_name(reply.text_at("{path}danger.cause")) else panic("that isn't a cause")
  blamed = json.decode<List<Text>>(reply.json_at("{path}danger.endorsements"))
  endorsements = blamed.map(id => "{@position_of(id)}")
  bans = json.decode<List<Text>>(reply.json_at("{path}danger.bans")).map(id => @model_id(id))
  danger = Danger { cut_off_at: day(cut_off), cause, endorsements, bans }
  expect model.is_explained(@world, job.started, @today, danger, @model_id(job.id))
}

fn Mirror.compare_chain(self, on: Int) {
  found = chain_of(@client, @site, ada, at: march(on + 1))
  valid = model.valid_chains(@world, day(on))
  expect found?.0 == valid.map(links => march(day_of(model.end_of(links)) + 1)).max()
  if found is some((ends_at, ids)) {
    links = ids.map(id => @world.recorded[@position_of(id)])
    expect valid.has(links) and ends_at == march(day_of(model.end_of(links)) + 1)
  }
}

// Asks about noon, so that a withdrawal from 30 mornings ago is as old as the model takes it to be.
fn Mirror.compare_why(self, on: Int) {
  var why = clients.why_of(@client, @site, ada, at: march(on + 1).replace("T00", "T12"))
  if edit why is some(found) {
    found.endorsements = found.endorsements.map(id => "{@position_of(id)}")
    found.bans = found.bans.map(id => @model_id(id))
  }

  expect model.is_right_why(@world, day(on), why)
}

fn Mirror.position_of(self, id: Str) -> Int {
  @endorsements.find(id) else panic("the server named an endorsement that nobody recorded")
}
