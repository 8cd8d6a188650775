// The routes by which a site reports its running jobs, and learns which are endangered.
part proofs/job_routes

import error
import json { Json }
import time
import server/http { Created, Reply, Request, Response, SignedIn }
import server/private_rows { Private }
import server/verbs { Verbs }
import ./access { Operator }
import ./admissions { Verdict }
import ./causes { Cause, Danger }
import ./forecast { Run }
import ./names { Name }
import ./paging { Page, Wanted }
import ./searches { Budget }
import ./state { database, Job, Label, State }
import ./watch { Watch }

pub fn add_routes(edit router: http.Router<Text>) {
  router.write("DELETE /sites/:site/jobs/:id", finish)
  router.with(searches.route_options, group => {
    group.write("POST /sites/:site/jobs", start)
    group.write("PATCH /sites/:site/jobs/:id", revise)
    group.read("GET /sites/:site/jobs", list_running)
    group.read("GET /sites/:site/endangered-jobs", list_endangered)
  })
}

data DangerView { cut_off_at: Text, cause: Cause, endorsements: List<Text>, bans: List<Text> }

fn DangerView.new(danger: Danger) -> DangerView {
  Danger { cut_off_at, cause, endorsements, bans } = danger
  DangerView { cut_off_at: time.format(cut_off_at), cause, endorsements, bans }
}

data JobView {
  id: Text,
  label: Text?,
  person: Text,
  started_at: Moment,
  expected_end: Text,
  danger: DangerView?,
}

JobView is Json { writes_null = true }

fn JobView.new(id: Str, job: Job, danger: Danger?) -> JobView {
  Run { person, started_at, expected_end } = job.run
  JobView {
    id,
    label: job.label,
    person,
    started_at,
    expected_end: time.format(expected_end),
    danger: danger.map(found => DangerView(found)),
  }
}

data NewJob is Json { person: Name, expected_end: Moment, label: Label? = none }

fn NewJob.run_from(self, started_at: Moment) -> Run {
  Run { person: @person, started_at, expected_end: @expected_end }
}

const max_start_attempts = 3

// The search comes before the change, so it's repeated if its chain is lost in between.
fn start(caller: SignedIn<Text>, request: Request, site: Str, new: NewJob) -> Response {
  for _ in 0..max_start_attempts {
    found = searches.run(caller, request, (state, now) => {
      admissions.admit(
        state.endorsements,
        access.own_site(state, caller.id, site),
        state.bans_at(site),
        new.run_from(now),
      )
    })

    return save_job(caller, request, site, new, found) catch refusal {
      if refusal.client_code() == "chain_changed" { continue }
      fail refusal
    }
  }

  fail chain_changed()
}

fn chain_changed() -> error.Error { error.new(503, code: "chain_changed") }

fn save_job(
  caller: SignedIn<Text>,
  request: Request,
  site: Str,
  new: NewJob,
  found: Verdict,
) -> Response {
  database.write(request, caller, (state, tx) => {
    row = access.own_site(state, tx.user_id, site)

    // The start is compared with withdrawals' times, so it has to come from the same clock.
    run = new.run_from(tx.now)
    check_dates(run)
    admission = match found {
      :admitted(admission) => admission
      :banned => fail error.conflict("This site's bans block this person's chains.", code: "banned")
      :no_valid_chain =>
        fail error.conflict("This person has no valid chain at this site.", code: "no_valid_chain")
    }

    if not admission.still_stands(state.endorsements, row, state.bans_at(site), run) {
      tx.rollback()  // This lets the request make another write.
      fail chain_changed()
    }

    spec before = state
    id = tx.new_id()
    job = Job { run, label: new.label }
    state.jobs.insert((site, id), Private(tx.user_id, job))
    prove admissions.has_chain_at(
      state.endorsements, state.bans, site, row.roots, new.person, tx.now,
    )
    prove admissions.admits_only_by_chains(before, state, tx.now)
    Created(JobView(id, job, admission.danger)).respond()
  })
}

fn check_dates(run: Run) {
  if run.expected_end <= run.started_at {
    fail error.bad_request("A job has to end after it starts.", code: "bad_dates")
  }
}

fn list_running(caller: SignedIn<Text>, site: Str, wanted: Wanted) -> Page<JobView> {
  list(caller, site, wanted, only_endangered: false)
}

fn list_endangered(caller: SignedIn<Text>, site: Str, wanted: Wanted) -> Page<JobView> {
  list(caller, site, wanted, only_endangered: true)
}

const time_per_page = 5s

fn list(caller: SignedIn<Text>, site: Str, wanted: Wanted, only_endangered: Bool) -> Page<JobView> {
  searches.run_with_budget(caller, time_per_page, (state, now, allowance) => {
    with Budget = copy allowance {
      page_for_caller(state, caller, site, wanted, now, only_endangered)
    }
  })
}

// All that a list does with the State. It has a name so that `outsider_learns_nothing` can call it,
// and is apart from `check_jobs` since that one's tests have no way to make a SignedIn.
fn page_for_caller(
  state: State,
  caller: SignedIn<Text>,
  site: Str,
  wanted: Wanted,
  now: Moment,
  only_endangered: Bool,
) -> Page<JobView> {
  check_jobs(state, access.operator_of(state, caller, site), site, wanted, now, only_endangered)
}

// Once the Budget is spent, the page ends before the next job that needs a search. Those that need
// none are still checked, or the next page would have to repeat the search that they share.
fn check_jobs(
  state: State,
  operator: Operator,
  site: Str,
  wanted: Wanted,
  now: Moment,
  only_endangered: Bool,
) -> Page<JobView> {
  claim before Watch.danger_to(asked, id, run) {
    asked.knows_nothing()
      or asked.knows(id, run)
      or after Watch.danger_to returned _ { Budget.ask returned :granted }
  }

  var watch = Watch(state.endorsements, operator.site, state.bans_at(site), now)
  var checked = 0, is_cut_short = false
  page = state.jobs.all().under(site).page(wanted.from, wanted.limit, ((_, id), stored) => {
    if is_cut_short { return none }
    job = operator.read_job(stored)
    needs_another_search = not watch.knows_nothing() and not watch.knows(id, job.run)
    if needs_another_search and Budget.ask() is not :granted {
      is_cut_short = true
      return none
    }

    checked += 1
    danger = watch.danger_to(id, job.run)
    if only_endangered and danger is none { return none }
    JobView(id, job, danger)
  })

  if not is_cut_short { return Page(page) }
  Page { items: page.items, next: paging.skip(state.jobs.all().under(site), wanted.from, checked) }
}

data Revision is Json { expected_end: Moment }

// As in `start`, the search comes before the change.
fn revise(caller: SignedIn<Text>, request: Request, site: Str, id: Str, new: Revision) -> Response {
  danger = searches.run(
    caller,
    request,
    (state, now) => danger_if_revised(state, caller, site, id, new, now),
  )
  database.write(request, caller, (state, tx) => {
    job = revised(access.operator_in_change(state, tx, site), state.jobs.get((site, id)), new)
    state.jobs.put((site, id), Private(tx.user_id, job))
    http.json_of(200, JobView(id, job, danger))
  })
}

fn danger_if_revised(
  state: State,
  caller: SignedIn<Text>,
  site: Str,
  id: Str,
  new: Revision,
  now: Moment,
) -> Danger? {
  operator = access.operator_of(state, caller, site)
  var watch = Watch(state.endorsements, operator.site, state.bans_at(site), now)
  watch.danger_to(id, revised(operator, state.jobs.get((site, id)), new).run)
}

fn revised(operator: Operator, stored: Private<Job>?, revision: Revision) -> Job {
  var job = operator.read_job(error.found(stored))
  job.run.expected_end = revision.expected_end
  check_dates(job.run)
  job
}

fn finish(caller: SignedIn<Text>, request: Request, site: Str, id: Str) -> Response {
  database.write(request, caller, (state, tx) => {
    remove_job(edit state, tx.user_id, site, id)
    http.empty(204)
  })
}

fn remove_job(edit state: State, member: Str, site: Str, id: Str) {
  _ = access.own_site(state, member, site)
  _ = error.found(state.jobs.get((site, id)))
  state.jobs.remove((site, id))
}
