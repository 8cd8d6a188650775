// The routes by which a site reports its running jobs, and learns which are endangered.
import error
import json { Json }
import server/http { Created, Reply, Request, Response, SignedIn }
import server/private_rows { Private }
import server/verbs { Verbs }
import ./access { Operator }
import ./forecast { Danger, Run }
import ./names { Name }
import ./paging { Page, Wanted }
import ./state { database, Job, Label, State }
import ./watch { Watch }

pub fn add_routes(edit router: http.Router<Text>) {
  router.write("POST /sites/:site/jobs", start)
  router.read("GET /sites/:site/jobs", list_running)
  router.read("GET /sites/:site/endangered-jobs", list_endangered)
  router.write("PATCH /sites/:site/jobs/:id", revise)
  router.write("DELETE /sites/:site/jobs/:id", finish)
}

data JobView {
  id: Text,
  label: Text?,
  person: Text,
  started_at: Moment,
  expected_end: Moment,
  danger: Danger?,
}

JobView is Json { writes_null = true }

fn JobView.new(id: Str, job: Job, take danger: Danger?) -> JobView {
  Run { person, started_at, expected_end } = job.run
  JobView { id, label: job.label, person, started_at, expected_end, danger }
}

data NewJob is Json { person: Name, expected_end: Moment, label: Label? = none }

fn start(caller: SignedIn<Text>, request: Request, site: Str, new: NewJob) -> Response {
  database.write(request, caller, (state, tx) => {
    var watch = Watch(state, access.own_site(state, tx.user_id, site), tx.now)
    run = Run { person: new.person, started_at: tx.now, expected_end: new.expected_end }
    check_dates(run)
    if watch.chain_end(state, run.person) is none {
      fail error.conflict("This person has no valid chain at this site.", code: "no_valid_chain")
    }

    id = tx.new_id()
    job = Job { run, label: new.label }
    state.jobs.insert((site, id), Private(tx.user_id, job))
    Created(JobView(id, job, watch.danger_to(state, run))).respond()
  })
}

fn check_dates(run: Run) {
  if run.expected_end <= run.started_at {
    fail error.bad_request("A job has to end after it starts.", code: "bad_dates")
  }
}

fn list_running(
  caller: SignedIn<Text>,
  request: Request,
  site: Str,
  wanted: Wanted,
) -> Page<JobView> {
  list(caller, request, site, wanted, only_endangered: false)
}

fn list_endangered(
  caller: SignedIn<Text>,
  request: Request,
  site: Str,
  wanted: Wanted,
) -> Page<JobView> {
  list(caller, request, site, wanted, only_endangered: true)
}

fn list(
  caller: SignedIn<Text>,
  request: Request,
  site: Str,
  wanted: Wanted,
  only_endangered: Bool,
) -> Page<JobView> {
  now = Clock.now()
  database.read(request, state => {
    operator = access.operator_of(state, caller, site)
    var watch = Watch(state, operator.site, now)
    page = state.jobs.all().under(site).page(wanted.from, wanted.limit, ((_, id), stored) => {
      job = operator.read_job(stored)
      danger = watch.danger_to(state, job.run)
      if only_endangered and danger is none { return none }
      JobView(id, job, danger)
    })

    Page(page)
  })
}

data Revision is Json { expected_end: Moment }

fn revise(caller: SignedIn<Text>, request: Request, site: Str, id: Str, new: Revision) -> Response {
  database.write(request, caller, (state, tx) => {
    operator = access.operator_in_change(state, tx, site)
    var job = operator.read_job(error.found(state.jobs.get((site, id))))
    job.run.expected_end = new.expected_end
    check_dates(job.run)
    state.jobs.put((site, id), Private(tx.user_id, job))

    var watch = Watch(state, operator.site, tx.now)
    http.json_of(200, JobView(id, job, watch.danger_to(state, job.run)))
  })
}

fn finish(caller: SignedIn<Text>, request: Request, site: Str, id: Str) -> Response {
  database.write(request, caller, (state, tx) => {
    _ = access.own_site(state, tx.user_id, site)
    _ = error.found(state.jobs.get((site, id)))
    state.jobs.remove((site, id))
    http.empty(204)
  })
}
