import random { Rng }
import tasks
import server/saved_state
import ./endorsements { Endorsement }
import ./model
import ./names
import ./samples { ada, day, day_of, store_of, vouch, withdrawn }

// It's spent once it has been asked this many times.
type Countdown { left: Int }

Countdown is Budget {
  fn ask(edit self) -> Budget.ask {
    @left -= 1
    if @left >= 0 { :granted } else { :spent }
  }
}

// The sites on either side of "site" have the same jobs. A job's id is its position.
fn state_of(world: model.World, runs: [Run]) -> State {
  var state = State { endorsements: store_of(world.recorded), bans: world.stored_bans() }
  for site in ["before", "site", "site after"] {
    state.sites.insert(site, world.site())
    for id, run in runs {
      state.jobs.insert((site, id.zero_pad(2)), Private("ann", Job { run }))
    }
  }

  state
}

// A page on day 4, which has time for `spare` searches after its first.
fn page_of(state: State, wanted: Wanted, only_endangered: Bool, spare: Int) -> Page<JobView> {
  operator = access.operator_in_change(state, saved_state.fake_tx("ann", day(4)), "site")
  with Budget = Countdown { left: spare } {
    check_jobs(state, operator, "site", wanted, day(4), only_endangered)
  }
}

test "a page that's out of time checks one job, and those after it that need no search" {
  recorded = [withdrawn(vouch("/root", 20), on: 2), vouch("/root", 20, person: "/fnal/bo")]
  people: List<Text> = ["/fnal/bo", ada, ada, "/fnal/bo"]
  runs = people.map(person => Run { person, started_at: day(1), expected_end: day(9) })
  state = state_of(model.World { roots: ["/root"], recorded }, runs)

  var from = "", pages = List<List<Text>>()
  loop {
    page = page_of(state, Wanted { from }, only_endangered: true, spare: 0)
    pages.push(page.items.map(job => job.id))
    from = page.next else break
  }

  expect pages == [[], ["01", "02"], []]
}

test "wherever the pages end, they have each job once, in order and with its danger" (seed: Int) {
  var rng = random.new(seed)
  var world = model.random_world(edit rng)
  model.add_removed_roots(edit world, edit rng)
  if rng.below(2) == 0 { model.add_bans(edit world, edit rng) }
  runs = List.filled_by(rng.below(25), _ => random_run(edit rng))
  state = state_of(world, runs)
  only_endangered = rng.below(2) == 0

  var from = "", listed = List<JobView>(), pages = 0
  loop {
    page = page_of(state, Wanted { from, limit: 1 + rng.below(6) }, only_endangered, rng.below(4))
    listed += page.items
    pages += 1
    from = page.next else break
    expect pages < runs.size
  }

  // Each job is checked by itself, so that nothing is remembered from another.
  site = error.found(state.sites.get("site"))
  var expected = List<JobView>()
  for id, run in runs {
    var watch = Watch(state.endorsements, site, state.bans_at("site"), day(4))
    danger = watch.danger_to(id.zero_pad(2), run)
    if danger is not none or not only_endangered {
      expected.push(JobView(id.zero_pad(2), Job { run }, danger))
    }
  }

  // Where several chains were lost, any of them may be named, so the model judges that.
  expect listed.map(job => without_blame(job)) == expected.map(job => without_blame(job))
  for job in listed {
    if job.person == ada
        and job.danger is some(DangerView { cut_off_at, cause, endorsements, bans }) {
      danger = Danger { cut_off_at: error.found(time.parse(cut_off_at)), cause, endorsements, bans }
      expect model.is_explained(world, day_of(job.started_at), 4, danger, job.id)
    }
  }
}

fn random_run(edit rng: Rng) -> Run {
  person = if rng.below(3) == 0 { "/cern/atlas/bo" } else { ada }
  Run { person, started_at: day(rng.below(5)), expected_end: day(3 + rng.below(10)) }
}

fn without_blame(job: JobView) -> JobView {
  JobView {
    ..job,
    danger: job.danger.map(danger => DangerView { ..danger, endorsements: [], bans: [] }),
  }
}

// Whichever way the 20,000 endorsements are shared out, they'd take several times the limit.
test "a page's memory doesn't grow with the endorsements of the people that it has checked" {
  (people, is_endangered) = (each(40, 1000), each(false, true))
  renewals = 20_000 / people
  var recorded = List<Endorsement>(), runs = List<Run>()
  for i in 0..people {
    person: names.Name = "/cern/person{i}"
    for number in 0..renewals {
      recorded.push(vouch("/root", 5 + number, 4 + number, person))
    }

    until = if is_endangered { 5 + renewals } else { 5 }
    runs.push(Run { person, started_at: day(4), expected_end: day(until) })
  }

  state = state_of(model.World { roots: ["/root"], recorded }, runs)
  page = tasks.isolated(
    limits: tasks.Limits { memory: 2 << 20 },
    () => page_of(state, Wanted { limit: 1000 }, only_endangered: true, spare: people),
  )
  expect page.next is none and page.items.size == if is_endangered { people } else { 0 }
}
