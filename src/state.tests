// These tests break each rule in `State.rules` on purpose. The routes never do, so nothing else
// would notice if a rule were weakened or removed.
import ./endorsements { Delegation }
import ./samples { ada, day, delegate, vouch, withdrawn }

// Ann operates everything here.
fn sample_state() -> State {
  var state = State {}
  put_authority(edit state, "ca", "ann")
  state.endorsements.put("standing", vouch("ca", 9))
  state.endorsements.put("renewal", vouch("ca", 20))
  state.endorsements.put("withdrawn", withdrawn(vouch("ca", 9)))
  put_site(edit state, "site", "ann")
  put_job(edit state, "job", "ann")
  state
}

fn is_allowed(user_id: Str, make_edit: fn(edit State)) -> Bool {
  before = sample_state()
  var after = copy before, tx = saved_state.fake_tx(user_id, Moment.epoch())
  make_edit(edit after)
  saved_state.run_rules(before, after, edit tx)
  tx.broken_rule is none
}

fn put_authority(edit state: State, id: Str, operator: Str) {
  state.authorities.put(id, Authority { name: "/cern/ca", operator })
}

test "an authority keeps its name, and the member who registered it" {
  expect is_allowed("bo", state => put_authority(edit state, "new", "bo"))
  expect not is_allowed("bo", state => put_authority(edit state, "new", "ann"))
  expect not is_allowed("bo", state => put_authority(edit state, "ca", "bo"))
  expect not is_allowed("ann", state => state.authorities.remove("ca"))

  renamed = Authority { name: "/fnal/ca", operator: "ann" }
  expect not is_allowed("ann", state => state.authorities.put("ca", renamed))
}

test "a member has at most 100 authorities" {
  count = each(100, 101)
  expect is_allowed("bo", state => for i in 0..count { put_authority(edit state, "{i}", "bo") })
    == (count == 100)
}

fn may_put(user_id: Str, id: Str, endorsement: Endorsement) -> Bool {
  is_allowed(user_id, state => state.endorsements.put(id, endorsement))
}

test "only its operator speaks for an authority" {
  user_id = each("ann", "bo")
  expect may_put(user_id, "new", vouch("ca", 9)) == (user_id == "ann")
  expect may_put(user_id, "standing", withdrawn(vouch("ca", 9))) == (user_id == "ann")
  expect not may_put(user_id, "new", vouch("unregistered", 9))
}

fn delegate_to_ca(name: Name) -> Endorsement {
  delegation = Delegation { authority: "ca", name, prefix: "/", max_length: 1 }
  Endorsement { ..vouch("ca", 9), subject: :authority(delegation) }
}

test "an authority is endorsed under its own name" {
  expect may_put("ann", "new", delegate_to_ca("/cern/ca"))
  expect not may_put("ann", "new", delegate_to_ca("/fnal/ca"))
  expect not may_put("ann", "new", delegate("ca", "/unregistered", 9))
}

test "an endorsement's only change is to be withdrawn for good" {
  expect not may_put("ann", "standing", vouch("ca", 10))
  expect not may_put("ann", "withdrawn", vouch("ca", 9))
  expect not may_put("ann", "withdrawn", withdrawn(vouch("ca", 9), on: 1))
  expect not is_allowed("ann", state => state.endorsements.remove("standing"))
}

fn may_withdraw_and(make_edit: fn(edit State)) -> Bool {
  is_allowed("ann", state => {
    state.endorsements.put("standing", withdrawn(vouch("ca", 9)))
    make_edit(edit state)
  })
}

test "a withdrawal changes no other endorsement, site or job" {
  expect may_withdraw_and(_ => {})
  expect not may_withdraw_and(
    state => state.endorsements.put("renewal", withdrawn(vouch("ca", 20)))
  )
  expect not may_withdraw_and(state => put_site(edit state, "site", "ann", root_count: 1))
  expect not may_withdraw_and(state => state.jobs.remove(("site", "job")))
}

fn may_add(count: Int, endorsement: Endorsement) -> Bool {
  is_allowed("ann", state => for i in 0..count { state.endorsements.put("{i}", endorsement) })
}

test "an authority has at most 100,000 endorsements, 1,000 of them of authorities" {
  set_time_limit(120s)
  expect may_add(99_997, vouch("ca", 9)) and not may_add(99_998, vouch("ca", 9))
  expect may_add(1000, delegate_to_ca("/cern/ca")) and not may_add(1001, delegate_to_ca("/cern/ca"))
}

fn put_site(edit state: State, id: Str, operator: Str, root_count: Size = 0) {
  roots = List.filled_by(root_count, i => "{i}")
  state.sites.put(id, Site { name: "Tier 1", operator, roots })
}

test "only its operator changes a site" {
  expect is_allowed("ann", state => put_site(edit state, "site", "ann", root_count: 1))
  expect not is_allowed("bo", state => put_site(edit state, "site", "ann", root_count: 1))
  expect not is_allowed("bo", state => put_site(edit state, "site", "bo"))
  expect not is_allowed("bo", state => put_site(edit state, "new", "ann"))
}

test "a member has at most 100 sites, each with at most 1,000 roots" {
  expect is_allowed("bo", state => for i in 0..100 { put_site(edit state, "{i}", "bo", 1000) })
  expect not is_allowed("bo", state => for i in 0..101 { put_site(edit state, "{i}", "bo") })
  expect not is_allowed("bo", state => put_site(edit state, "new", "bo", 1001))
}

test "a site remembers when it last removed each of its last 1,000 roots" {
  var site = Site { name: "Tier 1", operator: "ann" }
  for i in 0..=1000 { site.remove_root("{i}", day(0)) }
  site.remove_root("500", day(1))
  expect site.removed_roots.size == 1000 and site.removed_roots[0].authority == "1"
  expect site.removed_roots.filter(root => root.authority == "500").map(root => root.removed_at)
    == [day(1)]
}

fn put_job(edit state: State, id: Str, owner: Str) {
  run = Run { person: ada, started_at: day(0), expected_end: day(1) }
  state.jobs.put(("site", id), Private(owner, Job { run }))
}

test "a site's jobs belong to its operator" {
  expect is_allowed("ann", state => state.jobs.remove(("site", "job")))
  expect not is_allowed("bo", state => state.jobs.remove(("site", "job")))
  expect not is_allowed(each("ann", "bo"), state => put_job(edit state, "new", "bo"))
}

test "a site has at most 100,000 running jobs" {
  set_time_limit(120s)
  expect is_allowed("ann", state => for i in 1..100_000 { put_job(edit state, "{i}", "ann") })
  expect not is_allowed("ann", state => for i in 1..100_001 { put_job(edit state, "{i}", "ann") })
}
