// These tests break each rule in `State.rules` on purpose. The routes never do, so nothing else
// would notice if a rule were weakened or removed.
import random { Rng }
import ./endorsements { Delegation }
import ./samples { ada, ban, day, delegate, site_of, vouch, withdrawn }

// Ann operates everything here.
fn sample_state() -> State {
  var state = State {}
  put_authority(edit state, "ca", "ann")
  state.endorsements.put("standing", vouch("ca", 9))
  state.endorsements.put("renewal", vouch("ca", 20))
  state.endorsements.put("withdrawn", withdrawn(vouch("ca", 9)))
  put_site(edit state, "site", "ann")
  put_job(edit state, "job", "ann")
  state.bans.put(("site", "ban"), ban(:people(ada)))
  state
}

fn is_allowed(user_id: Str, make_edit: fn(edit State)) -> Bool {
  is_allowed_after(sample_state(), user_id, make_edit)
}

fn is_allowed_after(before: State, user_id: Str, make_edit: fn(edit State)) -> Bool {
  var after = copy before, tx = saved_state.fake_tx(user_id, Moment.epoch())
  make_edit(edit after)
  saved_state.run_rules(before, after, edit tx)
  tx.broken_rule is none
}

fn put_authority(edit state: State, id: Str, operator: Str) {
  state.authorities.put(id, Authority { name: "/cern/ca", operator })
}

test "an authority keeps its name, and the member who registered it" {
  expect is_allowed("bo", state => put_authority(edit state, "new", "bo"))
  expect not is_allowed("bo", state => put_authority(edit state, "new", "ann"))
  expect not is_allowed("bo", state => put_authority(edit state, "ca", "bo"))
  expect not is_allowed("ann", state => state.authorities.remove("ca"))

  renamed = Authority { name: "/fnal/ca", operator: "ann" }
  expect not is_allowed("ann", state => state.authorities.put("ca", renamed))
}

test "a member has at most 100 authorities" {
  count = each(100, 101)
  expect is_allowed("bo", state => for i in 0..count { put_authority(edit state, "{i}", "bo") })
    == (count == 100)
}

fn may_put(user_id: Str, id: Str, endorsement: Endorsement) -> Bool {
  is_allowed(user_id, state => state.endorsements.put(id, endorsement))
}

test "only its operator speaks for an authority" {
  user_id = each("ann", "bo")
  expect may_put(user_id, "new", vouch("ca", 9)) == (user_id == "ann")
  expect may_put(user_id, "standing", withdrawn(vouch("ca", 9))) == (user_id == "ann")
  expect not may_put(user_id, "new", vouch("unregistered", 9))
}

fn delegate_to_ca(name: Name) -> Endorsement {
  delegation = Delegation { authority: "ca", name, prefix: "/", max_length: 1 }
  Endorsement { ..vouch("ca", 9), subject: :authority(delegation) }
}

test "an authority is endorsed under its own name" {
  expect may_put("ann", "new", delegate_to_ca("/cern/ca"))
  expect not may_put("ann", "new", delegate_to_ca("/fnal/ca"))
  expect not may_put("ann", "new", delegate("ca", "/unregistered", 9))
}

test "an endorsement's only change is to be withdrawn for good" {
  expect not may_put("ann", "standing", vouch("ca", 10))
  expect not may_put("ann", "withdrawn", vouch("ca", 9))
  expect not may_put("ann", "withdrawn", withdrawn(vouch("ca", 9), on: 1))
  expect not is_allowed("ann", state => state.endorsements.remove("standing"))
}

fn may_withdraw_and(make_edit: fn(edit State)) -> Bool {
  is_allowed("ann", state => {
    state.endorsements.put("standing", withdrawn(vouch("ca", 9)))
    make_edit(edit state)
  })
}

test "a withdrawal changes no other endorsement, site, job or ban" {
  expect may_withdraw_and(_ => {})
  expect not may_withdraw_and(
    state => state.endorsements.put("renewal", withdrawn(vouch("ca", 20)))
  )
  expect not may_withdraw_and(state => put_site(edit state, "site", "ann", root_count: 1))
  expect not may_withdraw_and(state => state.jobs.remove(("site", "job")))
  expect not may_withdraw_and(state => state.bans.remove(("site", "ban")))
}

fn may_add(count: Int, endorsement: Endorsement) -> Bool {
  is_allowed("ann", state => for i in 0..count { state.endorsements.put("{i}", endorsement) })
}

test "an authority has at most 100,000 endorsements, 1,000 of them of authorities" {
  set_time_limit(120s)
  expect may_add(99_997, vouch("ca", 9)) and not may_add(99_998, vouch("ca", 9))
  expect may_add(1000, delegate_to_ca("/cern/ca")) and not may_add(1001, delegate_to_ca("/cern/ca"))
}

// Times that are just either side of 30 days ago are likely. The rules are run on day 0.
fn random_time(edit rng: Rng) -> Moment {
  if rng.below(2) == 0 { day(-30) + 1us * (rng.below(3) - 1) } else { day(rng.below(100) - 70) }
}

// Checks that after a random past, "ca" has room for exactly as many more like `fresh` as it
// should.
fn check_room(edit rng: Rng, fresh: Endorsement, quota: Int) {
  var before = State {}, room = quota
  put_authority(edit before, "ca", "ann")
  for i in 0..60 {
    earlier = Endorsement {
      issuer: ["ca", "ca", "c", "ca2"][rng.below(4)],
      subject: if rng.below(3) == 0 { :person(ada) } else { delegate_to_ca("/cern/ca").subject },
      starts_at: day(-99),
      ends_at: random_time(edit rng),
      withdrawn_at: if rng.below(2) == 0 { random_time(edit rng) } else { none },
    }

    before.endorsements.put("earlier {i}", earlier)
    is_old = earlier.ends_at <= day(-30) or (earlier.withdrawn_at else day(0)) <= day(-30)
    is_in_quota = fresh.subject is :person(_) or earlier.subject is :authority(_)
    if earlier.issuer == "ca" and is_in_quota and not is_old { room -= 1 }
  }

  for i in 1..room { before.endorsements.put("{i}", fresh) }
  for has_room in [true, false, false] {
    may_record = is_allowed_after(before, "ann", state => state.endorsements.put("new", fresh))
    expect may_record == has_room

    // These work even over the quota, where a clock that's set back can leave an authority.
    ended = Endorsement { ..fresh, starts_at: day(-99), ends_at: day(-30) }
    expect is_allowed_after(before, "ann", state => state.endorsements.put("new", ended))
    expect is_allowed_after(before, "ann", state => state.endorsements.put("1", withdrawn(fresh)))
    before.endorsements.put("{before.endorsements.size()}", fresh)
  }
}

test "only the last 30 days count toward the quota of authorities" (seed: Int) {
  var rng = random.new(seed)
  check_room(edit rng, delegate_to_ca("/cern/ca"), quota: 1000)
}

test "only the last 30 days count toward the quota of all endorsements" {
  set_time_limit(120s)
  var rng = random.new(1)
  check_room(edit rng, vouch("ca", 9, from: 5), quota: 100_000)
}

fn put_site(edit state: State, id: Str, operator: Str, root_count: Size = 0) {
  roots = List.filled_by(root_count, i => "{i}")
  state.sites.put(id, Site { name: "Tier 1", operator, roots })
}

test "only its operator changes a site" {
  expect is_allowed("ann", state => put_site(edit state, "site", "ann", root_count: 1))
  expect not is_allowed("bo", state => put_site(edit state, "site", "ann", root_count: 1))
  expect not is_allowed("bo", state => put_site(edit state, "site", "bo"))
  expect not is_allowed("bo", state => put_site(edit state, "new", "ann"))
}

test "a member has at most 100 sites, each with at most 1,000 roots" {
  expect is_allowed("bo", state => for i in 0..100 { put_site(edit state, "{i}", "bo", 1000) })
  expect not is_allowed("bo", state => for i in 0..101 { put_site(edit state, "{i}", "bo") })
  expect not is_allowed("bo", state => put_site(edit state, "new", "bo", 1001))
}

test "a site remembers when it last removed each of its last 1,000 roots" {
  var site = site_of([])
  for i in 0..=1000 { site.remove_root("{i}", day(0)) }
  site.remove_root("500", day(1))
  expect site.removed_roots.size == 1000 and site.removed_roots[0].authority == "1"
  expect site.removed_roots.filter(root => root.authority == "500").map(root => root.removed_at)
    == [day(1)]
}

fn put_job(edit state: State, id: Str, owner: Str) {
  run = Run { person: ada, started_at: day(0), expected_end: day(1) }
  state.jobs.put(("site", id), Private(owner, Job { run }))
}

test "a site's jobs belong to its operator" {
  expect is_allowed("ann", state => state.jobs.remove(("site", "job")))
  expect not is_allowed("bo", state => state.jobs.remove(("site", "job")))
  expect not is_allowed(each("ann", "bo"), state => put_job(edit state, "new", "bo"))
}

test "a site has at most 100,000 running jobs" {
  set_time_limit(120s)
  expect is_allowed("ann", state => for i in 1..100_000 { put_job(edit state, "{i}", "ann") })
  expect not is_allowed("ann", state => for i in 1..100_001 { put_job(edit state, "{i}", "ann") })
}

test "a site's bans belong to its operator" {
  (user_id, owner) = (each("ann", "bo"), each("ann", "bo"))
  expect is_allowed(user_id, state => state.bans.remove(("site", "ban"))) == (user_id == "ann")
  expect is_allowed(
    user_id,
    state => state.bans.put(("site", "new"), ban(:people("/"), owner: owner)),
  ) == (user_id == "ann" and owner == "ann")
}

fn may_ban_and(make_edit: fn(edit State)) -> Bool {
  is_allowed("ann", state => {
    state.bans.put(("site", "new"), ban(:authority("ca")))
    make_edit(edit state)
  })
}

test "a ban is only made or lifted, which changes nothing else" {
  expect may_ban_and(_ => {})
  expect not may_ban_and(state => state.bans.remove(("site", "ban")))
  expect not may_ban_and(state => state.endorsements.put("new", vouch("ca", 9)))
  expect not may_ban_and(state => put_site(edit state, "site", "ann", root_count: 1))
  expect not may_ban_and(state => state.jobs.remove(("site", "job")))
  expect not is_allowed(
    "ann",
    state => state.bans.put(("site", "ban"), ban(:people(ada), until: 1)),
  )
}

test "a site has at most 10,000 bans that haven't ended, and can always lift one" {
  var before = sample_state()
  for i in 0..9998 {
    before.bans.put(("site", "{i}"), ban(:people(ada), until: 1))
  }

  before.bans.put(("site", "just ended"), ban(:people(ada), until: 0))
  before.bans.put(("site after", "ban"), ban(:people(ada)))
  for i, has_room in [true, false, false] {
    expect has_room == is_allowed_after(
      before,
      "ann",
      state => state.bans.put(("site", "new"), ban(:people("/"))),
    )
    expect is_allowed_after(before, "ann", state => state.bans.remove(("site", "ban")))
    before.bans.put(("site", "extra {i}"), ban(:people(ada)))
  }
}
