// These tests break each rule in `State.rules` on purpose. The routes never do, so nothing else
// would notice if a rule were weakened or removed.

// Ann operates everything here.
fn sample_state() -> State {
  var state = State {}
  put_authority(edit state, "ca", "ann")
  state
}

fn is_allowed(user_id: Str, make_edit: fn(edit State)) -> Bool {
  before = sample_state()
  var after = copy before, tx = saved_state.fake_tx(user_id, Moment.epoch())
  make_edit(edit after)
  saved_state.run_rules(before, after, edit tx)
  tx.broken_rule is none
}

fn put_authority(edit state: State, id: Str, operator: Str) {
  state.authorities.put(id, Authority { name: "/cern/ca", operator })
}

test "an authority keeps its name, and the member who registered it" {
  expect is_allowed("bo", state => put_authority(edit state, "new", "bo"))
  expect not is_allowed("bo", state => put_authority(edit state, "new", "ann"))
  expect not is_allowed("bo", state => put_authority(edit state, "ca", "bo"))
  expect not is_allowed("ann", state => state.authorities.remove("ca"))

  renamed = Authority { name: "/fnal/ca", operator: "ann" }
  expect not is_allowed("ann", state => state.authorities.put("ca", renamed))
}

test "a member has at most 100 authorities" {
  count = each(100, 101)
  expect is_allowed("bo", state => for i in 0..count { put_authority(edit state, "{i}", "bo") })
    == (count == 100)
}
