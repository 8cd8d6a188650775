import ./samples { ada, ban, day, site_of, vouch, withdrawn }

fn run_from(start: Int) -> Run {
  Run { person: ada, started_at: day(start), expected_end: day(20) }
}

test "a chain stands until it ends, or loses its root or a link" {
  var stored = State {}.endorsements
  stored.put("only", vouch("/root", 9))
  site = site_of()
  :admitted(admission) = admit(stored, site, no_bans(), run_from(0)) else panic("Ada has a chain")
  expect admission.still_stands(stored, site, no_bans(), run_from(8))
  expect not admission.still_stands(stored, Site { ..site, roots: [] }, no_bans(), run_from(8))
  expect not admission.still_stands(stored, site, no_bans(), run_from(each(-1, 9)))
  expect not admission.still_stands(stored, site, no_bans(), Run {
    ..run_from(8),
    person: "/cern/atlas/bo",
  })

  stored.put("only", withdrawn(vouch("/root", 9)))
  expect not admission.still_stands(stored, site, no_bans(), run_from(8))
}

test "a chain doesn't stand while a ban blocks it" {
  var state = State {}
  state.endorsements.put("only", vouch("/root", 9))
  site = site_of()
  :admitted(admission) =
    admit(state.endorsements, site, no_bans(), run_from(0)) else panic("Ada has a chain")
  state.bans.put(("site", "ban"), ban(each(:people("/cern"), :authority("/root")), until: 5))
  expect not admission.still_stands(state.endorsements, site, state.bans_at("site"), run_from(4))
  expect admission.still_stands(state.endorsements, site, state.bans_at("site"), run_from(5))
  expect admission.still_stands(state.endorsements, site, state.bans_at("other"), run_from(4))
}
