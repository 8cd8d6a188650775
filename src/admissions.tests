import ./samples { ada, day, vouch, withdrawn }

fn run_from(start: Int) -> Run {
  Run { person: ada, started_at: day(start), expected_end: day(20) }
}

test "a chain stands until it ends, or loses its root or a link" {
  var stored = State {}.endorsements
  stored.put("only", vouch("/root", 9))
  site = Site { name: "Tier 1", operator: "ann", roots: ["/root"] }
  admission = admit(stored, site, run_from(0)) else panic("Ada has a chain")
  expect admission.still_stands(stored, site, run_from(8))
  expect not admission.still_stands(stored, Site { ..site, roots: [] }, run_from(8))
  expect not admission.still_stands(stored, site, run_from(each(-1, 9)))
  expect not admission.still_stands(stored, site, Run { ..run_from(8), person: "/cern/atlas/bo" })

  stored.put("only", withdrawn(vouch("/root", 9)))
  expect not admission.still_stands(stored, site, run_from(8))
}
