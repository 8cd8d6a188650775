// These tests run the real server on a simulated network, disk and clock.
import json { Json }
import tasks
import server/scenarios { move_clock, power_loss, start }
import ./clients {
  add_authority, add_ban, authority, chain_of, endorse, start_job, try_job, withdraw, revise_job,
  issuer, lift, march, people, person, try_ban,
}
import ./grids { Grid, with_grid }

test "bans are listed in pages as they were made, until they're lifted" with scenarios {
  with_grid(grid => {
    Grid { ann, site, .. } = grid
    terms = "\"subject\":{issuer(grid.main)},\"ends_at\":\"{march(2)}\",\"reason\":\"stolen\""
    full = ann.post("/sites/{site}/bans", "\{{terms}}")
    expect full.status() == 201 and full.body.contains(terms)
    expect full.is_time_near("created_at", 0s)
    bare = ann.post("/sites/{site}/bans", "\{\"subject\":{people("/cern")}}")
    expect bare.json_at("subject") == people("/cern")
    expect bare.json_at("ends_at") == "null" and bare.json_at("reason") == "null"

    power_loss()
    start([])
    move_clock(48h)
    first = ann.get("/sites/{site}/bans?limit=1")
    second = ann.get("/sites/{site}/bans?limit=1&from={first.text_at("next")}")
    expect first.json_at("items") == "[{full.body}]" and second.json_at("items") == "[{bare.body}]"
    expect second.json_at("next") == "null"

    expect lift(ann, site, full.text_at("id")).status() == 204
    expect lift(ann, site, full.text_at("id")).status() == 404
    expect ann.get("/sites/{site}/bans").json_at("items") == "[{bare.body}]"
  })
}

test "another member is refused as for a site's jobs, whether or not the ban exists"
    with scenarios {
  with_grid(grid => {
    Grid { ann, bo, site, .. } = grid
    ban = add_ban(ann, site, people("/cern/ada"))
    refusals = [
      try_ban(bo, site, people("/cern/bo")),
      try_ban(bo, site, issuer("nobody")),
      bo.get("/sites/{site}/bans"),
      lift(bo, site, ban),
      lift(bo, site, "nothing"),
      bo.get("/sites/{site}/jobs"),
    ]
    for refusal in refusals {
      expect refusal.status() == 403 and refusal.text_at("error") == "not_your_site"
    }

    expect lift(bo, grid.other_site, ban).status() == 404
    expect bo.get("/sites/nowhere/bans").status() == 404
    expect bo.get("/sites/{grid.other_site}/bans").int_at("items.size") == 0
    expect ann.get("/sites/{site}/bans").int_at("items.size") == 1
  })
}

test "a ban with bad terms is refused" with scenarios {
  with_grid(grid => {
    Grid { ann, site, .. } = grid
    for prefix in ["cern", "", "/cern/", "/cern/ada\u{a0}"] {
      expect try_ban(ann, site, people(prefix)).status() == 400
    }

    unknown = try_ban(ann, site, issuer("nobody"))
    expect unknown.status() == 400 and unknown.text_at("error") == "unknown_authority"
    ended = try_ban(ann, site, people("/"), ends_at: "2027-02-28T09:00:00Z")
    expect ended.status() == 400 and ended.text_at("error") == "bad_dates"
    for (size, status) in [(0, 400), (257, 400), (256, 201)] {
      expect ann.get("/sites/{site}/bans").int_at("items.size") == 0
      body = "\{\"subject\":{people("/")},\"reason\":\"{"x".repeat(size)}\"}"
      expect ann.post("/sites/{site}/bans", body).status() == status
    }
  })
}

test "a ban on people covers whole parts of a name, at any time, and at just one site"
    with scenarios {
  with_grid(grid => {
    Grid { ann, bo, site, .. } = grid
    move_clock(24h)
    ban = add_ban(ann, site, people("/cern/ada"))
    for _ in 0..2 {
      for at in ["", march(2), march(29)] { expect chain_of(bo, site, "/cern/ada", at) is none }
      expect chain_of(bo, site, "/cern/adam")?.0 == march(30)
      expect chain_of(bo, grid.other_site, "/cern/ada")?.0 == march(30)
      power_loss()
      start([])
    }

    expect lift(ann, site, ban).status() == 204
    for at in ["", march(2)] { expect chain_of(bo, site, "/cern/ada", at)?.0 == march(30) }
  })
}

test "a ban on an authority leaves other chains, and counts until just before its end"
    with scenarios {
  with_grid(grid => {
    Grid { ann, site, .. } = grid
    _ = add_ban(ann, site, issuer(grid.main), ends_at: march(5))
    for at in ["", march(4), "2027-03-04T23:59:59.999999Z"] {
      expect chain_of(ann, site, "/cern/ada", at) is some((end, [_, last]))
        and end == march(5)
        and last == grid.spare_to_ada
      expect chain_of(ann, site, "/cern/bo", at) is none
    }

    expect chain_of(ann, site, "/cern/ada", at: march(5))?.0 == march(30)
  })
}

test "a banned authority can't stand in for another that has the same way down" with scenarios {
  with_grid(grid => {
    Grid { ann, site, root, .. } = grid
    (a, b) = (add_authority(ann, "/cern/a"), add_authority(ann, "/cern/b"))
    low = add_authority(ann, "/cern/low")
    _ = endorse(ann, root, authority(a, "/cern", 2), until: 50)
    _ = endorse(ann, root, authority(b, "/cern", 1), until: 50)
    _ = endorse(ann, a, authority(low, "/cern", 1), until: 50)
    b_to_low = endorse(ann, b, authority(low, "/cern", 1), until: 50)
    low_to_cy = endorse(ann, low, person("/cern/cy"), until: 50)
    before = chain_of(ann, site, "/cern/cy")
    expect before?.0 == march(50)

    _ = add_ban(ann, site, people("/cern/a"))
    expect chain_of(ann, site, "/cern/cy") == before
    _ = add_ban(ann, site, issuer(a))
    expect chain_of(ann, site, "/cern/cy") is none
    root_to_b = endorse(ann, root, authority(b, "/cern", 2), until: 20)
    expect chain_of(ann, site, "/cern/cy") == (march(20), [root_to_b, b_to_low, low_to_cy])
  })
}

data Danger is Json { cut_off_at: Text, cause: Text, endorsements: List<Text>, bans: List<Text> }

// The danger to each job at the grid's site. A cut-off at this very moment is given as "now".
fn Grid.dangers(self, limit: Int = 100) -> List<Danger?> {
  var dangers = List<Danger?>(), from = ""
  loop {
    page = @ann.get("/sites/{@site}/jobs?limit={limit}&from={from}")
    for i in 0..page.int_at("items.size") {
      var danger = json.decode<Danger?>(page.json_at("items.{i}.danger"))
      if edit danger is some(found) and page.is_time_near("items.{i}.danger.cut_off_at", 0s) {
        found.cut_off_at = "now"
      }

      dangers.push(danger)
    }

    if page.json_at("next") == "null" { return dangers }
    from = page.text_at("next")
  }
}

fn banned(cut_off_at: Str, take bans: List<Text>) -> Danger? {
  Danger { cut_off_at, cause: "ban", endorsements: [], bans }
}

fn Grid.refusal(self, name: Str) -> Text {
  reply = try_job(@ann, @site, name, until: 10)
  expect reply.status() == 409
  reply.text_at("error")
}

fn blamed(cut_off_at: Str, cause: Str, endorsement: Text) -> Danger? {
  Danger { cut_off_at, cause, endorsements: [endorsement], bans: [] }
}

test "a banned person's job keeps running, and is endangered until the ban is lifted"
    with scenarios {
  with_grid(grid => {
    Grid { ann, site, .. } = grid
    job = start_job(ann, site, "/cern/ada", until: 10)
    expect grid.dangers() == [none]
    ban = add_ban(ann, site, people("/cern/ada"))
    expect grid.dangers() == [banned("now", [ban])] and grid.refusal("/cern/ada") == "banned"
    expect grid.refusal("/cern/ada/stranger") == "no_valid_chain"
    expect revise_job(ann, site, job, until: 11).text_at("danger.bans.0") == ban
    power_loss()
    start([])
    expect grid.dangers() == [banned("now", [ban])] and grid.refusal("/cern/ada") == "banned"
    expect lift(ann, site, ban).status() == 204
    expect grid.dangers() == [none] and try_job(ann, site, "/cern/ada", until: 10).status() == 201
  })
}

test "a ban is blamed only by the jobs from before it, even if the clock is set back"
    with scenarios {
  step = each(0s, 30s, 1h)
  with_grid(grid => {
    Grid { ann, site, .. } = grid
    for (name, until) in [("/cern/ada", 3), ("/cern/ada", 10), ("/cern/bo", 10)] {
      _ = start_job(ann, site, name, until)
    }

    move_clock(-step)
    ban = add_ban(ann, site, issuer(grid.main))
    move_clock(-step)
    fourth = try_job(ann, site, "/cern/ada", until: 10)
    expiry = blamed(march(5), "expiry", grid.spare_to_ada)
    expect json.decode<Danger?>(fourth.json_at("danger")) == expiry
    for limit in [1, 100] {
      expect grid.dangers(limit) == [none, banned(march(5), [ban]), banned("now", [ban]), expiry]
    }
  })
}

test "a ban's end closes a gap as a renewal does" with scenarios {
  with_grid(grid => {
    Grid { ann, site, .. } = grid
    _ = start_job(ann, site, "/cern/ada", until: 10)
    _ = add_ban(ann, site, issuer(grid.main), ends_at: march(5))
    expect grid.dangers() == [none]
    longer = add_ban(ann, site, issuer(grid.main), ends_at: "2027-03-05T00:00:01Z")
    expect grid.dangers() == [banned(march(5), [longer])]
  })
}

test "a ban isn't blamed for a chain that has also been withdrawn" with scenarios {
  with_grid(grid => {
    Grid { ann, site, .. } = grid
    _ = start_job(ann, site, "/cern/bo", until: 10)
    _ = add_ban(ann, site, issuer(grid.main))
    expect grid.refusal("/cern/bo") == "banned"
    expect withdraw(ann, grid.root_to_main).status() == 200
    expect grid.refusal("/cern/bo") == "no_valid_chain"
    expect grid.dangers() == [blamed("now", "withdrawal", grid.root_to_main)]
  })
}

test "overlapping bans are all named, oldest first, and each stands alone" with scenarios {
  with_grid(grid => {
    Grid { ann, site, .. } = grid
    _ = start_job(ann, site, "/cern/bo", until: 10)
    (first, second) = (add_ban(ann, site, issuer(grid.root)), add_ban(ann, site, people("/")))
    expect grid.dangers() == [banned("now", [first, second])]
    expect ann.get("/sites/{site}").json_at("roots") == json.encode([grid.root])
    expect lift(ann, site, first).status() == 204
    expect grid.dangers() == [banned("now", [second])]
    expect lift(ann, site, second).status() == 204
    expect grid.dangers() == [none]
  })
}

test "a coming expiry names a link of the chain that no ban blocks" with scenarios {
  bans_main = each(true, false)
  with_grid(grid => {
    Grid { ann, site, .. } = grid
    spare_to_bo = endorse(ann, grid.spare, person("/cern/bo"), until: 30)
    _ = start_job(ann, site, "/cern/bo", until: 40)
    _ = add_ban(ann, site, issuer(if bans_main { grid.main } else { grid.spare }))
    expect grid.dangers()
      == [blamed(march(30), "expiry", if bans_main { spare_to_bo } else { grid.main_to_bo })]
  })
}

test "a start that races a ban is refused, or is there by the ban's 201 and blames it"
    with scenarios {
  with_grid(grid => {
    Grid { ann, site, .. } = grid
    replies = simulate(only: [], () => tasks.map_index(3, i => {
      if i != 1 { return try_job(ann, site, "/cern/ada", until: 10) }
      _ = add_ban(ann, site, people("/cern/ada"))
      ann.get("/sites/{site}/endangered-jobs")
    }))

    started = replies.count(reply => reply.status() == 201)
    expect replies.count(reply => reply.status() == 409 and reply.text_at("error") == "banned")
      == 2 - started
    expect replies[1].int_at("items.size") == started
    expect grid.dangers().map(danger => danger?.cause else "") == List.filled(started, "ban")
  })
}

test "whatever fails, a ban that was acknowledged counts" with scenarios {
  with_grid(grid => {
    Grid { ann, site, .. } = grid
    reply = simulate(() => try_ban(ann, site, people("/cern/ada")))
    is_listed = ann.get("/sites/{site}/bans").int_at("items.size") > 0
    if reply.end is :status(201) { expect is_listed }
    expect (chain_of(ann, site, "/cern/ada") is none) == is_listed
  })
}
