// These tests run the real server on a simulated network, disk and clock.
import json
import random
import tasks
import time
import server/access_test { Customer }
import server/request_search
import server/scenarios {
  Reply, TestClient, anonymous, checkpoint, move_clock, power_loss, set_disk_fault, start, wait,
}
import server/two_worlds
import ./clients {
  add_authority, add_site, authority, blame_at, chain_of, try_change_password, endangered_ids,
  revise_job, start_job, try_job, endorse, log_in, march, person, sign_up, try_endorse, withdraw,
  add_ban, issuer, people, try_ban,
}
import ./mirror
import ./samples { ada }

fn with_server(scenario: fn()) { scenarios.run(main, scenario) }

test "a member registers an authority, whose name has to be a path" with scenarios {
  with_server(() => {
    ann = sign_up("ann")
    expect ann.post("/authorities", `{"name":"/cern/ca"}`).text_at("name") == "/cern/ca"
    expect ann.post("/authorities", `{"name":"cern"}`).status() == 400
    expect anonymous().post("/authorities", `{"name":"/cern/ca"}`).status() == 401
  })
}

test "any member can read an endorsement, but only its issuer records or withdraws it"
    with scenarios {
  with_server(() => {
    (ann, bo) = (sign_up("ann"), sign_up("bo"))
    (root, cern) = (add_authority(ann, "/root"), add_authority(bo, "/cern/ca"))
    expect bo.get("/authorities").int_at("items.size") == 1

    id = endorse(ann, root, authority(cern, "/cern", 2), until: 9)
    expect try_endorse(bo, root, person(ada), until: 9).status() == 403
    expect withdraw(bo, id).status() == 403

    shown = bo.get("/endorsements/{id}")
    expect shown.text_at("subject.name") == "/cern/ca"
      and shown.text_at("subject.prefix") == "/cern"
    expect shown.int_at("subject.max_length") == 2 and shown.text_at("ends_at") == march(9)
    expect shown.json_at("withdrawn_at") == "null"
  })
}

test "an endorsement with bad terms is refused" with scenarios {
  with_server(() => {
    ann = sign_up("ann")
    root = add_authority(ann, "/root")
    no_limits = json.object().put("type", "authority").put("authority", root).finish()
    bad_subjects = [
      person("ada"),
      authority("nobody"),
      authority(root, "cern"),
      authority(root, "/", 0),
      authority(root, "/", 33),
      no_limits,
    ]
    for subject in bad_subjects {
      expect try_endorse(ann, root, subject, until: 9).status() == 400
    }

    expect try_endorse(ann, root, person(ada), until: 9, from: 9).status() == 400
    expect try_endorse(ann, "nobody", person(ada), until: 9).status() == 404
    expect ann.get("/authorities/{root}/endorsements").int_at("items.size") == 0
  })
}

test "no kind of space may begin or end a part of a new name" with scenarios {
  with_server(() => {
    ann = sign_up("ann")
    root = add_authority(ann, "/root")
    for space in " \u{a0}\u{1680}\u{2003}\u{202f}\u{3000}\u{feff}".chars {
      for name in ["/cern/..{space}/fnal/bo", "/cern/{space}ada"] {
        expect try_endorse(ann, root, person(name), until: 9).status() == 400
        expect try_endorse(ann, root, authority(root, name), until: 9).status() == 400
        expect ann.post("/authorities", json.object().put("name", name).finish()).status() == 400
      }

      name = "/cern/Ada{space}Byron"
      _ = endorse(ann, root, person(name), until: 9)
      _ = endorse(ann, root, authority(add_authority(ann, name), name), until: 9)
    }
  })
}

test "an authority's endorsements come in pages, oldest first" with scenarios {
  with_server(() => {
    ann = sign_up("ann")
    root = add_authority(ann, "/root")
    ids = [5, 6, 7].map(until => endorse(ann, root, person(ada), until))
    first = ann.get("/authorities/{root}/endorsements?limit=2")
    expect first.text_at("items.0.id") == ids[0] and first.text_at("items.1.id") == ids[1]
    second = ann.get("/authorities/{root}/endorsements?limit=2&from={first.text_at("next")}")
    expect second.text_at("items.0.id") == ids[2] and second.json_at("next") == "null"
  })
}

// Has `root` endorse itself for 60 days, which end this many days from now.
fn try_renewal(client: TestClient, root: Str, ends_in: Int) -> Reply {
  ends_at = Moment.from_ms(checkpoint().at) + 24h * ends_in
  dates = "\"starts_at\":\"{ends_at - 24h * 60}\",\"ends_at\":\"{ends_at}\""
  client.post("/authorities/{root}/endorsements", "\{\"subject\":{authority(root)},{dates}}")
}

test "endorsements that ended 31 days ago leave room for more, and are still listed"
    with scenarios {
  set_time_limit(120s)
  with_server(() => {
    ann = sign_up("ann")
    root = add_authority(ann, "/root")
    for _ in 0..1000 { expect try_renewal(ann, root, ends_in: -31).status() == 201 }
    expect try_renewal(ann, root, ends_in: 31).status() == 201

    first = ann.get("/authorities/{root}/endorsements?limit=1000")
    second = ann.get("/authorities/{root}/endorsements?from={first.text_at("next")}")
    expect first.int_at("items.size") + second.int_at("items.size") == 1001
    expect second.json_at("next") == "null"
  })
}

test "an endorsement counts toward a quota for 30 days after it ends or is withdrawn"
    with scenarios {
  set_time_limit(120s)
  with_server(() => {
    ann = sign_up("ann")
    root = add_authority(ann, "/root")
    for _ in 0..500 {
      expect try_renewal(ann, root, ends_in: -29).status() == 201
      expect withdraw(ann, try_renewal(ann, root, ends_in: 31).text_at("id")).status() == 200
    }

    expect try_renewal(ann, root, ends_in: 31).status() == 409
    expect try_renewal(ann, root, ends_in: -31).status() == 201
    start([])
    expect try_renewal(ann, root, ends_in: 31).status() == 409
    move_clock(48h)
    expect try_renewal(ann, root, ends_in: 31).status() == 201
  })
}

test "a withdrawal outlasts a power cut, and repeating it changes nothing" with scenarios {
  with_server(() => {
    ann = sign_up("ann")
    id = endorse(ann, add_authority(ann, "/root"), person(ada), until: 9)
    withdrawn_at = withdraw(ann, id).text_at("withdrawn_at")
    power_loss()
    start([])
    wait(1h)
    expect withdraw(ann, id).text_at("withdrawn_at") == withdrawn_at
  })
}

test "whatever fails, what was acknowledged is kept, and a retry isn't recorded twice"
    with scenarios {
  with_server(() => {
    ann = sign_up("ann")
    root = add_authority(ann, "/root")
    first = endorse(ann, root, person(ada), until: 9)
    keyed = ann.with_header("idempotency-key", "renewal")
    (renewal, withdrawal) =
      simulate(() => (try_endorse(keyed, root, person(ada), until: 20), withdraw(ann, first)))

    saved = ann.get("/authorities/{root}/endorsements")
    if renewal.end is :status(201) { expect saved.text_at("items.1.id") == renewal.text_at("id") }
    if withdrawal.end is :status(200) { expect saved.json_at("items.0.withdrawn_at") != "null" }

    _ = endorse(keyed, root, person(ada), until: 20)
    expect ann.get("/authorities/{root}/endorsements").int_at("items.size") == 2
  })
}

test "a site gets the longest-lasting chain, and the next best once that's withdrawn"
    with scenarios {
  with_server(() => {
    (ann, bo, cy) = (sign_up("ann"), sign_up("bo"), sign_up("cy"))
    (root, cern) = (add_authority(ann, "/root"), add_authority(bo, "/cern/ca"))
    site = add_site(cy, [root])
    direct = endorse(ann, root, person(ada), until: 3)
    upper = endorse(ann, root, authority(cern, "/cern", 1), until: 9)
    lower = endorse(bo, cern, person(ada), until: 20)
    expect chain_of(bo, site, ada) == (march(9), [upper, lower])
    expect chain_of(bo, site, ada, at: march(9)) is none

    _ = withdraw(ann, upper)
    expect chain_of(bo, site, ada) == (march(3), [direct])
    wait(48h)
    expect chain_of(bo, site, ada) is none
  })
}

test "a chain for a past or future time is made of the links in force then" with scenarios {
  with_server(() => {
    ann = sign_up("ann")
    (root, cern) = (add_authority(ann, "/root"), add_authority(ann, "/cern/ca"))
    site = add_site(ann, [root])
    ended = endorse(ann, root, authority(cern), until: 4, from: 2)
    ended_below = endorse(ann, cern, person(ada), until: 5)
    coming = endorse(ann, root, authority(cern), until: 20, from: 10)
    coming_below = endorse(ann, cern, person(ada), until: 15, from: 8)
    wait(24h * 5)
    expect chain_of(ann, site, ada) is none

    for at in [march(2), "2027-03-03T23:59:59.999999Z", "2027-03-04T00:30:00+01:00"] {
      expect chain_of(ann, site, ada, at) == (march(4), [ended, ended_below])
    }

    for at in [march(10), march(14)] {
      expect chain_of(ann, site, ada, at) == (march(15), [coming, coming_below])
    }

    for at in [march(4), march(9), march(15), "2027-03-01T23:59:59.999999Z"] {
      expect chain_of(ann, site, ada, at) is none
    }

    expect ann.get("/sites/{site}/chain?person={ada}&at={march(2)}").text_at("at") == march(2)
    expect ann.get("/sites/{site}/chain?person={ada}&at=yesterday").status() == 400
  })
}

test "a chain for a past time goes by today's withdrawals and roots" with scenarios {
  with_server(() => {
    ann = sign_up("ann")
    (root, later) = (add_authority(ann, "/root"), add_authority(ann, "/later"))
    site = add_site(ann, [root])
    short = endorse(ann, root, person(ada), until: 3)
    long = endorse(ann, root, person(ada), until: 20)
    wait(24h * 5)
    expect chain_of(ann, site, ada, at: march(2)) == (march(20), [long])

    expect withdraw(ann, long).status() == 200
    expect chain_of(ann, site, ada, at: march(2)) == (march(3), [short])
    expect ann.delete("/sites/{site}/roots/{root}").status() == 204
    expect chain_of(ann, site, ada, at: march(2)) is none

    backdated = endorse(ann, later, person(ada), until: 4)
    expect ann.put("/sites/{site}/roots/{later}", "").status() == 204
    expect chain_of(ann, site, ada, at: march(2)) == (march(4), [backdated])
  })
}

test "each site chooses its own roots, and a namesake of one gains nothing" with scenarios {
  with_server(() => {
    (ann, bo) = (sign_up("ann"), sign_up("bo"))
    (root, namesake) = (add_authority(ann, "/root"), add_authority(bo, "/root"))
    (anns, bos) = (add_site(ann, [root]), add_site(bo, [namesake, namesake]))
    _ = endorse(bo, namesake, person(ada), until: 9)
    expect chain_of(ann, anns, ada) is none and chain_of(ann, bos, ada) is not none

    expect bo.put("/sites/{anns}/roots/{namesake}", "").status() == 403
    expect bo.put("/sites/{bos}/roots/nobody", "").status() == 404
    expect bo.delete("/sites/{bos}/roots/{root}").status() == 404
    expect bo.delete("/sites/{bos}/roots/{namesake}").status() == 204
    expect chain_of(ann, bos, ada) is none
  })
}

test "a job needs a valid chain to start, and is told if it will outlast it" with scenarios {
  with_server(() => {
    ann = sign_up("ann")
    root = add_authority(ann, "/root")
    site = add_site(ann, [root])
    expect try_job(ann, site, ada, until: 5).status() == 409

    id = endorse(ann, root, person(ada), until: 9)
    expect try_job(ann, site, ada, until: 1).status() == 400
    expect try_job(ann, site, ada, until: 9).json_at("danger") == "null"
    long = try_job(ann, site, ada, until: 10)
    expect long.text_at("danger.cut_off_at") == march(9)
    expect long.text_at("danger.cause") == "expiry" and long.text_at("danger.endorsements.0") == id
  })
}

test "the endangered jobs follow withdrawals, renewals, revisions and the clock" with scenarios {
  with_server(() => {
    ann = sign_up("ann")
    root = add_authority(ann, "/root")
    site = add_site(ann, [root])
    _ = endorse(ann, root, person(ada), until: 4)
    longer = endorse(ann, root, person(ada), until: 20)
    (short, long) = (start_job(ann, site, ada, until: 3), start_job(ann, site, ada, until: 6))
    expect endangered_ids(ann, site).is_empty()

    _ = withdraw(ann, longer)
    expect endangered_ids(ann, site) == [long]
    expect ann.get("/sites/{site}/jobs").text_at("items.1.danger.cause") == "withdrawal"

    _ = endorse(ann, root, person(ada), until: 6, from: 4)
    expect endangered_ids(ann, site).is_empty()
    expect revise_job(ann, site, long, until: 7).text_at("danger.cut_off_at") == march(6)
    expect endangered_ids(ann, site) == [long]

    wait(24h * 5)
    expect endangered_ids(ann, site) == [short, long]
    expect ann.delete("/sites/{site}/jobs/{short}").status() == 204
    expect ann.delete("/sites/{site}/jobs/{short}").status() == 404
    expect endangered_ids(ann, site) == [long]
  })
}

test "a job that races a withdrawal is either refused or reported" with scenarios {
  with_server(() => {
    (ann, bo) = (sign_up("ann"), sign_up("bo"))
    root = add_authority(ann, "/root")
    site = add_site(bo, [root])
    id = endorse(ann, root, person(ada), until: 9)
    replies = simulate(only: [], () => tasks.map_index(3, i => {
      if i == 1 { withdraw(ann, id) } else { try_job(bo, site, ada, until: 5) }
    }))

    started = replies.count(reply => reply.status() == 201)
    expect replies[1].status() == 200
      and replies.count(reply => reply.status() == 409) == 2 - started
    listed = bo.get("/sites/{site}/endangered-jobs")
    expect listed.int_at("items.size") == started
    for i in 0..started {
      expect listed.text_at("items.{i}.danger.cause") == "withdrawal"
    }
  })
}

test "a job that races the removal of a root is refused, or is there by then and reported"
    with scenarios {
  with_server(() => {
    ann = sign_up("ann")
    root = add_authority(ann, "/root")
    site = add_site(ann, [root])
    _ = endorse(ann, root, person(ada), until: 9)
    replies = simulate(only: [], () => tasks.map_index(3, i => {
      if i != 1 { return try_job(ann, site, ada, until: 5) }
      expect ann.delete("/sites/{site}/roots/{root}").status() == 204
      ann.get("/sites/{site}/endangered-jobs")
    }))

    (listed, started) = (replies[1], replies.count(reply => reply.status() == 201))
    expect replies.count(reply => reply.status() == 409) == 2 - started
    expect listed.int_at("items.size") == started
    for i in 0..started {
      expect listed.text_at("items.{i}.danger.cause") == "root_removed"
    }
  })
}

// Replaces one of Ada's endorsements with another that starts now.
fn replace_endorsement(client: TestClient, root: Str, id: Str) {
  body = "\{\"subject\":{person(ada)},\"ends_at\":\"{march(9)}\"}"
  expect client.post("/authorities/{root}/endorsements", body).status() == 201
  expect withdraw(client, id).status() == 200
}

test "replacing an endorsement never cuts its person off, even just after the clock is set back"
    with scenarios {
  step = each(0s, 30s)
  with_server(() => {
    ann = sign_up("ann")
    root = add_authority(ann, "/root")
    site = add_site(ann, [root])
    first = endorse(ann, root, person(ada), until: 9)
    move_clock(-step)
    _ = simulate(only: [], () => tasks.map_index(3, i => {
      if i == 0 { replace_endorsement(ann, root, first) }
      expect chain_of(ann, site, ada) is not none
      job = start_job(ann, site, ada, until: 5)
      expect revise_job(ann, site, job, until: 6).json_at("danger") == "null"
      expect endangered_ids(ann, site).is_empty()
    }))
  })
}

// Asks to start a job while a slow disk is still saving `change`. So the job's search sees the
// State from before the change, and the job is saved after it.
fn try_job_during(client: TestClient, site: Str, change: concurrent fn() -> Reply) -> Reply {
  set_disk_fault(:slow(2s))
  (changed, job) = tasks.all(change, () => {
    wait(500ms)
    try_job(client, site, ada, until: 5)
  })

  set_disk_fault(:ok)
  expect changed.status() is 200 | 201 | 204
  job
}

test "a job whose chain is lost between its search and its start needs another" with scenarios {
  (removes_root, has_another) = (each(true, false), each(true, false))
  with_server(() => {
    ann = sign_up("ann")
    (root, other) = (add_authority(ann, "/root"), add_authority(ann, "/other"))
    site = add_site(ann, [root, other])
    best = endorse(ann, root, person(ada), until: 9)
    spare = endorse(ann, other, person(ada), until: 4, from: if has_another { 1 } else { 3 })
    job = try_job_during(ann, site, () => {
      if removes_root { ann.delete("/sites/{site}/roots/{root}") } else { withdraw(ann, best) }
    })

    expect job.status() == if has_another { 201 } else { 409 }
    expect endangered_ids(ann, site).size == if has_another { 1 } else { 0 }
    if has_another {
      expect job.text_at("danger.cut_off_at") == march(4)
      expect blame_at(ann, site) == ("expiry", [spare])
    }
  })
}

test "a job whose chain is banned between its search and its start needs another" with scenarios {
  has_another = each(true, false)
  with_server(() => {
    ann = sign_up("ann")
    (root, other) = (add_authority(ann, "/root"), add_authority(ann, "/other"))
    site = add_site(ann, [root, other])
    _ = endorse(ann, root, person(ada), until: 9)
    _ = endorse(ann, other, person(ada), until: 4)
    subject = if has_another { issuer(root) } else { people(ada) }
    job = try_job_during(ann, site, () => try_ban(ann, site, subject))
    expect job.status() == if has_another { 201 } else { 409 }
    expect endangered_ids(ann, site).size == if has_another { 1 } else { 0 }
    if has_another {
      expect job.text_at("danger.cut_off_at") == march(4)
    } else {
      expect job.text_at("error") == "banned"
    }
  })
}

test "a start that needed a second search isn't repeated by a retry" with scenarios {
  with_server(() => {
    ann = sign_up("ann")
    root = add_authority(ann, "/root")
    site = add_site(ann, [root])
    ids = [8, 9].map(until => endorse(ann, root, person(ada), until))
    keyed = ann.with_header("idempotency-key", "job")
    job = try_job_during(keyed, site, () => withdraw(ann, ids[1]))
    expect start_job(keyed, site, ada, until: 5) == job.text_at("id")
    expect ann.get("/sites/{site}/jobs").int_at("items.size") == 1
  })
}

test "a start gives up if the chain from each search is lost" with scenarios {
  with_server(() => {
    ann = sign_up("ann")
    root = add_authority(ann, "/root")
    _ = endorse(ann, root, person(ada), until: 2)

    // This leaves the searches just before midnight, and the changes just after it.
    move_clock(15h + 10s)
    site = add_site(ann, [root])
    move_clock(-30s)
    refused = try_job(ann, site, ada, until: 5)
    expect refused.status() == 503 and refused.text_at("error") == "chain_changed"
    expect ann.get("/sites/{site}/jobs").int_at("items.size") == 0
  })
}

test "removing a root endangers its jobs, which only the operator can page through" with scenarios {
  with_server(() => {
    (ann, bo) = (sign_up("ann"), sign_up("bo"))
    (kept, removed) = (add_authority(bo, "/kept"), add_authority(bo, "/removed"))
    site = add_site(ann, [kept, removed])
    _ = endorse(bo, kept, person("/fnal/Enrico Fermi"), until: 9)
    _ = endorse(bo, removed, person(ada), until: 9)
    jobs = [ada, "/fnal/Enrico Fermi", ada].map(name => start_job(ann, site, name, until: 5))
    expect ann.delete("/sites/{site}/roots/{removed}").status() == 204

    first = ann.get("/sites/{site}/endangered-jobs?limit=1")
    expect first.text_at("items.0.id") == jobs[0]
    expect first.text_at("items.0.danger.cause") == "root_removed"
    second = ann.get("/sites/{site}/endangered-jobs?limit=1&from={first.text_at("next")}")
    expect second.text_at("items.0.id") == jobs[2] and second.json_at("next") == "null"
    expect bo.get("/sites/{site}/endangered-jobs").status() == 403
  })
}

test "removing a root is blamed even if the person has, or had, a second chain" with scenarios {
  with_server(() => {
    ann = sign_up("ann")
    (kept, removed) = (add_authority(ann, "/kept"), add_authority(ann, "/removed"))
    site = add_site(ann, [kept, removed])
    _ = endorse(ann, kept, person(ada), until: 3)
    _ = endorse(ann, removed, person(ada), until: 20)
    _ = start_job(ann, site, ada, until: 9)
    expect blame_at(ann, site) is none

    expect ann.delete("/sites/{site}/roots/{removed}").status() == 204
    expect ann.get("/sites/{site}/jobs").text_at("items.0.danger.cut_off_at") == march(3)
    expect blame_at(ann, site) == ("root_removed", [])
    power_loss()
    start([])
    wait(72h)
    expect blame_at(ann, site) == ("root_removed", [])

    // Mending what was blamed saves the job.
    expect ann.put("/sites/{site}/roots/{removed}", "").status() == 204
    expect blame_at(ann, site) is none
  })
}

test "removing a root isn't blamed if it came before the job, or made no difference"
    with scenarios {
  with_server(() => {
    ann = sign_up("ann")
    roots = ["/kept", "/before", "/spare"].map(name => add_authority(ann, name))
    site = add_site(ann, roots)
    kept = endorse(ann, roots[0], person(ada), until: 5)
    _ = endorse(ann, roots[1], person(ada), until: 20)
    _ = endorse(ann, roots[2], person(ada), until: 5)
    expect ann.delete("/sites/{site}/roots/{roots[1]}").status() == 204
    wait(1s)
    (long, _) = (start_job(ann, site, ada, until: 9), start_job(ann, site, ada, until: 5))
    expect ann.delete("/sites/{site}/roots/{roots[2]}").status() == 204
    expect endangered_ids(ann, site) == [long] and blame_at(ann, site) == ("expiry", [kept])
  })
}

test "the earliest and latest dates work" with scenarios {
  with_server(() => {
    ann = sign_up("ann")
    root = add_authority(ann, "/root")
    dates = `"starts_at":"0000-01-01T00:00:00+23:59","ends_at":"9999-12-31T23:59:59-23:59"`
    body = "\{\"subject\":{person(ada)},{dates}}"
    id = ann.post("/authorities/{root}/endorsements", body).text_at("id")
    power_loss()
    start([])
    site = add_site(ann, [root])
    for at in ["", "0000-01-01T00:00:00+23:59", "9999-12-31T23:59:58-23:59"] {
      expect chain_of(ann, site, ada, at) is some((_, links)) and links == [id]
    }
  })
}

test "every time in a reply is RFC 3339, even one whose UTC year isn't from 0 to 9999"
    with scenarios {
  with_server(() => {
    ann = sign_up("ann")
    root = add_authority(ann, "/root")
    site = add_site(ann, [root])
    dates = `"starts_at":"0000-01-01T00:00:00+01:00","ends_at":"9999-12-31T23:59:59-05:00"`
    job = json.object().put("person", ada).put("expected_end", "9999-12-31T23:59:59-06:00").finish()
    replies = [
      ann.post("/authorities/{root}/endorsements", "\{\"subject\":{person(ada)},{dates}}"),
      ann.get("/sites/{site}/chain?person={ada}&at=9999-12-31T23:00:00-05:00"),
      ann.post("/sites/{site}/jobs", job),
    ]

    texts = replies.flat_map(reply => reply.body.split('"').list())
    times = texts.filter(text => text.count(":") == 2 and text.ends_with("Z"))
    expect times.size == 9 and times.filter(text => time.parse(text) is none) == []
  })
}

test "nobody but a site's operator can tell that it has a job" with scenarios {
  set_time_limit(5m)
  two_worlds.run(with_server, worlds => {
    (ann, bo) = (sign_up("ann"), sign_up("bo"))
    root = add_authority(bo, "/root")
    _ = endorse(bo, root, person(ada), until: 9)
    (anns, bos) = (add_site(ann, [root]), add_site(bo, [root]))
    _ = worlds.secretly(
      owner: ann,
      outsiders: [bo, anonymous()],
      () => try_job(ann, anns, ada, until: 12),
    )
    for until in [5, 12] { _ = start_job(bo, bos, ada, until) }
    _ = add_ban(bo, bos, people("/fnal"))
    _ = try_change_password(bo, "not his password", "a better one")
    worlds.also_get(["/sites/{anns}/chain?person={ada}", "/sites/{bos}/jobs?limit=1"])
  })
}

test "nobody but a site's operator can tell what its bans say" with scenarios {
  set_time_limit(5m)
  two_worlds.run(with_server, worlds => {
    (ann, bo) = (sign_up("ann"), sign_up("bo"))
    root = add_authority(bo, "/root")
    _ = endorse(bo, root, person(ada), until: 9)
    (anns, bos) = (add_site(ann, [root]), add_site(bo, [root]))

    // Either ban takes Ada's chain away, which anyone may see.
    _ = worlds.secretly_either(
      owner: ann,
      outsiders: [bo, anonymous()],
      () => ann.post("/sites/{anns}/bans", "\{\"subject\":{people(ada)},\"reason\":\"stolen\"}"),
      () => try_ban(ann, anns, people("/cern"), ends_at: march(20)),
    )
    _ = add_ban(bo, bos, people("/fnal"))
    _ = start_job(bo, bos, ada, until: 12)
    _ = try_change_password(bo, "not his password", "a better one")
    worlds.also_get(["/sites/{anns}/chain?person={ada}", "/sites/{bos}/bans?limit=1"])
  })
}

test "the server agrees with the model through a random history" (seed: Int) with scenarios {
  with_server(() => {
    var rng = random.new(seed)
    mirror.play_history(edit rng)
  })
}

fn set_up_customer(name: Str) -> Customer {
  expect try_change_password(sign_up(name), "{name} password", "{name} password").status() == 200
  (owner, spare) = (log_in(name), log_in(name))
  (root, lab) = (add_authority(owner, "/{name}/root"), add_authority(owner, "/{name}/lab"))
  _ = endorse(owner, root, authority(lab, "/{name}", 1), until: 20)
  _ = endorse(owner, lab, person("/{name}/ada"), until: 9)
  site = add_site(owner, [root])
  _ = chain_of(owner, site, "/{name}/ada")
  _ = revise_job(owner, site, start_job(owner, site, "/{name}/ada", until: 5), until: 12)
  _ = add_ban(owner, site, issuer(add_authority(owner, "/{name}/rogue")), ends_at: march(9))
  _ = owner.post("/sites/{site}/bans", "\{\"subject\":{people("/{name}/bo")},\"reason\":\"left\"}")
  Customer { people: [owner], leavers: [(spare, spare.new_request("POST", "/logout", ""))] }
}

test "each route keeps customers apart, except for reads of the public records" with scenarios {
  set_time_limit(5m)
  access_test.run(with_server, set_up_customer, [
    :shared("GET /authorities/:id"),
    :shared("GET /authorities/:issuer/endorsements"),
    :shared("GET /endorsements/:id"),
    :shared("GET /sites/:site"),
    :shared("GET /sites/:site/chain"),
    // Any authority may be trusted, endorsed or banned, whoever operates it.
    :shared_input("PUT /sites/:site/roots/:authority", "authority"),
    :shared_input("POST /authorities/:issuer/endorsements", "authority"),
    :shared_input("POST /sites/:site/bans", "authority"),
  ])
}

test "no sequence of requests breaks a rule" (seed: request_search.Seed) with scenarios {
  request_search.run(with_server, seed, set_up_customer)
}
