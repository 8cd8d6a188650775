// Starts jobs on the real server while their chains are being changed.
import tasks
import server/scenarios { Reply, TestClient, move_clock, set_disk_fault, wait }
import ./clients {
  add_authority, add_site, blame_at, chain_of, endangered_ids, endorse, issuer, march, people,
  person, revise_job, sign_up, start_job, try_ban, try_job, with_server, withdraw,
}
import ./samples { ada }

test "a job that races a withdrawal is either refused or reported" with scenarios {
  with_server(() => {
    (ann, bo) = (sign_up("ann"), sign_up("bo"))
    root = add_authority(ann, "/root")
    site = add_site(bo, [root])
    id = endorse(ann, root, person(ada), until: 9)
    replies = simulate(only: [], () => tasks.map_index(3, i => {
      if i == 1 { withdraw(ann, id) } else { try_job(bo, site, ada, until: 5) }
    }))

    started = replies.count(reply => reply.status() == 201)
    expect replies[1].status() == 200
      and replies.count(reply => reply.status() == 409) == 2 - started
    listed = bo.get("/sites/{site}/endangered-jobs")
    expect listed.int_at("items.size") == started
    for i in 0..started {
      expect listed.text_at("items.{i}.danger.cause") == "withdrawal"
    }
  })
}

test "a job that races the removal of a root is refused, or is there by then and reported"
    with scenarios {
  with_server(() => {
    ann = sign_up("ann")
    root = add_authority(ann, "/root")
    site = add_site(ann, [root])
    _ = endorse(ann, root, person(ada), until: 9)
    replies = simulate(only: [], () => tasks.map_index(3, i => {
      if i != 1 { return try_job(ann, site, ada, until: 5) }
      expect ann.delete("/sites/{site}/roots/{root}").status() == 204
      ann.get("/sites/{site}/endangered-jobs")
    }))

    (listed, started) = (replies[1], replies.count(reply => reply.status() == 201))
    expect replies.count(reply => reply.status() == 409) == 2 - started
    expect listed.int_at("items.size") == started
    for i in 0..started {
      expect listed.text_at("items.{i}.danger.cause") == "root_removed"
    }
  })
}

// Replaces one of Ada's endorsements with another that starts now.
fn replace_endorsement(client: TestClient, root: Str, id: Str) {
  body = "\{\"subject\":{person(ada)},\"ends_at\":\"{march(9)}\"}"
  expect client.post("/authorities/{root}/endorsements", body).status() == 201
  expect withdraw(client, id).status() == 200
}

test "replacing an endorsement never cuts its person off, even just after the clock is set back"
    with scenarios {
  step = each(0s, 30s)
  with_server(() => {
    ann = sign_up("ann")
    root = add_authority(ann, "/root")
    site = add_site(ann, [root])
    first = endorse(ann, root, person(ada), until: 9)
    move_clock(-step)
    _ = simulate(only: [], () => tasks.map_index(3, i => {
      if i == 0 { replace_endorsement(ann, root, first) }
      expect chain_of(ann, site, ada) is not none
      job = start_job(ann, site, ada, until: 5)
      expect revise_job(ann, site, job, until: 6).json_at("danger") == "null"
      expect endangered_ids(ann, site).is_empty()
    }))
  })
}

// Asks to start a job while a slow disk is still saving `change`. So the job's search sees the
// State from before the change, and the job is saved after it.
fn try_job_during(client: TestClient, site: Str, change: concurrent fn() -> Reply) -> Reply {
  set_disk_fault(:slow(2s))
  (changed, job) = tasks.all(change, () => {
    wait(500ms)
    try_job(client, site, ada, until: 5)
  })

  set_disk_fault(:ok)
  expect changed.status() is 200 | 201 | 204
  job
}

test "a job whose chain is lost between its search and its start needs another" with scenarios {
  (removes_root, has_another) = (each(true, false), each(true, false))
  with_server(() => {
    ann = sign_up("ann")
    (root, other) = (add_authority(ann, "/root"), add_authority(ann, "/other"))
    site = add_site(ann, [root, other])
    best = endorse(ann, root, person(ada), until: 9)
    spare = endorse(ann, other, person(ada), until: 4, from: if has_another { 1 } else { 3 })
    job = try_job_during(ann, site, () => {
      if removes_root { ann.delete("/sites/{site}/roots/{root}") } else { withdraw(ann, best) }
    })

    expect job.status() == if has_another { 201 } else { 409 }
    expect endangered_ids(ann, site).size == if has_another { 1 } else { 0 }
    if has_another {
      expect job.text_at("danger.cut_off_at") == march(4)
      expect blame_at(ann, site) == ("expiry", [spare])
    }
  })
}

test "a job whose chain is banned between its search and its start needs another" with scenarios {
  has_another = each(true, false)
  with_server(() => {
    ann = sign_up("ann")
    (root, other) = (add_authority(ann, "/root"), add_authority(ann, "/other"))
    site = add_site(ann, [root, other])
    _ = endorse(ann, root, person(ada), until: 9)
    _ = endorse(ann, other, person(ada), until: 4)
    subject = if has_another { issuer(root) } else { people(ada) }
    job = try_job_during(ann, site, () => try_ban(ann, site, subject))
    expect job.status() == if has_another { 201 } else { 409 }
    expect endangered_ids(ann, site).size == if has_another { 1 } else { 0 }
    if has_another {
      expect job.text_at("danger.cut_off_at") == march(4)
    } else {
      expect job.text_at("error") == "banned"
    }
  })
}

test "a start that needed a second search isn't repeated by a retry" with scenarios {
  with_server(() => {
    ann = sign_up("ann")
    root = add_authority(ann, "/root")
    site = add_site(ann, [root])
    ids = [8, 9].map(until => endorse(ann, root, person(ada), until))
    keyed = ann.with_header("idempotency-key", "job")
    job = try_job_during(keyed, site, () => withdraw(ann, ids[1]))
    expect start_job(keyed, site, ada, until: 5) == job.text_at("id")
    expect ann.get("/sites/{site}/jobs").int_at("items.size") == 1
  })
}

test "a start gives up if the chain from each search is lost" with scenarios {
  with_server(() => {
    ann = sign_up("ann")
    root = add_authority(ann, "/root")
    _ = endorse(ann, root, person(ada), until: 2)

    // This leaves the searches just before midnight, and the changes just after it.
    move_clock(15h + 10s)
    site = add_site(ann, [root])
    move_clock(-30s)
    refused = try_job(ann, site, ada, until: 5)
    expect refused.status() == 503 and refused.text_at("error") == "chain_changed"
    expect ann.get("/sites/{site}/jobs").int_at("items.size") == 0
  })
}
