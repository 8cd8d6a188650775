// Starts, revises, lists and finishes jobs, on the real server.
import server/scenarios { power_loss, start, wait }
import ./clients {
  add_authority, add_site, blame_at, endangered_ids, endorse, march, person, revise_job, sign_up,
  start_job, try_job, with_server, withdraw,
}
import ./samples { ada }

test "a job needs a valid chain to start, and is told if it will outlast it" with scenarios {
  with_server(() => {
    ann = sign_up("ann")
    root = add_authority(ann, "/root")
    site = add_site(ann, [root])
    expect try_job(ann, site, ada, until: 5).status() == 409

    id = endorse(ann, root, person(ada), until: 9)
    expect try_job(ann, site, ada, until: 1).status() == 400
    expect try_job(ann, site, ada, until: 9).json_at("danger") == "null"
    long = try_job(ann, site, ada, until: 10)
    expect long.text_at("danger.cut_off_at") == march(9)
    expect long.text_at("danger.cause") == "expiry" and long.text_at("danger.endorsements.0") == id
  })
}

test "the endangered jobs follow withdrawals, renewals, revisions and the clock" with scenarios {
  with_server(() => {
    ann = sign_up("ann")
    root = add_authority(ann, "/root")
    site = add_site(ann, [root])
    _ = endorse(ann, root, person(ada), until: 4)
    longer = endorse(ann, root, person(ada), until: 20)
    (short, long) = (start_job(ann, site, ada, until: 3), start_job(ann, site, ada, until: 6))
    expect endangered_ids(ann, site).is_empty()

    _ = withdraw(ann, longer)
    expect endangered_ids(ann, site) == [long]
    expect ann.get("/sites/{site}/jobs").text_at("items.1.danger.cause") == "withdrawal"

    _ = endorse(ann, root, person(ada), until: 6, from: 4)
    expect endangered_ids(ann, site).is_empty()
    expect revise_job(ann, site, long, until: 7).text_at("danger.cut_off_at") == march(6)
    expect endangered_ids(ann, site) == [long]

    wait(24h * 5)
    expect endangered_ids(ann, site) == [short, long]
    expect ann.delete("/sites/{site}/jobs/{short}").status() == 204
    expect ann.delete("/sites/{site}/jobs/{short}").status() == 404
    expect endangered_ids(ann, site) == [long]
  })
}

test "removing a root endangers its jobs, which only the operator can page through" with scenarios {
  with_server(() => {
    (ann, bo) = (sign_up("ann"), sign_up("bo"))
    (kept, removed) = (add_authority(bo, "/kept"), add_authority(bo, "/removed"))
    site = add_site(ann, [kept, removed])
    _ = endorse(bo, kept, person("/fnal/Enrico Fermi"), until: 9)
    _ = endorse(bo, removed, person(ada), until: 9)
    jobs = [ada, "/fnal/Enrico Fermi", ada].map(name => start_job(ann, site, name, until: 5))
    expect ann.delete("/sites/{site}/roots/{removed}").status() == 204

    first = ann.get("/sites/{site}/endangered-jobs?limit=1")
    expect first.text_at("items.0.id") == jobs[0]
    expect first.text_at("items.0.danger.cause") == "root_removed"
    second = ann.get("/sites/{site}/endangered-jobs?limit=1&from={first.text_at("next")}")
    expect second.text_at("items.0.id") == jobs[2] and second.json_at("next") == "null"
    expect bo.get("/sites/{site}/endangered-jobs").status() == 403
  })
}

test "removing a root is blamed even if the person has, or had, a second chain" with scenarios {
  with_server(() => {
    ann = sign_up("ann")
    (kept, removed) = (add_authority(ann, "/kept"), add_authority(ann, "/removed"))
    site = add_site(ann, [kept, removed])
    _ = endorse(ann, kept, person(ada), until: 3)
    _ = endorse(ann, removed, person(ada), until: 20)
    _ = start_job(ann, site, ada, until: 9)
    expect blame_at(ann, site) is none

    expect ann.delete("/sites/{site}/roots/{removed}").status() == 204
    expect ann.get("/sites/{site}/jobs").text_at("items.0.danger.cut_off_at") == march(3)
    expect blame_at(ann, site) == ("root_removed", [])
    power_loss()
    start([])
    wait(72h)
    expect blame_at(ann, site) == ("root_removed", [])

    // Mending what was blamed saves the job.
    expect ann.put("/sites/{site}/roots/{removed}", "").status() == 204
    expect blame_at(ann, site) is none
  })
}

test "removing a root isn't blamed if it came before the job, or made no difference"
    with scenarios {
  with_server(() => {
    ann = sign_up("ann")
    roots = ["/kept", "/before", "/spare"].map(name => add_authority(ann, name))
    site = add_site(ann, roots)
    kept = endorse(ann, roots[0], person(ada), until: 5)
    _ = endorse(ann, roots[1], person(ada), until: 20)
    _ = endorse(ann, roots[2], person(ada), until: 5)
    expect ann.delete("/sites/{site}/roots/{roots[1]}").status() == 204
    wait(1s)
    (long, _) = (start_job(ann, site, ada, until: 9), start_job(ann, site, ada, until: 5))
    expect ann.delete("/sites/{site}/roots/{roots[2]}").status() == 204
    expect endangered_ids(ann, site) == [long] and blame_at(ann, site) == ("expiry", [kept])
  })
}
