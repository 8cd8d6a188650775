// Starts, revises, lists and finishes jobs, on the real server.
import json
import server/scenarios { Reply, TestClient, move_clock, power_loss, start, wait }
import ./clients {
  add_authority, add_site, blame_at, endangered_ids, endorse, march, person, revise_job, sign_up,
  start_job, try_job, with_server, withdraw,
}
import ./samples { ada }

test "a job needs a valid chain to start, and is told if it will outlast it" with scenarios {
  with_server(() => {
    ann = sign_up("ann")
    root = add_authority(ann, "/root")
    site = add_site(ann, [root])
    expect try_job(ann, site, ada, until: 5).status() == 409

    id = endorse(ann, root, person(ada), until: 9)
    expect try_job(ann, site, ada, until: 1).status() == 400
    expect try_job(ann, site, ada, until: 9).json_at("danger") == "null"
    long = try_job(ann, site, ada, until: 10)
    expect long.text_at("danger.cut_off_at") == march(9)
    expect long.text_at("danger.cause") == "expiry" and long.text_at("danger.endorsements.0") == id
  })
}

test "the endangered jobs follow withdrawals, renewals, revisions and the clock" with scenarios {
  with_server(() => {
    ann = sign_up("ann")
    root = add_authority(ann, "/root")
    site = add_site(ann, [root])
    _ = endorse(ann, root, person(ada), until: 4)
    longer = endorse(ann, root, person(ada), until: 20)
    (short, long) = (start_job(ann, site, ada, until: 3), start_job(ann, site, ada, until: 6))
    expect endangered_ids(ann, site).is_empty()

    _ = withdraw(ann, longer)
    expect endangered_ids(ann, site) == [long]
    expect ann.get("/sites/{site}/jobs").text_at("items.1.danger.cause") == "withdrawal"

    _ = endorse(ann, root, person(ada), until: 6, from: 4)
    expect endangered_ids(ann, site).is_empty()
    expect revise_job(ann, site, long, until: 7).text_at("danger.cut_off_at") == march(6)
    expect endangered_ids(ann, site) == [long]

    wait(24h * 5)
    expect endangered_ids(ann, site) == [short, long]
    expect ann.delete("/sites/{site}/jobs/{short}").status() == 204
    expect ann.delete("/sites/{site}/jobs/{short}").status() == 404
    expect endangered_ids(ann, site) == [long]
  })
}

test "removing a root endangers its jobs, which only the operator can page through" with scenarios {
  with_server(() => {
    (ann, bo) = (sign_up("ann"), sign_up("bo"))
    (kept, removed) = (add_authority(bo, "/kept"), add_authority(bo, "/removed"))
    site = add_site(ann, [kept, removed])
    _ = endorse(bo, kept, person("/fnal/Enrico Fermi"), until: 9)
    _ = endorse(bo, removed, person(ada), until: 9)
    jobs = [ada, "/fnal/Enrico Fermi", ada].map(name => start_job(ann, site, name, until: 5))
    expect ann.delete("/sites/{site}/roots/{removed}").status() == 204

    first = ann.get("/sites/{site}/endangered-jobs?limit=1")
    expect first.text_at("items.0.id") == jobs[0]
    expect first.text_at("items.0.danger.cause") == "root_removed"
    second = ann.get("/sites/{site}/endangered-jobs?limit=1&from={first.text_at("next")}")
    expect second.text_at("items.0.id") == jobs[2] and second.json_at("next") == "null"
    expect bo.get("/sites/{site}/endangered-jobs").status() == 403
  })
}

test "removing a root is blamed even if the person has, or had, a second chain" with scenarios {
  with_server(() => {
    ann = sign_up("ann")
    (kept, removed) = (add_authority(ann, "/kept"), add_authority(ann, "/removed"))
    site = add_site(ann, [kept, removed])
    _ = endorse(ann, kept, person(ada), until: 3)
    _ = endorse(ann, removed, person(ada), until: 20)
    _ = start_job(ann, site, ada, until: 9)
    expect blame_at(ann, site) is none

    expect ann.delete("/sites/{site}/roots/{removed}").status() == 204
    expect ann.get("/sites/{site}/jobs").text_at("items.0.danger.cut_off_at") == march(3)
    expect blame_at(ann, site) == ("root_removed", [])
    power_loss()
    start([])
    wait(72h)
    expect blame_at(ann, site) == ("root_removed", [])

    // Mending what was blamed saves the job.
    expect ann.put("/sites/{site}/roots/{removed}", "").status() == 204
    expect blame_at(ann, site) is none
  })
}

test "removing a root isn't blamed if it came before the job, or made no difference"
    with scenarios {
  with_server(() => {
    ann = sign_up("ann")
    roots = ["/kept", "/before", "/spare"].map(name => add_authority(ann, name))
    site = add_site(ann, roots)
    kept = endorse(ann, roots[0], person(ada), until: 5)
    _ = endorse(ann, roots[1], person(ada), until: 20)
    _ = endorse(ann, roots[2], person(ada), until: 5)
    expect ann.delete("/sites/{site}/roots/{roots[1]}").status() == 204
    wait(1s)
    (long, _) = (start_job(ann, site, ada, until: 9), start_job(ann, site, ada, until: 5))
    expect ann.delete("/sites/{site}/roots/{roots[2]}").status() == 204
    expect endangered_ids(ann, site) == [long] and blame_at(ann, site) == ("expiry", [kept])
  })
}

test "a withdrawal gives way to a removed root once the withdrawn endorsement has ended"
    with scenarios {
  with_server(() => {
    ann = sign_up("ann")
    (kept, removed) = (add_authority(ann, "/kept"), add_authority(ann, "/removed"))
    site = add_site(ann, [kept, removed])
    _ = endorse(ann, kept, person(ada), until: 31)
    withdrawn = endorse(ann, kept, person("/cern/bo"), until: 7)
    _ = endorse(ann, removed, person("/cern/bo"), until: 21)
    job = start_job(ann, site, "/cern/bo", until: 11)
    expect withdraw(ann, withdrawn).status() == 200
    expect ann.delete("/sites/{site}/roots/{removed}").status() == 204

    move_clock(24h)
    expect blame_at(ann, site) == ("withdrawal", [withdrawn])
    move_clock(24h * 6)
    expect blame_at(ann, site) == ("root_removed", []) and endangered_ids(ann, site) == [job]
    expect ann.get("/sites/{site}/jobs").json_at("items.0.danger.bans") == "[]"
    expect ann.put("/sites/{site}/roots/{removed}", "").status() == 204
    expect endangered_ids(ann, site).is_empty()
  })
}

// Returns a new site, and the root that endorses Ada there until March 31.
fn add_site_for_ada(client: TestClient) -> (Text, Text) {
  root = add_authority(client, "/root")
  _ = endorse(client, root, person(ada), until: 31)
  (add_site(client, [root]), root)
}

fn try_labeled_job(client: TestClient, site: Str, label: Str) -> Reply {
  body = json.object().put("person", ada).put("expected_end", march(6)).put("label", label)
  client.post("/sites/{site}/jobs", body.finish())
}

// The JSON of one field of each job in a page.
fn column(page: Reply, field: Str) -> List<Text> {
  List.filled_by(page.int_at("items.size"), i => page.json_at("items.{i}.{field}"))
}

test "a job may have a label of 1 to 256 bytes, which a revision keeps" with scenarios {
  with_server(() => {
    ann = sign_up("ann")
    (site, _) = add_site_for_ada(ann)
    longest = "é".repeat(128)
    jobs = [
      try_labeled_job(ann, site, "run 7"),
      try_job(ann, site, ada, until: 6),
      try_labeled_job(ann, site, longest),
    ]
    labels: List<Text> = [`"run 7"`, "null", json.quote(longest)]
    expect jobs.all(job => job.status() == 201) and jobs.map(job => job.json_at("label")) == labels
    for unfit in ["", "{longest}x"] { expect try_labeled_job(ann, site, unfit).status() == 400 }

    wait(1s)
    revised = revise_job(ann, site, jobs[0].text_at("id"), until: 41)
    expect revised.status() == 200
    for field in ["id", "label", "person", "started_at"] {
      expect revised.json_at(field) == jobs[0].json_at(field)
    }

    expect column(ann.get("/sites/{site}/jobs"), "label") == labels
    expect column(ann.get("/sites/{site}/endangered-jobs"), "label") == [`"run 7"`]
  })
}

test "a job can't be revised to before its start, under another site, or once it has finished"
    with scenarios {
  with_server(() => {
    ann = sign_up("ann")
    (site, root) = add_site_for_ada(ann)
    other_site = add_site(ann, [root])
    started = try_job(ann, site, ada, until: 6)
    job = started.text_at("id")

    too_early = revise_job(ann, site, job, until: 0)
    expect too_early.status() == 400 and too_early.text_at("error") == "bad_dates"
    expect revise_job(ann, other_site, job, until: 7).status() == 404
    expect ann.delete("/sites/{other_site}/jobs/{job}").status() == 404
    expect ann.get("/sites/{site}/jobs").json_at("items") == "[{started.body}]"

    expect ann.delete("/sites/{site}/jobs/{job}").status() == 204
    expect revise_job(ann, site, job, until: 7).status() == 404
    expect ann.get("/sites/{site}/jobs").json_at("items") == "[]"
  })
}

test "a page has 100 jobs by default, and its `next` still works once they've finished"
    with scenarios {
  with_server(() => {
    ann = sign_up("ann")
    (site, _) = add_site_for_ada(ann)
    jobs = List.filled_by(101, _ => start_job(ann, site, ada, until: 41))
    ids = jobs.map(job => json.quote(job))
    for list in ["jobs", "endangered-jobs"] {
      first = ann.get("/sites/{site}/{list}")
      last = ann.get("/sites/{site}/{list}?from={first.text_at("next")}")
      expect column(first, "id") == ids[..100] and column(last, "id") == ids[100..]
      expect last.json_at("next") == "null"
      for limit in [0, 1001] {
        expect ann.get("/sites/{site}/{list}?limit={limit}").status() == 400
      }
    }

    next = ann.get("/sites/{site}/jobs").text_at("next")
    for job in jobs[..100] {
      expect ann.delete("/sites/{site}/jobs/{job}").status() == 204
    }

    rest = ann.get("/sites/{site}/jobs?from={next}")
    expect column(rest, "id") == ids[100..] and rest.json_at("next") == "null"
  })
}
