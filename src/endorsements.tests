// Registers authorities, and records and withdraws their endorsements, on the real server.
import json
import server/scenarios {
  Reply, TestClient, anonymous, checkpoint, move_clock, power_loss, start, wait,
}
import ./clients {
  add_authority, authority, endorse, march, person, sign_up, try_endorse, with_server, withdraw,
}
import ./samples { ada }

test "a member registers an authority, whose name has to be a path" with scenarios {
  with_server(() => {
    ann = sign_up("ann")
    expect ann.post("/authorities", `{"name":"/cern/ca"}`).text_at("name") == "/cern/ca"
    expect ann.post("/authorities", `{"name":"cern"}`).status() == 400
    expect anonymous().post("/authorities", `{"name":"/cern/ca"}`).status() == 401
  })
}

test "any member can read an endorsement, but only its issuer records or withdraws it"
    with scenarios {
  with_server(() => {
    (ann, bo) = (sign_up("ann"), sign_up("bo"))
    (root, cern) = (add_authority(ann, "/root"), add_authority(bo, "/cern/ca"))
    expect bo.get("/authorities").int_at("items.size") == 1

    id = endorse(ann, root, authority(cern, "/cern", 2), until: 9)
    expect try_endorse(bo, root, person(ada), until: 9).status() == 403
    expect withdraw(bo, id).status() == 403

    shown = bo.get("/endorsements/{id}")
    expect shown.text_at("subject.name") == "/cern/ca"
      and shown.text_at("subject.prefix") == "/cern"
    expect shown.int_at("subject.max_length") == 2 and shown.text_at("ends_at") == march(9)
    expect shown.json_at("withdrawn_at") == "null"
  })
}

test "an endorsement with bad terms is refused" with scenarios {
  with_server(() => {
    ann = sign_up("ann")
    root = add_authority(ann, "/root")
    no_limits = json.object().put("type", "authority").put("authority", root).finish()
    bad_subjects = [
      person("ada"),
      authority("nobody"),
      authority(root, "cern"),
      authority(root, "/", 0),
      authority(root, "/", 33),
      no_limits,
    ]
    for subject in bad_subjects {
      expect try_endorse(ann, root, subject, until: 9).status() == 400
    }

    expect try_endorse(ann, root, person(ada), until: 9, from: 9).status() == 400
    expect try_endorse(ann, "nobody", person(ada), until: 9).status() == 404
    expect ann.get("/authorities/{root}/endorsements").int_at("items.size") == 0
  })
}

test "no kind of space may begin or end a part of a new name" with scenarios {
  with_server(() => {
    ann = sign_up("ann")
    root = add_authority(ann, "/root")
    for space in " \u{a0}\u{1680}\u{2003}\u{202f}\u{3000}\u{feff}".chars {
      for name in ["/cern/..{space}/fnal/bo", "/cern/{space}ada"] {
        expect try_endorse(ann, root, person(name), until: 9).status() == 400
        expect try_endorse(ann, root, authority(root, name), until: 9).status() == 400
        expect ann.post("/authorities", json.object().put("name", name).finish()).status() == 400
      }

      name = "/cern/Ada{space}Byron"
      _ = endorse(ann, root, person(name), until: 9)
      _ = endorse(ann, root, authority(add_authority(ann, name), name), until: 9)
    }
  })
}

test "an authority's endorsements come in pages, oldest first" with scenarios {
  with_server(() => {
    ann = sign_up("ann")
    root = add_authority(ann, "/root")
    ids = [5, 6, 7].map(until => endorse(ann, root, person(ada), until))
    first = ann.get("/authorities/{root}/endorsements?limit=2")
    expect first.text_at("items.0.id") == ids[0] and first.text_at("items.1.id") == ids[1]
    second = ann.get("/authorities/{root}/endorsements?limit=2&from={first.text_at("next")}")
    expect second.text_at("items.0.id") == ids[2] and second.json_at("next") == "null"
  })
}

// Has `root` endorse itself for 60 days, which end this many days from now.
fn try_renewal(client: TestClient, root: Str, ends_in: Int) -> Reply {
  ends_at = Moment.from_ms(checkpoint().at) + 24h * ends_in
  dates = "\"starts_at\":\"{ends_at - 24h * 60}\",\"ends_at\":\"{ends_at}\""
  client.post("/authorities/{root}/endorsements", "\{\"subject\":{authority(root)},{dates}}")
}

test "endorsements that ended 31 days ago leave room for more, and are still listed"
    with scenarios {
  set_time_limit(120s)
  with_server(() => {
    ann = sign_up("ann")
    root = add_authority(ann, "/root")
    for _ in 0..1000 { expect try_renewal(ann, root, ends_in: -31).status() == 201 }
    expect try_renewal(ann, root, ends_in: 31).status() == 201

    first = ann.get("/authorities/{root}/endorsements?limit=1000")
    second = ann.get("/authorities/{root}/endorsements?from={first.text_at("next")}")
    expect first.int_at("items.size") + second.int_at("items.size") == 1001
    expect second.json_at("next") == "null"
  })
}

test "an endorsement counts toward a quota for 30 days after it ends or is withdrawn"
    with scenarios {
  set_time_limit(120s)
  with_server(() => {
    ann = sign_up("ann")
    root = add_authority(ann, "/root")
    for _ in 0..500 {
      expect try_renewal(ann, root, ends_in: -29).status() == 201
      expect withdraw(ann, try_renewal(ann, root, ends_in: 31).text_at("id")).status() == 200
    }

    expect try_renewal(ann, root, ends_in: 31).status() == 409
    expect try_renewal(ann, root, ends_in: -31).status() == 201
    start([])
    expect try_renewal(ann, root, ends_in: 31).status() == 409
    move_clock(48h)
    expect try_renewal(ann, root, ends_in: 31).status() == 201
  })
}

test "a withdrawal outlasts a power cut, and repeating it changes nothing" with scenarios {
  with_server(() => {
    ann = sign_up("ann")
    id = endorse(ann, add_authority(ann, "/root"), person(ada), until: 9)
    withdrawn_at = withdraw(ann, id).text_at("withdrawn_at")
    power_loss()
    start([])
    wait(1h)
    expect withdraw(ann, id).text_at("withdrawn_at") == withdrawn_at
  })
}

test "whatever fails, what was acknowledged is kept, and a retry isn't recorded twice"
    with scenarios {
  with_server(() => {
    ann = sign_up("ann")
    root = add_authority(ann, "/root")
    first = endorse(ann, root, person(ada), until: 9)
    keyed = ann.with_header("idempotency-key", "renewal")
    (renewal, withdrawal) =
      simulate(() => (try_endorse(keyed, root, person(ada), until: 20), withdraw(ann, first)))

    saved = ann.get("/authorities/{root}/endorsements")
    if renewal.end is :status(201) { expect saved.text_at("items.1.id") == renewal.text_at("id") }
    if withdrawal.end is :status(200) { expect saved.json_at("items.0.withdrawn_at") != "null" }

    _ = endorse(keyed, root, person(ada), until: 20)
    expect ann.get("/authorities/{root}/endorsements").int_at("items.size") == 2
  })
}
