// These tests cover all of the routes at once, on a simulated network, disk and clock.
import json
import random
import time
import server/access_test { Customer }
import server/request_search
import server/scenarios
import ./clients {
  add_authority, add_ban, add_site, authority, chain_of, endorse, issuer, log_in, march, people,
  person, revise_job, sign_up, start_job, try_change_password, with_server,
}
import ./mirror
import ./samples { ada }

test "every time in a reply is RFC 3339, even one whose UTC year isn't from 0 to 9999"
    with scenarios {
  with_server(() => {
    ann = sign_up("ann")
    root = add_authority(ann, "/root")
    site = add_site(ann, [root])
    dates = `"starts_at":"0000-01-01T00:00:00+01:00","ends_at":"9999-12-31T23:59:59-05:00"`
    job = json.object().put("person", ada).put("expected_end", "9999-12-31T23:59:59-06:00").finish()
    replies = [
      ann.post("/authorities/{root}/endorsements", "\{\"subject\":{person(ada)},{dates}}"),
      ann.get("/sites/{site}/chain?person={ada}&at=9999-12-31T23:00:00-05:00"),
      ann.post("/sites/{site}/jobs", job),
    ]

    texts = replies.flat_map(reply => reply.body.split('"').list())
    times = texts.filter(text => text.count(":") == 2 and text.ends_with("Z"))
    expect times.size == 9 and times.filter(text => time.parse(text) is none) == []
  })
}

test "the server agrees with the model through a random history" (seed: Int) with scenarios {
  with_server(() => {
    var rng = random.new(seed)
    mirror.play_history(edit rng)
  })
}

fn set_up_customer(name: Str) -> Customer {
  expect try_change_password(sign_up(name), "{name} password", "{name} password").status() == 200
  (owner, spare) = (log_in(name), log_in(name))
  (root, lab) = (add_authority(owner, "/{name}/root"), add_authority(owner, "/{name}/lab"))
  _ = endorse(owner, root, authority(lab, "/{name}", 1), until: 20)
  _ = endorse(owner, lab, person("/{name}/ada"), until: 9)
  site = add_site(owner, [root])
  _ = chain_of(owner, site, "/{name}/ada")
  _ = revise_job(owner, site, start_job(owner, site, "/{name}/ada", until: 5), until: 12)
  _ = add_ban(owner, site, issuer(add_authority(owner, "/{name}/rogue")), ends_at: march(9))
  _ = owner.post("/sites/{site}/bans", "\{\"subject\":{people("/{name}/bo")},\"reason\":\"left\"}")
  Customer { people: [owner], leavers: [(spare, spare.new_request("POST", "/logout", ""))] }
}

test "each route keeps customers apart, except for reads of the public records" with scenarios {
  set_time_limit(5m)
  access_test.run(with_server, set_up_customer, [
    :shared("GET /authorities/:id"),
    :shared("GET /authorities/:issuer/endorsements"),
    :shared("GET /endorsements/:id"),
    :shared("GET /sites/:site"),
    :shared("GET /sites/:site/chain"),
    // Any authority may be trusted, endorsed or banned, whoever operates it.
    :shared_input("PUT /sites/:site/roots/:authority", "authority"),
    :shared_input("POST /authorities/:issuer/endorsements", "authority"),
    :shared_input("POST /sites/:site/bans", "authority"),
  ])
}

test "no sequence of requests breaks a rule" (seed: request_search.Seed) with scenarios {
  request_search.run(with_server, seed, set_up_customer)
}
