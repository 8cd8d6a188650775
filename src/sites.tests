// Chooses sites' roots and asks for their chains, on the real server.
import json
import server/scenarios { power_loss, start, wait }
import ./clients {
  add_authority, add_site, authority, chain_of, endorse, march, person, sign_up, with_server,
  withdraw,
}
import ./samples { ada }

test "a site gets the longest-lasting chain, and the next best once that's withdrawn"
    with scenarios {
  with_server(() => {
    (ann, bo, cy) = (sign_up("ann"), sign_up("bo"), sign_up("cy"))
    (root, cern) = (add_authority(ann, "/root"), add_authority(bo, "/cern/ca"))
    site = add_site(cy, [root])
    direct = endorse(ann, root, person(ada), until: 3)
    upper = endorse(ann, root, authority(cern, "/cern", 1), until: 9)
    lower = endorse(bo, cern, person(ada), until: 20)
    expect chain_of(bo, site, ada) == (march(9), [upper, lower])
    expect chain_of(bo, site, ada, at: march(9)) is none

    _ = withdraw(ann, upper)
    expect chain_of(bo, site, ada) == (march(3), [direct])
    wait(48h)
    expect chain_of(bo, site, ada) is none
  })
}

test "a chain for a past or future time is made of the links in force then" with scenarios {
  with_server(() => {
    ann = sign_up("ann")
    (root, cern) = (add_authority(ann, "/root"), add_authority(ann, "/cern/ca"))
    site = add_site(ann, [root])
    ended = endorse(ann, root, authority(cern), until: 4, from: 2)
    ended_below = endorse(ann, cern, person(ada), until: 5)
    coming = endorse(ann, root, authority(cern), until: 20, from: 10)
    coming_below = endorse(ann, cern, person(ada), until: 15, from: 8)
    wait(24h * 5)
    expect chain_of(ann, site, ada) is none

    for at in [march(2), "2027-03-03T23:59:59.999999Z", "2027-03-04T00:30:00+01:00"] {
      expect chain_of(ann, site, ada, at) == (march(4), [ended, ended_below])
    }

    for at in [march(10), march(14)] {
      expect chain_of(ann, site, ada, at) == (march(15), [coming, coming_below])
    }

    for at in [march(4), march(9), march(15), "2027-03-01T23:59:59.999999Z"] {
      expect chain_of(ann, site, ada, at) is none
    }

    expect ann.get("/sites/{site}/chain?person={ada}&at={march(2)}").text_at("at") == march(2)
    expect ann.get("/sites/{site}/chain?person={ada}&at=yesterday").status() == 400
  })
}

test "a chain for a past time goes by today's withdrawals and roots" with scenarios {
  with_server(() => {
    ann = sign_up("ann")
    (root, later) = (add_authority(ann, "/root"), add_authority(ann, "/later"))
    site = add_site(ann, [root])
    short = endorse(ann, root, person(ada), until: 3)
    long = endorse(ann, root, person(ada), until: 20)
    wait(24h * 5)
    expect chain_of(ann, site, ada, at: march(2)) == (march(20), [long])

    expect withdraw(ann, long).status() == 200
    expect chain_of(ann, site, ada, at: march(2)) == (march(3), [short])
    expect ann.delete("/sites/{site}/roots/{root}").status() == 204
    expect chain_of(ann, site, ada, at: march(2)) is none

    backdated = endorse(ann, later, person(ada), until: 4)
    expect ann.put("/sites/{site}/roots/{later}", "").status() == 204
    expect chain_of(ann, site, ada, at: march(2)) == (march(4), [backdated])
  })
}

test "each site chooses its own roots, and a namesake of one gains nothing" with scenarios {
  with_server(() => {
    (ann, bo) = (sign_up("ann"), sign_up("bo"))
    (root, namesake) = (add_authority(ann, "/root"), add_authority(bo, "/root"))
    (anns, bos) = (add_site(ann, [root]), add_site(bo, [namesake, namesake]))
    _ = endorse(bo, namesake, person(ada), until: 9)
    expect chain_of(ann, anns, ada) is none and chain_of(ann, bos, ada) is not none

    expect bo.put("/sites/{anns}/roots/{namesake}", "").status() == 403
    expect bo.put("/sites/{bos}/roots/nobody", "").status() == 404
    expect bo.delete("/sites/{bos}/roots/{root}").status() == 404
    expect bo.delete("/sites/{bos}/roots/{namesake}").status() == 204
    expect chain_of(ann, bos, ada) is none
  })
}

test "the earliest and latest dates work" with scenarios {
  with_server(() => {
    ann = sign_up("ann")
    root = add_authority(ann, "/root")
    dates = `"starts_at":"0000-01-01T00:00:00+23:59","ends_at":"9999-12-31T23:59:59-23:59"`
    body = "\{\"subject\":{person(ada)},{dates}}"
    id = ann.post("/authorities/{root}/endorsements", body).text_at("id")
    power_loss()
    start([])
    site = add_site(ann, [root])
    for at in ["", "0000-01-01T00:00:00+23:59", "9999-12-31T23:59:58-23:59"] {
      expect chain_of(ann, site, ada, at) is some((_, links)) and links == [id]
    }
  })
}

test "a site's roots are in the order they were added, and each member lists their own sites"
    with scenarios {
  with_server(() => {
    (ann, bo) = (sign_up("ann"), sign_up("bo"))
    (first, second) = (add_authority(ann, "/first"), add_authority(ann, "/second"))
    anns = add_site(ann, [first])
    for root in [second, first] {
      expect ann.put("/sites/{anns}/roots/{root}", "").status() == 204
    }

    expect bo.get("/sites/{anns}").json_at("roots") == json.encode([first, second])

    expect ann.delete("/sites/{anns}/roots/{first}").status() == 204
    expect ann.put("/sites/{anns}/roots/{first}", "").status() == 204
    expect bo.get("/sites/{anns}").json_at("roots") == json.encode([second, first])

    bos = add_site(bo, [])
    for (member, own) in [(ann, anns), (bo, bos)] {
      listed = member.get("/sites")
      expect listed.int_at("items.size") == 1 and listed.text_at("items.0.id") == own
    }
  })
}
