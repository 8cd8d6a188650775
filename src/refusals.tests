import server/scenarios { TestClient }
import ./clients {
  add_authority, add_ban, add_site, ask_chain, authority, chain_of, endorse, issuer, lift, march,
  people, person, sign_up, why_of,
}
import ./main

// Ann operates the authorities and the site.
data Grid {
  ann: TestClient,
  site: Text,
  root: Text,
  main: Text,
  spare: Text,
  root_to_main: Text,
  main_to_ada: Text,
  main_to_bo: Text,
  spare_to_ada: Text,
}

fn with_grid(scene: fn(Grid)) {
  scenarios.run(main.main, () => {
    ann = sign_up("ann")
    root = add_authority(ann, "/root")
    (main_ca, spare) = (add_authority(ann, "/cern/ca"), add_authority(ann, "/cern/ca"))
    root_to_main = endorse(ann, root, authority(main_ca, "/cern", 1), until: 100, from: -60)
    _ = endorse(ann, root, authority(spare, "/cern", 1), until: 100, from: -60)
    scene(Grid {
      ann,
      site: add_site(ann, [root]),
      root,
      main: main_ca,
      spare,
      root_to_main,
      main_to_ada: endorse(ann, main_ca, person("/cern/ada"), until: 30, from: -60),
      main_to_bo: endorse(ann, main_ca, person("/cern/bo"), until: 30, from: -60),
      spare_to_ada: endorse(ann, spare, person("/cern/ada"), until: 5, from: -60),
    })
  })
}

fn Grid.why(self, name: Str, at: Str = "") -> Why? { why_of(@ann, @site, name, at) }

fn banned(take ids: List<Text>) -> Why { Why { cause: :ban, bans: ids } }
const other = Why { cause: :other }

test "`why` is null beside a chain, and has two empty lists for a stranger" with scenarios {
  with_grid(grid => {
    Grid { ann, site, .. } = grid
    expect chain_of(ann, site, "/cern/ada")?.0 == march(30) and grid.why("/cern/ada") is none
    stranger = ask_chain(ann, site, "/cern/nobody")
    expect stranger.json_at("chain") == "null"
    expect stranger.json_at("why") == `{"cause":"other","endorsements":[],"bans":[]}`
  })
}

test "the bans that count at that time are shown whole, oldest first" with scenarios {
  with_grid(grid => {
    Grid { ann, site, .. } = grid
    terms = "\"subject\":{issuer(grid.main)},\"ends_at\":\"{march(3)}\",\"reason\":\"audit\""
    first = ann.post("/sites/{site}/bans", "\{{terms}}").text_at("id")
    second = add_ban(ann, site, people("/cern/bo"))
    expect grid.why("/cern/bo") == banned([first, second])
    shown = ask_chain(ann, site, "/cern/bo").json_at("why.bans")
    expect shown == ann.get("/sites/{site}/bans").json_at("items") and shown.contains(terms)

    expect grid.why("/cern/bo", at: march(3)) == banned([second])
    expect lift(ann, site, second).status() == 204
    expect grid.why("/cern/bo", at: march(3)) is none
  })
}

test "only the bans of the longest-lasting chain are named" with scenarios {
  with_grid(grid => {
    Grid { ann, site, .. } = grid
    _ = add_ban(ann, site, issuer(grid.spare))
    on_main = add_ban(ann, site, issuer(grid.main))
    expect grid.why("/cern/ada") == banned([on_main])
  })
}

test "another member is told the cause, but nothing of the bans" with scenarios {
  with_grid(grid => {
    Grid { ann, site, .. } = grid
    eve = sign_up("eve")
    _ = add_ban(eve, add_site(eve, [grid.root]), people("/cern"))
    _ = add_ban(ann, site, people("/cern/bo"))
    expect ask_chain(eve, site, "/cern/bo").json_at("why")
      == `{"cause":"ban","endorsements":[],"bans":[]}`
  })
}
