import random
import time
import server/scenarios
import ./clients {
  add_ban, add_site, ask_chain, chain_of, endorse, issuer, lift, march, people, person, sign_up,
  try_job, why_of, withdraw,
}
import ./endorsements { Endorsement }
import ./grids { Grid, with_grid }
import ./model { World }
import ./samples { ada, day, store_of }

fn Grid.why(self, name: Str, at: Str = "") -> Why? { why_of(@ann, @site, name, at) }

fn banned(take ids: List<Text>) -> Why { Why { cause: :ban, bans: ids } }
fn lapsed(take ids: List<Text>) -> Why { Why { cause: :lapsed, endorsements: ids } }
const other = Why { cause: :other }

test "`why` is null beside a chain, and has two empty lists for a stranger" with scenarios {
  with_grid(grid => {
    Grid { ann, site, .. } = grid
    expect chain_of(ann, site, "/cern/ada")?.0 == march(30) and grid.why("/cern/ada") is none
    stranger = ask_chain(ann, site, "/cern/nobody")
    expect stranger.json_at("chain") == "null"
    expect stranger.json_at("why") == `{"cause":"other","endorsements":[],"bans":[]}`
  })
}

test "the bans that count at that time are shown whole, oldest first" with scenarios {
  with_grid(grid => {
    Grid { ann, site, .. } = grid
    terms = "\"subject\":{issuer(grid.main)},\"ends_at\":\"{march(3)}\",\"reason\":\"audit\""
    first = ann.post("/sites/{site}/bans", "\{{terms}}").text_at("id")
    second = add_ban(ann, site, people("/cern/bo"))
    expect grid.why("/cern/bo") == banned([first, second])
    shown = ask_chain(ann, site, "/cern/bo").json_at("why.bans")
    expect shown == ann.get("/sites/{site}/bans").json_at("items") and shown.contains(terms)

    expect grid.why("/cern/bo", at: march(3)) == banned([second])
    expect lift(ann, site, second).status() == 204
    expect grid.why("/cern/bo", at: march(3)) is none
  })
}

test "only the bans of the longest-lasting chain are named" with scenarios {
  with_grid(grid => {
    Grid { ann, site, .. } = grid
    _ = add_ban(ann, site, issuer(grid.spare))
    on_main = add_ban(ann, site, issuer(grid.main))
    expect grid.why("/cern/ada") == banned([on_main])
  })
}

test "another member is told the cause, but nothing of the bans" with scenarios {
  with_grid(grid => {
    Grid { ann, site, .. } = grid
    eve = sign_up("eve")
    _ = add_ban(eve, add_site(eve, [grid.root]), people("/cern"))
    _ = add_ban(ann, site, people("/cern/bo"))
    expect ask_chain(eve, site, "/cern/bo").json_at("why")
      == `{"cause":"ban","endorsements":[],"bans":[]}`
  })
}

test "an ended endorsement is named for 30 days, from the chain that ended last" with scenarios {
  with_grid(grid => {
    for at in [march(30), "2027-04-28T23:59:59Z", "2027-04-28T23:59:59.999999Z"] {
      expect grid.why("/cern/bo", at) == lapsed([grid.main_to_bo])
    }

    expect march(60) == "2027-04-29T00:00:00.000Z" and grid.why("/cern/bo", at: march(60)) == other
    expect grid.why("/cern/ada", at: march(31)) == lapsed([grid.main_to_ada])
  })
}

test "a withdrawn link is named even for an earlier time, and before those below it"
    with scenarios {
  with_grid(grid => {
    Grid { ann, site, root_to_main, .. } = grid
    main_to_cy = endorse(ann, grid.main, person("/cern/cy"), until: -1, from: -60)
    expect withdraw(ann, root_to_main).status() == 200
    for at in ["", march(-2)] { expect grid.why("/cern/bo", at) == lapsed([root_to_main]) }
    expect grid.why("/cern/cy") == lapsed([root_to_main, main_to_cy])

    // Those explanations have let nobody in by way of Main.
    expect try_job(ann, site, "/cern/bo", until: 10).text_at("error") == "no_valid_chain"
    expect chain_of(ann, site, "/cern/ada") is some((_, [_, last])) and last == grid.spare_to_ada
    expect grid.why("/cern/ada") is none
  })
}

test "a withdrawn endorsement is named for 30 days from its withdrawal, or from an earlier end"
    with scenarios {
  with_grid(grid => {
    Grid { ann, .. } = grid
    withdrawn_at = time.parse(withdraw(ann, grid.main_to_bo).text_at("withdrawn_at"))
      else panic("that isn't a time")
    limit = withdrawn_at + 24h * 30
    expect grid.why("/cern/bo", at: "{limit - 1us}") == lapsed([grid.main_to_bo])
    expect grid.why("/cern/bo", at: "{limit}") == other

    long_ended = endorse(ann, grid.main, person("/cern/cy"), until: -30, from: -60)
    expect withdraw(ann, long_ended).status() == 200 and grid.why("/cern/cy") == other
  })
}

test "a ban comes before a lapse, and a blocked chain isn't worth renewing" with scenarios {
  with_grid(grid => {
    ban = add_ban(grid.ann, grid.site, issuer(grid.main))
    expect grid.why("/cern/ada") is none
    expect grid.why("/cern/ada", at: march(6)) == banned([ban])
    expect grid.why("/cern/ada", at: march(31)) == lapsed([grid.spare_to_ada])
    expect grid.why("/cern/bo", at: march(31)) == other
  })
}

test "a broken limit, or an endorsement that hasn't started, isn't a lapse" with scenarios {
  with_grid(grid => {
    Grid { ann, .. } = grid
    _ = endorse(ann, grid.main, person("/fnal/di"), until: 30, from: -60)
    main_to_ed = endorse(ann, grid.main, person("/cern/ed"), until: 30, from: 2)
    expect grid.why("/fnal/di") == other and grid.why("/cern/ed") == other
    expect grid.why("/cern/ed", at: march(31)) == lapsed([main_to_ed])
    expect grid.why("/fnal/di", at: march(31)) == other
    expect withdraw(ann, main_to_ed).status() == 200 and grid.why("/cern/ed") == other
  })
}

fn why_in(world: World, at: Moment) -> Why? {
  stored = store_of(world.recorded)
  stored_bans = world.stored_bans()
  site_bans = bans.of_site(stored_bans, "site")
  if graphs.longest_lasting(stored, world.roots, site_bans, ada, at) is not none { return none }
  explain(stored, world.roots, site_bans, ada, at)
}

test "a refusal is explained as in the model, and mending what's named gives a chain" (seed: Int) {
  var rng = random.new(seed)
  var world = model.random_world(edit rng)
  if rng.below(4) > 0 { model.add_bans(edit world, edit rng) }
  for number in -1..=model.last_day + 30 {
    at = day(number)
    found = why_in(world, at)
    expect model.is_right_why(world, at, found)

    why = found else continue
    if why.cause is :other { continue }
    fresh = world.named(why.endorsements)
      .map(link => Endorsement { ..link, starts_at: at, ends_at: at + 1us, withdrawn_at: none })
    kept = world.bans.filter(((id, _)) => not why.bans.has(id))
    expect why_in(World { ..world, recorded: world.recorded + fresh, bans: kept }, at) is none
  }
}
