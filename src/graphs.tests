import random
import ./chains { Query }
import ./endorsements { Party }
import ./model { World }
import ./bans { no_bans }
import ./samples { ada, day, delegate, store_of, vouch, withdrawn }

fn stored_and_loaded(world: World, since: Moment) -> Graph {
  stored = store_of(world.recorded)
  var loader = Loader(stored, world.roots, no_bans(), since)
  loader.load_all_chains(Query { person: ada, at: since, bans: no_bans() })
  loader.graph
}

test "what an untrusted authority records isn't loaded" {
  world = World {
    roots: ["/root"],
    recorded: [delegate("/stranger", "/root", 9), vouch("/stranger", 9)],
  }

  expect stored_and_loaded(world, day(0)).links_to.is_empty()
}

test "an authority can't have its friends' records loaded beyond its own limits" {
  is_by_prefix = each(true, false)
  limited = if is_by_prefix {
    delegate("/root", "/lab", 9, prefix: "/lab")
  } else {
    delegate("/root", "/lab", 9, max_length: 1)
  }

  recorded = [limited, delegate("/lab", "/stranger", 9), vouch("/stranger", 9)]
  expect stored_and_loaded(World { roots: ["/root"], recorded }, day(0)).links_to.keys()
    == if is_by_prefix { [] } else { [Party.authority("/lab")] }
}

test "what a formerly trusted authority records is loaded only to look back" {
  former = each(delegate("/root", "/rogue", 2), withdrawn(delegate("/root", "/rogue", 9), on: 1))
  world = World { roots: ["/root"], recorded: [former, vouch("/rogue", 9)] }
  expect stored_and_loaded(world, since: day(2)).links_to.is_empty()
  expect stored_and_loaded(world, since: day(1)).links_to.size == 2
}

test "years of renewals don't slow a search, which takes the oldest of equally good links" {
  var stored = state.State {}.endorsements
  for i in 1..=20_000 {
    stored.insert("ended {i}", delegate("/root", "/lab", -i, from: -i - 1))
  }

  stored.insert("first", delegate("/root", "/lab", 20))
  stored.insert("second", delegate("/root", "/lab", 10))
  stored.insert("ada", vouch("/lab", 9))
  for _ in 0..10_000 {
    expect longest_lasting(stored, ["/root"], no_bans(), ada, day(0)) is some(chain)
      and chain.links[0].id == "first"
  }
}

test "a stranger's delegations don't slow a search, whatever their prefixes" {
  var stored = state.State {}.endorsements
  prefixes = names.covering_prefixes(ada)
  for i in 0..20_000 {
    stored.insert("{i}", delegate("/stranger{i % 20}", "/lab", 9, prefix: prefixes[i % 4]))
  }

  stored.insert("lab", delegate("/root", "/lab", 9))
  stored.insert("ada", vouch("/lab", 9))
  for _ in 0..10_000 {
    expect longest_lasting(stored, ["/root"], no_bans(), ada, day(0)) is not none
  }
}

// The authorities that may issue `links` more links toward Ada, by way of one that may issue
// `left`.
fn entitled(world: World, issuer: Text, left: Int, links: Int) -> List<Text> {
  if left < links { return [] }
  var found: List<Text> = [issuer]
  for link in world.recorded {
    :authority(next) = link.subject else continue
    covers_ada = next.prefix == "/" or "{ada}/".starts_with("{next.prefix}/")
    if link.issuer == issuer and covers_ada {
      found.append(entitled(world, next.authority, min(left - 1, next.max_length), links))
    }
  }

  found
}

test "a person's search loads only what an authority with a say in it has issued" (seed: Int) {
  var rng = random.new(seed)
  world = model.random_world(edit rng)
  for party, links in stored_and_loaded(world, since: day(0)).links_to {
    needed = if party is :person(_) { 1 } else { 2 }
    issuers = world.roots.flat_map(root => entitled(world, root, 99, needed))
    expect links.all(link => issuers.has(link.terms.issuer))
  }
}

test "a search of the store finds the best of the chains that the model lists" (seed: Int) {
  var rng = random.new(seed)
  for _ in 0..10 {
    world = model.random_world(edit rng)
    for number in 0..=model.last_day {
      graph = stored_and_loaded(world, since: day(number))
      valid = model.valid_chains(world, day(number))
      found = chains.longest_lasting(graph, Query { person: ada, at: day(number), bans: no_bans() })
      expect found?.ends_at == valid.map(links => model.end_of(links)).max()

      chain = found else continue
      best = valid.filter(links => model.end_of(links) == chain.ends_at)
      expect best.has(chain.links.map(link => link.terms))
      expect best.all(links => links.size >= chain.links.size)
    }
  }
}
