// A slow, plain model of the spec, and small random worlds to try it on. It calls none of the code
// that it checks.
import random { Rng }
import ./endorsements { Endorsement }
import ./forecast { Cause, Danger }
import ./names { Name, Prefix }
import ./samples { ada, day, day_of, delegate, vouch, withdrawn }
import ./state { RemovedRoot }

pub data World {
  roots: List<Text>,
  recorded: List<Endorsement>,
  removed_roots: List<RemovedRoot> = [],
}

// Every endorsement has ended by this day.
pub const last_day = 12

pub const authorities: List<Name> = ["/root", "/cern", "/cern/atlas/ca", "/cern/cms", "/cernish"]
const prefixes: List<Prefix> = ["/", "/", "/", "/cern", "/cern", "/cern/atlas", "/cern/at", ada]

pub fn pick<T: Copy + Owned>(edit rng: Rng, items: [T]) -> T { items[rng.below(items.size)] }

pub fn random_world(edit rng: Rng) -> World {
  var roots: List<Text> = ["/root"], recorded = List<Endorsement>()
  if rng.below(4) == 0 { roots.push_unique(pick(edit rng, authorities)) }
  for _ in 0..rng.below(30) { recorded.push(random_endorsement(edit rng)) }
  World { roots, recorded }
}

// Has some of the authorities be roots that were removed. They may have been added again since.
pub fn add_removed_roots(edit world: World, edit rng: Rng) {
  for authority in authorities {
    if rng.below(2) == 0 { continue }
    world.removed_roots.push(RemovedRoot { authority, removed_at: day(rng.below(3)) })
  }
}

pub fn random_endorsement(edit rng: Rng) -> Endorsement {
  issuer = pick(edit rng, authorities)
  from = rng.below(5)
  until = from + 1 + rng.below(8)
  endorsement = match rng.below(10) {
    0 => vouch(issuer, until, from, person: "/cern/atlas/bo")
    1 | 2 => vouch(issuer, until, from)
    else => {
      (name, prefix) = (pick(edit rng, authorities), pick(edit rng, prefixes))
      delegate(issuer, name, until, from, prefix, max_length: 1 + rng.below(3))
    }
  }

  if rng.below(8) == 0 { withdrawn(endorsement, on: rng.below(4)) } else { endorsement }
}

// Lists every valid chain that Ada has, even those that go round in circles.
pub fn valid_chains(world: World, at: Moment) -> List<List<Endorsement>> {
  chains_among(world.recorded.filter(link => link.withdrawn_at is none), world.roots, at)
}

fn chains_among(links: [Endorsement], roots: [Text], at: Moment) -> List<List<Endorsement>> {
  in_force = links.filter(link => link.starts_at <= at < link.ends_at)
  roots.flat_map(root => continuations(in_force, [], root))
}

fn continuations(
  in_force: [Endorsement],
  above: [Endorsement],
  issuer: Str,
) -> List<List<Endorsement>> {
  var found = List<List<Endorsement>>()
  for link in in_force {
    if link.issuer != issuer { continue }
    match link.subject {
      :person(name) => if name == ada and is_allowed(above, name) { found.push(above + [link]) }
      :authority(next) => if is_allowed(above, next.name) {
        found.append(continuations(in_force, above + [link], next.authority))
      }
    }
  }

  found
}

fn is_allowed(above: [Endorsement], name: Str) -> Bool {
  for position, link in above {
    :authority(limits) = link.subject else return false
    if above.size - position > limits.max_length { return false }
    if limits.prefix != "/" and not "{name}/".starts_with("{limits.prefix}/") { return false }
  }

  true
}

pub fn end_of(chain: [Endorsement]) -> Moment {
  chain.map(link => link.ends_at).min() else panic("a chain has at least one link")
}

// Whether `danger` blames the right things, for a job of Ada's that started on the day `started`.
pub fn is_explained(world: World, started: Int, today: Int, danger: Danger) -> Bool {
  blamed =
    danger.endorsements.map(id => world.recorded[id.to_int() else panic("ids are positions")])
  explanations(world, started, today, day_of(danger.cut_off_at)).has((danger.cause, blamed))
}

// The rules for a cause in NOTES.md. Where several chains were lost, any of them may be named.
fn explanations(
  world: World,
  started: Int,
  today: Int,
  cut_off: Int,
) -> List<(Cause, List<Endorsement>)> {
  undone = world.recorded.filter(link => (link.withdrawn_at else day(started)) >= day(started))
  lost = chains_among(undone, world.roots, day(cut_off))
  if not lost.is_empty() {
    return lost.map(
      chain => (Cause.withdrawal, chain.filter(link => link.withdrawn_at is not none))
    )
  }

  for root in world.removed_roots {
    restored = World { ..world, roots: [root.authority] }
    if root.removed_at >= day(started) and not valid_chains(restored, day(cut_off)).is_empty() {
      return [(:root_removed, [])]
    }
  }

  // Today is before the start if the clock has been set back.
  for number in reverse min(started, today)..cut_off {
    last = chains_among(undone, world.roots, day(number))
    if last.is_empty() { continue }
    return last.map(chain => (Cause.expiry, chain.filter(link => link.ends_at == day(number + 1))))
  }

  [(:root_removed, [])]
}
