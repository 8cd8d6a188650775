// A slow, plain model of the spec, and small random worlds to try it on. It calls none of the code
// that it checks.
import random { Rng }
import ./bans { Ban, Target }
import ./causes { Cause, Danger }
import ./endorsements { Endorsement }
import ./names { Name, Prefix }
import ./refusals { Why }
import ./samples { ada, ban, day, day_of, delegate, site_of, vouch, withdrawn }
import ./state { RemovedRoot, Site }

// Bans and jobs have ids that sort in the order they were made.
pub data World {
  roots: List<Text>,
  recorded: List<Endorsement>,
  removed_roots: List<RemovedRoot> = [],
  bans: List<(Text, Ban)> = [],
}

// Every endorsement has ended by this day.
pub const last_day = 12

pub const authorities: List<Name> = ["/root", "/cern", "/cern/atlas/ca", "/cern/cms", "/cernish"]
const prefixes: List<Prefix> = ["/", "/", "/", "/cern", "/cern", "/cern/atlas", "/cern/at", ada]

pub fn pick<T: Copy + Owned>(edit rng: Rng, items: [T]) -> T { items[rng.below(items.size)] }

pub fn random_world(edit rng: Rng) -> World {
  var roots: List<Text> = ["/root"], recorded = List<Endorsement>()
  if rng.below(4) == 0 { roots.push_unique(pick(edit rng, authorities)) }
  for _ in 0..rng.below(30) { recorded.push(random_endorsement(edit rng)) }
  World { roots, recorded }
}

// Has some of the authorities be roots that were removed. They may have been added again since.
pub fn add_removed_roots(edit world: World, edit rng: Rng) {
  for authority in authorities {
    if rng.below(2) == 0 { continue }
    world.removed_roots.push(RemovedRoot { authority, removed_at: day(rng.below(3)) })
  }
}

// The bans fall among the jobs whose ids are "00" to "24".
pub fn add_bans(edit world: World, edit rng: Rng) {
  numbers = List.filled_by(1 + rng.below(6), _ => rng.below(25)).sorted()
  for i, number in numbers {
    world.bans.push(("{number.zero_pad(2)} ban {i}", random_ban(edit rng, 0)))
  }
}

pub fn random_ban(edit rng: Rng, today: Int) -> Ban {
  target: Target = if rng.below(4) == 0 {
    :people(pick<Prefix>(edit rng, ["/", "/cern", "/cern/at", "/cern/cms", ada, "{ada}/x"]))
  } else {
    :authority(pick(edit rng, authorities))
  }

  ban(target, until: if rng.below(3) == 0 { none } else { today + 1 + rng.below(8) })
}

pub fn World.site(self) -> Site { Site { ..site_of(@roots), removed_roots: @removed_roots } }

// The world's bans as those of "site", beside another site's ban on everyone.
pub fn World.stored_bans(self) -> bans.Table {
  var stored = bans.Table()
  for (id, made) in @bans { stored.insert(("site", id), made) }
  stored.insert(("site after", "00"), ban(:people("/")))
  stored
}

pub fn random_endorsement(edit rng: Rng) -> Endorsement {
  issuer = pick(edit rng, authorities)
  from = rng.below(5)
  until = from + 1 + rng.below(8)
  endorsement = match rng.below(10) {
    0 => vouch(issuer, until, from, person: "/cern/atlas/bo")
    1 | 2 => vouch(issuer, until, from)
    else => {
      (name, prefix) = (pick(edit rng, authorities), pick(edit rng, prefixes))
      delegate(issuer, name, until, from, prefix, max_length: 1 + rng.below(3))
    }
  }

  if rng.below(8) == 0 { withdrawn(endorsement, on: rng.below(4)) } else { endorsement }
}

// Lists every valid chain that Ada has, even those that go round in circles.
pub fn valid_chains(world: World, at: Moment) -> List<List<Endorsement>> {
  chains_among(world.recorded.filter(link => link.withdrawn_at is none), world, at)
}

fn chains_among(links: [Endorsement], world: World, at: Moment) -> List<List<Endorsement>> {
  unblocked_chains(links.filter(link => link.starts_at <= at < link.ends_at), world, at)
}

fn unblocked_chains(counted: [Endorsement], world: World, at: Moment) -> List<List<Endorsement>> {
  found = world.roots.flat_map(root => continuations(counted, [], root))
  found.filter(chain => blockers(world, chain, at).is_empty())
}

// The ids of the bans that block one of Ada's chains.
fn blockers(world: World, chain: [Endorsement], at: Moment) -> List<Text> {
  world.bans.filter_map(((id, made)) => {
    if made.ends_at is some(end) and end <= at { return none }
    blocks = match made.target {
      :people(prefix) => prefix == "/" or "{ada}/".starts_with("{prefix}/")
      :authority(banned) => chain.any(link => link.issuer == banned)
    }

    if blocks { id } else { none }
  })
}

fn continuations(
  in_force: [Endorsement],
  above: [Endorsement],
  issuer: Str,
) -> List<List<Endorsement>> {
  var found = List<List<Endorsement>>()
  for link in in_force {
    if link.issuer != issuer { continue }
    match link.subject {
      :person(name) => if name == ada and is_allowed(above, name) { found.push(above + [link]) }
      :authority(next) => if is_allowed(above, next.name) {
        found.append(continuations(in_force, above + [link], next.authority))
      }
    }
  }

  found
}

fn is_allowed(above: [Endorsement], name: Str) -> Bool {
  for position, link in above {
    :authority(limits) = link.subject else return false
    if above.size - position > limits.max_length { return false }
    if limits.prefix != "/" and not "{name}/".starts_with("{limits.prefix}/") { return false }
  }

  true
}

pub fn end_of(chain: [Endorsement]) -> Moment {
  chain.map(link => link.ends_at).min() else panic("a chain has at least one link")
}

pub fn World.named(self, ids: [Text]) -> List<Endorsement> {
  ids.map(id => @recorded[id.to_int() else panic("ids are positions")])
}

// Whether `why` is a right answer about Ada. Of chains that tie, any may be the one it's about.
pub fn is_right_why(world: World, at: Moment, why: Why?) -> Bool {
  if not valid_chains(world, at).is_empty() { return why is none }
  Why { cause, endorsements, bans } = why else return false
  blocked = best_of(valid_chains(World { ..world, bans: [] }, at))
  if not blocked.is_empty() {
    return cause is :ban
      and endorsements.is_empty()
      and blocked.any(chain => blockers(world, chain, at) == bans)
  }

  lapsed = best_of(unblocked_chains(world.recorded.filter(link => is_recent(link, at)), world, at))
  if lapsed.is_empty() { return why == Why { cause: :other } }
  cause is :lapsed and bans.is_empty() and lapsed.any(chain => {
    world.named(endorsements)
      == chain.filter(link => link.withdrawn_at is not none or at >= link.ends_at)
  })
}

fn is_recent(link: Endorsement, at: Moment) -> Bool {
  if link.withdrawn_at is some(withdrawn_at) and at - withdrawn_at >= 720h { return false }
  link.starts_at <= at and at - link.ends_at < 720h
}

// The shortest of those that last longest.
fn best_of(found: [List<Endorsement>]) -> List<List<Endorsement>> {
  best = found.map(chain => (end_of(chain), -chain.size)).max()
  found.filter(chain => best == (end_of(chain), -chain.size))
}

// Whether `danger` blames the right things, for a job of Ada's that started on the day `started`.
pub fn is_explained(world: World, started: Int, today: Int, danger: Danger, job: Str = "") -> Bool {
  older = World { ..world, bans: world.bans.filter(((id, _)) => id < job) }
  blocked = valid_chains(older, danger.cut_off_at)
  if not blocked.is_empty() {
    return danger.cause is :ban
      and danger.endorsements.is_empty()
      and blocked.any(chain => blockers(world, chain, danger.cut_off_at) == danger.bans)
  }

  blamed = world.named(danger.endorsements)
  cut_off = day_of(danger.cut_off_at)
  helps_to_renew = valid_chains(world, day(cut_off - 1))
    .any(chain => chain.filter(link => link.ends_at == day(cut_off)) == blamed)
  explanations(older, started, today, cut_off).has((danger.cause, blamed))
    and danger.bans.is_empty()
    and (danger.cause is not :expiry or cut_off == today or helps_to_renew)
}

// The rules for another cause in NOTES.md. Where several chains were lost, any of them may be
// named.
fn explanations(
  world: World,
  started: Int,
  today: Int,
  cut_off: Int,
) -> List<(Cause, List<Endorsement>)> {
  undone = world.recorded.filter(link => (link.withdrawn_at else day(started)) >= day(started))
  lost = chains_among(undone, world, day(cut_off))
  if not lost.is_empty() {
    return lost.map(
      chain => (Cause.withdrawal, chain.filter(link => link.withdrawn_at is not none))
    )
  }

  for root in world.removed_roots {
    restored = World { ..world, roots: [root.authority] }
    if root.removed_at >= day(started) and not valid_chains(restored, day(cut_off)).is_empty() {
      return [(:root_removed, [])]
    }
  }

  // Today is before the start if the clock has been set back.
  for number in reverse min(started, today)..cut_off {
    last = chains_among(undone, world, day(number))
    if last.is_empty() { continue }
    end = day(number + 1)
    whole = last.filter(chain => not chain.any(link => is_withdrawn_before(link, end)))
    if whole.is_empty() {
      return last.map(
        chain => (Cause.withdrawal, chain.filter(link => is_withdrawn_before(link, end)))
      )
    }

    return whole.map(chain => (Cause.expiry, chain.filter(link => link.ends_at == end)))
  }

  [(:root_removed, [])]
}

fn is_withdrawn_before(link: Endorsement, end: Moment) -> Bool {
  link.withdrawn_at is some(withdrawn_at) and withdrawn_at < end
}
