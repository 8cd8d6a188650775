// Builds small graphs, stores and sites for tests. An authority's id is its name, and a link's id
// is its position.
import server/private_rows { Private }
import ./bans { Ban, Details, Target }
import ./chains { Graph }
import ./endorsements { Delegation, Endorsement, MaxLength }
import ./names { Name, Prefix }
import ./state { Endorsements, Site, State }

pub const ada = "/cern/atlas/ada"

pub fn day(number: Int) -> Moment { Moment.epoch() + 24h * number }
pub fn day_of(moment: Moment) -> Int { moment.seconds() / 86_400 }

pub fn vouch(issuer: Str, until: Int, from: Int = 0, person: Name = ada) -> Endorsement {
  Endorsement { issuer, subject: :person(person), starts_at: day(from), ends_at: day(until) }
}

pub fn delegate(
  issuer: Str,
  name: Name,
  until: Int,
  from: Int = 0,
  prefix: Prefix = "/",
  max_length: MaxLength = 32,
) -> Endorsement {
  delegation = Delegation { authority: name, name, prefix, max_length }
  Endorsement { issuer, subject: :authority(delegation), starts_at: day(from), ends_at: day(until) }
}

pub fn withdrawn(endorsement: Endorsement, on: Int = 0) -> Endorsement {
  Endorsement { ..endorsement, withdrawn_at: day(on) }
}

pub fn ban(take target: Target, until: Int? = none, owner: Str = "ann") -> Ban {
  details = Private(owner, Details { reason: none, created_at: day(0) })
  Ban { target, ends_at: until.map(number => day(number)), details }
}

pub fn graph_of(recorded: [Endorsement], roots: List<Text> = ["/root"]) -> Graph {
  var graph = Graph { roots: Set.of(roots) }
  for id, endorsement in recorded { graph.add("{id}", endorsement) }
  graph
}

// The ids are padded so that they sort in the order of recording, as the server's do.
pub fn store_of(recorded: [Endorsement]) -> Endorsements {
  var stored = State {}.endorsements
  for id, endorsement in recorded { stored.insert(id.zero_pad(6), endorsement) }
  stored
}

pub fn site_of(take roots: List<Text> = ["/root"]) -> Site {
  Site { name: "Tier 1", operator: "ann", roots }
}
