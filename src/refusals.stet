// Explains why a person has no chain at a site. The chains that it finds aren't valid, so only ids
// leave this module.
import ./bans { Bans, no_bans }
import ./graphs
import ./state { Endorsements }

pub type Cause = ban | other

// The lists have the ids of what has to be issued afresh, or lifted.
pub data Why { cause: Cause, endorsements: List<Text> = [], bans: List<Text> = [] }

pub fn explain(stored: Endorsements, roots: [Text], bans: Bans, person: Str, at: Moment) -> Why {
  if bans.has_any_since("")
      and graphs.longest_lasting(stored, roots, no_bans(), person, at) is some(blocked) {
    return Why { cause: :ban, bans: bans.blocking(person, blocked.links, at) }
  }

  Why { cause: :other }
}
