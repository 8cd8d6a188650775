// Decides whether a job may start at a site.
import server/private_rows { Reader }
import ./bans { Bans, future_id, no_bans }
import ./causes { Danger }
import ./chains { Chain, Query }
import ./forecast { Run }
import ./graphs
import ./refusals
import ./state { Endorsements, Site, State }
import ./watch { Watch }

// Each job in `after` was already running, for the same person and from the same start. Or else it
// starts now, and its person has a valid chain at its site.
pub spec fn admits_only_by_chains(before: State, after: State, now: Moment) -> Bool {
  every key: (Text, Text) {
    every reader: Reader {
      if run_in(after, key, reader) is some(run) {
        match run_in(before, key, reader) {
          some(was) => run.person == was.person and run.started_at == was.started_at
          none => run.started_at == now
            and after.sites.row(key.0) is some(site)
            and has_chain_at(after.endorsements, after.bans, key.0, site.roots, run.person, now)
        }
      }
    }
  }
}

pub spec fn has_chain_at(
  stored: Endorsements,
  banned: bans.Table,
  site: Text,
  roots: [Text],
  person: Text,
  at: Moment,
) -> Bool {
  opaque
  graphs.has_chain(stored, roots, Query { person, at, bans: Bans { stored: banned, site } })
}

spec fn run_in(state: State, key: (Text, Text), reader: Reader) -> Run? {
  stored = try state.jobs.row(key)
  stored.read(reader)?.run
}

// The chain that lets a job start, and the danger that the job will then be in.
pub type Admission { person: Text, chain: Chain, pub readonly danger: Danger? }
  claim chains.is_connected(@chain.links, @person) and chains.respects_limits(@chain.links)
  claim every link in @chain.links { link.terms.withdrawn_at is none }

// `banned` means that there would be a chain but for the site's bans.
pub type Verdict = admitted(Admission) | banned | no_valid_chain

// Admits the job if its person has a valid chain as it starts.
pub fn admit(stored: Endorsements, site: Site, bans: Bans, run: Run) -> Verdict {
  proved require bans.before is none
  spec query = Query { person: run.person, at: run.started_at, bans }
  claim (result is :admitted(_)) == graphs.has_chain(stored, site.roots, query)
  claim (result is :no_valid_chain)
    == not graphs.has_chain(stored, site.roots, Query { ..query, bans: no_bans() })

  var watch = Watch(stored, site, bans, run.started_at)
  chain = watch.chain_for(run.person) else {
    is_banned = refusals.is_due_to_bans(stored, site.roots, bans, run.person, run.started_at)
    return if is_banned { :banned } else { :no_valid_chain }
  }

  :admitted(Admission { person: run.person, chain, danger: watch.danger_to(future_id, run) })
}

// Whether the chain, which was found in an earlier State, is valid as `run` starts.
pub fn Admission.still_stands(
  self,
  stored: Endorsements,
  site: Site,
  bans: Bans,
  run: Run,
) -> Bool {
  claim result == graphs.is_valid(@chain.links, stored, site.roots, Query {
    person: run.person,
    at: run.started_at,
    bans,
  })

  run.person == @person
    and @chain.links.all(link => link.terms.starts_at <= run.started_at < link.terms.ends_at)
    and site.roots.has(@chain.links[0].terms.issuer)
    and @chain.links.all(link => stored.get(link.id) == link.terms)
    and chains.is_unblocked(@chain.links, Query { person: run.person, at: run.started_at, bans })
}
