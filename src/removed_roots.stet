// Looks for the chains that a job would still have, if its site hadn't removed roots since it
// began.
import ./bans { Bans }
import ./causes { Start }
import ./chains { Query }
import ./graphs { Loader }
import ./state { Endorsements, Site }

// What removed roots lead to is loaded apart, so that it can't slow the other searches down.
pub type RemovedRoots {
  pub readonly stored: read Endorsements,
  pub readonly site: read Site,
  pub readonly bans: Bans,
  pub readonly now: Moment,
  loader: Loader,  // It has the roots that the last job needed, as the next often needs the same.
}
  claim @bans.before is none and @loader.reads(@stored, @bans) and @loader.since == @now

pub spec fn RemovedRoots.are_of(
  self,
  stored: Endorsements,
  site: Site,
  bans: Bans,
  now: Moment,
) -> Bool {
  identical(@stored, stored) and @site == site and identical(@bans, bans) and @now == now
}

// Whether a root that was removed since `start` would give the person a chain at `at`.
pub spec fn has_chain(
  stored: Endorsements,
  site: Site,
  bans: Bans,
  person: Text,
  start: Start,
  at: Moment,
) -> Bool {
  query = Query { person, at, bans: bans.older_than(start.job) }
  any root in site.removed_roots {
    root.removed_at >= start.at and graphs.has_chain(stored, [root.authority], query)
  }
}

pub spec fn RemovedRoots.give_chain(self, person: Text, start: Start, at: Moment) -> Bool {
  has_chain(@stored, @site, @bans, person, start, at)
}

pub fn RemovedRoots.new(stored: Endorsements, site: Site, bans: Bans, now: Moment) -> RemovedRoots {
  proved require bans.before is none
  claim result.are_of(stored, site, bans, now)

  RemovedRoots { stored, site, bans, now, loader: Loader(stored, [], bans, since: now) }
}

// Returns none unless they'd give a chain at `at` to a job that began at `start`. Otherwise it
// returns a last start, through which later jobs would have that chain too.
pub fn RemovedRoots.last_start_with_chain(
  edit self,
  person: Text,
  start: Start,
  at: Moment,
) -> Start? {
  proved require @now <= at
  claim @are_of(old @stored, old @site, old @bans, old @now)
  claim (result is not none) == @give_chain(person, start, at)
  claim every later: Start {
    if result is some(last) and start.is_by(later) and later.is_by(last) {
      @give_chain(person, later, at)
    }
  }

  roots = @site.roots_removed_since(start.at)
  if roots.is_empty() { return none }
  if @loader.graph.roots != Set.of(roots) { @loader = Loader(@stored, roots, @bans, since: @now) }

  query = Query { person, at, bans: @bans.older_than(start.job) }
  chain = try @loader.search(query)
  spec root = chain.links[0].terms.issuer
  prove graphs.is_valid(chain.links, @stored, [root], query) and roots.has(root)

  last = Start {
    at: @site.first_removal_since(start.at) else panic("a root was removed"),
    job: @bans.last_job_with(person, chain.links, at),
  }

  prove every later: Start {
    if start.is_by(later) and later.is_by(last) { @give_chain(person, later, at) }
  } by {
    prove graphs.is_valid(chain.links, @stored, [root], Query {
      ..query,
      bans: @bans.older_than(later.job),
    })
  }

  last
}
