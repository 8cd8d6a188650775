// The stored data, and the rules that every change to it has to follow.
import server/private_rows { Private }
import server/saved_state { Tx }
import server/store
import ./admissions
import ./bans { Ban, BanIndexes, Bans }
import ./endorsements { Endorsement }
import ./forecast { Run }
import ./names { Name }

// `operator` is the id of the member who speaks for the authority.
pub data Authority { name: Name, operator: Text }
pub data AuthorityIndexes { operator: store.Index<Text> }

pub AuthorityIndexes is store.Indexes<Text, Authority> {
  fn add_keys(edit self, _id: Text, authority: Authority) { @operator.add(authority.operator) }
}

pub data EndorsementIndexes {
  issuer: store.Index<Text>,
  person: store.Index<Text>,
  // The issuer again, with when the endorsement is over. The second has only those of authorities.
  issuer_until: store.Index<(Text, Moment)>,
  delegator_until: store.Index<(Text, Moment)>,
  prefix_until: store.Index<(Text, Moment)>,  // likewise, by their prefix
}

pub EndorsementIndexes is store.Indexes<Text, Endorsement> {
  fn add_keys(edit self, _id: Text, endorsement: Endorsement) {
    @issuer.add(endorsement.issuer)
    @issuer_until.add((endorsement.issuer, endorsement.over_at()))
    match endorsement.subject {
      :authority(delegation) => {
        @delegator_until.add((endorsement.issuer, endorsement.over_at()))
        @prefix_until.add((delegation.prefix, endorsement.over_at()))
      }
      :person(name) => @person.add(name)
    }
  }
}

pub type Endorsements = store.Table<Text, Endorsement, store.InMemory, EndorsementIndexes>

pub type Label = Text where 1 <= it.size <= 256

// `roots` has the ids of the authorities that the site trusts without limits. `removed_roots` is
// oldest first, and is only used to explain a danger.
pub data Site {
  name: Label,
  operator: Text,
  roots: List<Text> = [],
  removed_roots: List<RemovedRoot> = [],
}

pub data RemovedRoot { authority: Text, removed_at: Moment }

// A site can always stop trusting an authority, so past this limit it forgets its oldest removal.
const max_removed_roots = 1000

pub fn Site.remove_root(edit self, authority: Str, now: Moment) {
  claim every id: Text { @roots.has(id) == ((old @roots).has(id) and id != authority) }

  @roots.retain(id => id != authority)
  @removed_roots.retain(root => root.authority != authority)
  @removed_roots.push(RemovedRoot { authority, removed_at: now })
  if @removed_roots.size > max_removed_roots { _ = @removed_roots.remove(0) }
}

pub fn Site.roots_removed_since(self, since: Moment) -> List<Text> {
  claim every id: Text {
    result.has(id)
      == any root in @removed_roots { root.authority == id and root.removed_at >= since }
  }

  @removed_roots.filter(root => root.removed_at >= since).map(root => root.authority)
}

pub fn Site.first_removal_since(self, since: Moment) -> Moment? {
  claim every root in @removed_roots {
    if root.removed_at >= since { result is some(first) and first <= root.removed_at }
  }

  @removed_roots.map(root => root.removed_at).filter(removed_at => removed_at >= since).min()
}

pub data SiteIndexes { operator: store.Index<Text> }

pub SiteIndexes is store.Indexes<Text, Site> {
  fn add_keys(edit self, _id: Text, site: Site) { @operator.add(site.operator) }
}

// A job is stored only while it runs. `label` is the site's own name for it.
pub data Job { run: Run, label: Label? = none }

pub data State {
  authorities: store.Table<Text, Authority, store.InMemory, AuthorityIndexes> = store.Table(),
  endorsements: store.Table<Text, Endorsement, store.InMemory, EndorsementIndexes> = store.Table(),
  sites: store.Table<Text, Site, store.InMemory, SiteIndexes> = store.Table(),
  jobs: store.Table<(Text, Text), Private<Job>> = store.Table(),  // by site and id
  bans: store.Table<(Text, Text), Ban, store.InMemory, BanIndexes> = store.Table(),  // likewise
}

pub State is store.Tables

pub fn State.bans_at(self, site: Str) -> Bans { bans.of_site(@bans, site) }

pub const database = saved_state.Database<State>.new()

pub State is saved_state.Stored {
  keeps_members = true

  fn rules(before: State, after: State, edit tx: Tx) {
    // A new table won't compile until it's listed here.
    State { authorities, endorsements, sites, jobs, bans } = after

    own_authorities = authorities.all_changes(before.authorities, (_, was, now) => {
      was is none and now?.operator == tx.user_id
    })

    kept_own_authorities = tx.keeps_rule(
      "an authority keeps its name, and the member who registered it",
      own_authorities,
    )
    proved require kept_own_authorities

    own_endorsements = endorsements.all_changes(before.endorsements, (_, _, now) => {
      now is some(endorsement) and authorities.get(endorsement.issuer)?.operator == tx.user_id
    })

    kept_own_endorsements =
      tx.keeps_rule("only its operator speaks for an authority", own_endorsements)
    proved require kept_own_endorsements

    // Prefixes are checked against this copy of the name.
    true_names = endorsements.all_changes(before.endorsements, (_, was, now) => {
      if was is not none { return true }
      some(:authority(delegation)) = now?.subject else return true
      authorities.get(delegation.authority)?.name == delegation.name
    })

    kept_true_names = tx.keeps_rule("an authority is endorsed under its own name", true_names)
    proved require kept_true_names

    only_withdrawals = endorsements.all_changes(before.endorsements, (_, was, now) => {
      earlier = was else return true
      later = now else return false
      earlier == Endorsement { ..later, withdrawn_at: none }
    })

    kept_only_withdrawals =
      tx.keeps_rule("an endorsement's only change is to be withdrawn for good", only_withdrawals)
    proved require kept_only_withdrawals

    only_itself = endorsements.all_changes(before.endorsements, (id, was, _) => {
      if was is none { return true }
      endorsements.all_changes(before.endorsements, (other, _, _) => other == id)
        and sites.all_changes(before.sites, (_, _, _) => false)
        and jobs.all_changes(before.jobs, (_, _, _) => false)
        and bans.all_changes(before.bans, (_, _, _) => false)
    })

    kept_only_itself =
      tx.keeps_rule("a withdrawal changes no other endorsement, site, job or ban", only_itself)
    proved require kept_only_itself

    own_sites = sites.all_old_rows(before.sites, site => site.operator == tx.user_id)
      and sites.all_new_values(before.sites, site => site.operator, id => id == tx.user_id)
    kept_own_sites = tx.keeps_rule("only its operator changes a site", own_sites)
    proved require kept_own_sites

    own_jobs = jobs.all_changes(
      before.jobs,
      ((site, _), _, _) => sites.get(site)?.operator == tx.user_id,
    ) and jobs.all_new_values(before.jobs, job => job.owner, id => id == tx.user_id)
    kept_own_jobs = tx.keeps_rule("a site's jobs belong to its operator", own_jobs)
    proved require kept_own_jobs

    own_bans = bans.all_changes(before.bans, ((site, _), _, now) => {
      sites.get(site)?.operator == tx.user_id and (now is none or now?.details.owner == tx.user_id)
    })

    kept_own_bans = tx.keeps_rule("a site's bans belong to its operator", own_bans)
    proved require kept_own_bans

    bans_stand_alone = bans.all_changes(before.bans, (key, was, now) => {
      (was is none or now is none)
        and bans.all_changes(before.bans, (other, _, _) => other == key)
        and endorsements.all_changes(before.endorsements, (_, _, _) => false)
        and sites.all_changes(before.sites, (_, _, _) => false)
        and jobs.all_changes(before.jobs, (_, _, _) => false)
    })

    kept_bans_stand_alone =
      tx.keeps_rule("a ban is only made or lifted, which changes nothing else", bans_stand_alone)
    proved require kept_bans_stand_alone

    // This is proved of every route but isn't run, since it would take a search.
    if not tx.skips_proof {
      proved require admissions.admits_only_by_chains(before, after, tx.now)
    }

    check_quotas(before, after, edit tx)
  }
}

// How long an endorsement still counts toward its issuer's quotas once it's over.
const quota_memory = 24h * 30

// A request may break these, and then gets a 409 with the rule's message.
fn check_quotas(before: State, after: State, edit tx: Tx) {
  tx.guard_rule(
    "a member has at most 100 authorities",
    after.authorities.count_by(it => it.operator, tx.user_id) <= 100,
    message: "You have too many authorities.",
  )

  since = tx.now - quota_memory
  has_room = after.endorsements.all_new_values(
    before.endorsements,
    row => (row.issuer, row.over_at() > since),
    ((issuer, counts)) => {
      all = after.endorsements.all_by(it => it.issuer_until).under(issuer)
      delegations = after.endorsements.all_by(it => it.delegator_until).under(issuer)
      not counts
        or (all.after((issuer, since)).count() <= 100_000
          and delegations.after((issuer, since)).count() <= 1000)
    },
  )
  tx.guard_rule(
    "an authority has at most 100,000 endorsements, 1,000 of them of authorities",
    has_room,
    message: "This authority has too many endorsements.",
  )

  tx.guard_rule(
    "a member has at most 100 sites",
    after.sites.count_by(it => it.operator, tx.user_id) <= 100,
    message: "You have too many sites.",
  )

  tx.guard_rule(
    "a site has at most 1,000 roots",
    after.sites.all_new_values(before.sites, site => site.roots.size, count => count <= 1000),
    message: "This site has too many roots.",
  )

  tx.guard_rule(
    "a site has at most 100,000 running jobs",
    after.jobs.all_changes(
      before.jobs,
      ((site, _), _, _) => after.jobs.count_under(site) <= 100_000,
    ),
    message: "This site has too many running jobs.",
  )

  tx.guard_rule(
    "a site has at most 10,000 bans that haven't ended",
    after.bans.all_changes(before.bans, ((site, _), _, now) => {
      now is none
        or after.bans.all_by(it => it.site_until).under(site).after((site, tx.now)).count()
          <= 10_000
    }),
    message: "This site has too many bans.",
  )
}
