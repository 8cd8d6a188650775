// A site's bans, which shut out the chains to some people or through an authority.
part proofs/bans

import server/private_rows { Private }
import server/store
import ./chains { Link, Query }
import ./graphs
import ./names { Prefix }
import ./state { Endorsements, Label }

// The people whose names a prefix covers, or an authority by id.
pub type Target = people(Prefix) | authority(Text)

// Any member's search has to heed the first two fields, so only `details` can be private.
pub data Ban { target: Target, ends_at: Moment?, details: Private<Details> }
pub data Details { reason: Label?, created_at: Moment }

const end_of_time = Moment.checked_from_micros(1 << 59) else panic("that's the latest Moment")

// It counts at every time before this.
pub fn Ban.until(self) -> Moment {
  claim if @ends_at is some(end) { result == end }
  claim if @ends_at is none {
    every at: Moment { at <= result }
  }

  @ends_at else end_of_time
}

// Like a Target, but its prefix needn't be checked, so it's quick to make for a lookup.
type Key = people(Text) | authority(Text)

fn Target.key(self) -> Key {
  match self {
    :people(prefix) => :people(prefix)
    :authority(id) => :authority(id)
  }
}

// This is one text, since a proof can't follow a range of keys that have more parts.
fn index_key(site: Str, key: Key) -> Text {
  match key {
    :people(prefix) => "{site} people {prefix}"
    :authority(id) => "{site} authority {id}"
  }
}

pub data BanIndexes {
  site_until: store.Index<(Text, Moment)>,
  target: store.Index<Text>,
  target_until: store.Index<(Text, Moment)>,
}

pub BanIndexes is store.Indexes<(Text, Text), Ban> {
  fn add_keys(edit self, key: (Text, Text), ban: Ban) {
    @site_until.add((key.0, ban.until()))
    @target.add(index_key(key.0, ban.target.key()))
    @target_until.add((index_key(key.0, ban.target.key()), ban.until()))
  }
}

pub type Table = store.Table<(Text, Text), Ban, store.InMemory, BanIndexes>

// One site's bans, or just those whose ids are before `before`. They're looked up by target as
// they're needed, so that a search doesn't slow down with their number.
pub data Bans { stored: read Table?, site: Str, before: Str? = none }

// A site that has no bans is spared the lookups.
pub fn of_site(stored: Table, site: Str) -> Bans {
  claim result.before is none and every id: Text {
    every at: Moment {
      result.in_force(id, at) == Bans { stored, site }.in_force(id, at)
    }
  }

  claim every person: Text {
    every issuer: Text {
      every at: Moment {
        result.any_blocks(person, issuer, at)
          == Bans { stored, site }.any_blocks(person, issuer, at)
      }
    }
  }

  if stored.count_under(site) == 0 { no_bans() } else { Bans { stored, site } }
}

pub fn no_bans() -> Bans { Bans { stored: none, site: "" } }

// Ids sort in the order that they were saved, even within a millisecond or if the clock goes back.
pub fn Bans.older_than(self, job: Str) -> Bans { Bans { ..self, before: job } }

// Stands for the id of a job that's yet to be saved, and so comes after every real id.
pub const future_id = "~"

// Whether the site has any at all, counting those that have ended.
pub fn Bans.has_any(self) -> Bool {
  claim every id: Text {
    every at: Moment {
      if @in_force(id, at) is not none { result }
    }
  }

  @stored is some(stored) and stored.count_under(@site) > 0
}

// Whether there may be any that `older_than` leaves out.
pub fn Bans.has_any_since(self, job: Str) -> Bool {
  claim every id: Text {
    every at: Moment {
      if @in_force(id, at) is not none and id >= job { result }
    }
  }

  @stored is some(stored) and stored.all().under(@site).from((@site, job)).count() > 0
}

pub spec fn Bans.in_force(self, id: Text, at: Moment) -> Ban? {
  ban = try (try @stored).row((@site, id))
  if at < ban.until() and (@before is none or @before is some(end) and id < end) {
    ban
  } else {
    none
  }
}

// Whether the ban `id` blocks the chains to `person` in which `issuer` issues a link.
pub spec fn Bans.blocks(self, id: Text, person: Str, issuer: Str, at: Moment) -> Bool {
  @in_force(id, at) is some(ban) and match ban.target {
    :people(prefix) => names.covers(prefix, person)
    :authority(banned) => banned == issuer
  }
}

pub spec fn Bans.any_blocks(self, person: Str, issuer: Str, at: Moment) -> Bool {
  any id: Text { @blocks(id, person, issuer, at) }
}

// Whether the ban `id` blocks this chain to `person`.
pub spec fn Bans.blocks_chain(self, id: Text, person: Str, links: [Link], at: Moment) -> Bool {
  any link in links { @blocks(id, person, link.terms.issuer, at) }
}

// Sums up some bans on authorities. They all last until `until`, and none is newer than `newest`.
pub data BanSummary { until: Moment, newest: Text }

pub fn BanSummary.joined(self, other: BanSummary) -> BanSummary {
  newest = if @newest < other.newest { other.newest } else { @newest }
  BanSummary { until: min(@until, other.until), newest }
}

// Whether `summary` sums up a ban on this authority, which needn't be one of those before `before`.
pub spec fn Bans.is_in_summary(self, authority: Text, summary: BanSummary) -> Bool {
  any id: Text {
    id <= summary.newest
      and @stored is some(stored)
      and stored.row((@site, id)) is some(ban)
      and ban.target == :authority(authority)
      and summary.until <= ban.until()
  }
}

pub spec fn Bans.has_same_site(self, other: Bans) -> Bool {
  identical(@stored, other.stored) and @site == other.site
}

// Returns none unless there's a ban on the authority itself, which blocks its links for everyone.
pub fn Bans.summary_of_ban_on(self, authority: Text, at: Moment) -> BanSummary? {
  claim if result is some(summary) {
    @is_in_summary(authority, summary) and @counts_all_of(summary, at)
  }

  if not @has_any_on(:authority(authority), at) { return none }
  id = try @oldest_on(:authority(authority), at)
  ban = try (try @stored).get((@site, id))
  BanSummary { until: ban.until(), newest: id }
}

// Whether all of the bans that `summary` sums up count at this time.
pub fn Bans.counts_all_of(self, summary: BanSummary, at: Moment) -> Bool {
  at < summary.until and (@before is none or @before is some(end) and summary.newest < end)
}

// Returns the ids of the bans that block the chain, oldest first.
pub fn Bans.blocking(self, person: Str, links: [Link], at: Moment) -> List<Text> {
  proved require links.size > 0
  claim every id: Text { result.has(id) == @blocks_chain(id, person, links, at) }
  claim result.is_sorted()

  keys = keys_for(person, links)
  proof keys_decide(self, keys, person, links, at)
  var ids = Set<Text>()
  for done, key in keys {
    invariant every id: Text {
      ids.has(id) == any seen in keys[..done] { @is_on(id, seen, at) }
    }

    ids.extend(@all_on(key, at))
  }

  ids.keys().sorted()
}

// Returns the latest id that a job can have if no older ban is to block the chain.
pub fn Bans.last_job_with(self, person: Str, links: [Link], at: Moment) -> Text {
  proved require links.size > 0
  claim every id: Text {
    if @blocks_chain(id, person, links, at) { result <= id }
  }

  var last: Text = future_id
  if @stored is none { return last }
  keys = keys_for(person, links)
  proof keys_decide(self, keys, person, links, at)
  for done, key in keys {
    invariant every id: Text {
      every seen in keys[..done] {
        if @is_on(id, seen, at) { last <= id }
      }
    }

    if @has_any_on(key, at) and @oldest_on(key, at) is some(id) and id < last { last = id }
  }

  last
}

fn keys_for(person: Str, links: [Link]) -> List<Key> {
  claim are_keys_for(result, person, links)

  names.covering_prefixes(person).map(prefix => Key.people(prefix))
    + links.map(link => Key.authority(link.terms.issuer))
}

spec fn Bans.is_on(self, id: Text, key: Key, at: Moment) -> Bool {
  @in_force(id, at) is some(ban) and ban.target.key() == key
}

fn Bans.matches(self, row_key: (Text, Text), ban: Ban, key: Key, at: Moment) -> Bool {
  if @before is some(end) and row_key.1 >= end { return false }
  row_key.0 == @site and at < ban.until() and ban.target.key() == key
}

fn Bans.has_any_on(self, key: Key, at: Moment) -> Bool {
  claim result == any id: Text { @is_on(id, key, at) }

  stored = @stored else return false
  target = index_key(@site, key)
  var is_first = true
  for row in in_force_on(stored, target, at) {
    invariant every id: Text {
      if @is_on(id, key, at) { _rest.rows_left().has((@site, id)) }
    }

    if @matches(row.key(), row.value(), key, at) { return true }

    // Thousands more may be too new as well, so go through the older ones if they're fewer.
    if is_first and @before is some(end) and has_fewer_before(stored, target, (@site, end), at) {
      return @oldest_on(key, at) is not none
    }

    is_first = false
  }

  false
}

type ByEnd = store.Iter<(Text, Text), Ban, store.InMemory, store.ByIndex<(Text, Moment)>>

fn in_force_on(stored: Table, target: Text, at: Moment) -> ByEnd {
  from stored
  claim not result.has_started and not result.plan.is_limited
  claim every key: (Text, Text) {
    if stored.row(key) is some(ban)
        and index_key(key.0, ban.target.key()) == target
        and at < ban.until() {
      result.rows_left().has(key)
    }
  }

  stored.all_by(it => it.target_until).under(target).after((target, at))
}

fn has_fewer_before(stored: Table, target: Text, end: (Text, Text), at: Moment) -> Bool {
  stored.all_with_key(it => it.target, target).before(end).count()
    < in_force_on(stored, target, at).count()
}

fn Bans.oldest_on(self, key: Key, at: Moment) -> Text? {
  claim if result is some(oldest) { @is_on(oldest, key, at) }
  claim every id: Text {
    if @is_on(id, key, at) { result is some(oldest) and oldest <= id }
  }

  stored = try @stored
  for row in stored.all_with_key(it => it.target, index_key(@site, key)) {
    invariant every id: Text {
      if @is_on(id, key, at) { _rest.rows_left().has((@site, id)) }
    }

    if @before is some(end) and row.key().0 == @site and row.key().1 >= end { break }
    if @matches(row.key(), row.value(), key, at) { return row.key().1 }
  }

  none
}

fn Bans.all_on(self, key: Key, at: Moment) -> List<Text> {
  claim every id: Text { result.has(id) == @is_on(id, key, at) }

  stored = @stored else return []
  target = index_key(@site, key)
  var ids = List<Text>()
  for row in in_force_on(stored, target, at) {
    invariant every id: Text {
      if @is_on(id, key, at) { ids.has(id) or _rest.rows_left().has((@site, id)) }
    }

    invariant every id in ids { @is_on(id, key, at) }

    if @matches(row.key(), row.value(), key, at) { ids.push(row.key().1) }
  }

  ids
}

// Says whose links are blocked for one person at one moment. A search asks about the same issuers
// many times, so it keeps its answers.
pub type Screen {
  pub readonly bans: Bans,
  pub readonly person: Str,
  pub readonly at: Moment,
  is_person_banned: Bool,
  answers: Map<Text, Bool> = Map(),
}
  claim @is_person_banned == any id: Text {
    any prefix: Text {
      names.covers(prefix, @person) and @bans.is_on(id, :people(prefix), @at)
    }
  }
  claim every issuer, answer in @answers { answer == @bans.any_blocks(@person, issuer, @at) }

pub fn Screen.new(bans: Bans, person: Str, at: Moment) -> Screen {
  claim identical(result.bans, bans) and result.person == person and result.at == at

  is_person_banned = bans.stored is not none
    and names.covering_prefixes(person).any(prefix => bans.has_any_on(:people(prefix), at))
  Screen { bans, person, at, is_person_banned }
}

pub spec fn Screen.has_same_view(self, other: Screen) -> Bool {
  identical(@bans, other.bans) and @person == other.person and @at == other.at
}

pub fn Screen.blocks(edit self, issuer: Str) -> Bool {
  claim @has_same_view(old self)
  claim result == @bans.any_blocks(@person, issuer, @at)

  if @bans.stored is none { return false }
  if @answers.get(issuer) is some(answer) { return answer }
  answer = @is_person_banned or @bans.has_any_on(:authority(issuer), @at)
  @answers[issuer] = answer
  answer
}
