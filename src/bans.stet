// A site's bans, which shut out the chains to some people or through an authority.
import server/private_rows { Private }
import server/store
import ./names { Prefix }
import ./state { Label }

// The people whose names a prefix covers, or an authority by id.
pub type Target = people(Prefix) | authority(Text)

// Any member's search has to heed the first two fields, so only `details` can be private.
pub data Ban { target: Target, ends_at: Moment?, details: Private<Details> }
pub data Details { reason: Label?, created_at: Moment }

const end_of_time = Moment.checked_from_micros(1 << 59) else panic("that's the latest Moment")

// It counts at every time before this.
pub fn Ban.until(self) -> Moment {
  claim if @ends_at is some(end) { result == end }
  claim if @ends_at is none {
    every at: Moment { at <= result }
  }

  @ends_at else end_of_time
}

// A target's kind and its prefix or id, as an index has them.
type Key = (Text, Text)

fn Target.key(self) -> Key {
  match self {
    :people(prefix) => ("people", prefix)
    :authority(id) => ("authority", id)
  }
}

pub data BanIndexes {
  site_until: store.Index<(Text, Moment)>,
  target_until: store.Index<(Text, Text, Text, Moment)>,
}

pub BanIndexes is store.Indexes<(Text, Text), Ban> {
  fn add_keys(edit self, key: (Text, Text), ban: Ban) {
    (kind, name) = ban.target.key()
    @site_until.add((key.0, ban.until()))
    @target_until.add((key.0, kind, name, ban.until()))
  }
}

pub type Table = store.Table<(Text, Text), Ban, store.InMemory, BanIndexes>

// One site's bans. They're looked up by target as they're needed, so that a search doesn't slow
// down with their number.
pub data Bans { stored: read Table?, site: Str }

pub fn no_bans() -> Bans { Bans { stored: none, site: "" } }

spec fn Bans.in_force(self, id: Text, at: Moment) -> Ban? {
  ban = try (try @stored).row((@site, id))
  if at < ban.until() { ban } else { none }
}

// Whether the ban `id` blocks the chains to `person` in which `issuer` issues a link.
pub spec fn Bans.blocks(self, id: Text, person: Str, issuer: Str, at: Moment) -> Bool {
  @in_force(id, at) is some(ban) and match ban.target {
    :people(prefix) => names.covers(prefix, person)
    :authority(banned) => banned == issuer
  }
}

pub spec fn Bans.any_blocks(self, person: Str, issuer: Str, at: Moment) -> Bool {
  any id: Text { @blocks(id, person, issuer, at) }
}

spec fn Bans.is_on(self, id: Text, key: Key, at: Moment) -> Bool {
  @in_force(id, at) is some(ban) and ban.target.key() == key
}

fn Bans.has_any_on(self, key: Key, at: Moment) -> Bool {
  claim result == any id: Text { @is_on(id, key, at) }

  stored = @stored else return false
  (kind, name) = key
  on_target = stored.all_by(it => it.target_until).under((@site, kind, name))
  on_target.after((@site, kind, name, at)).count() > 0
}

// Says whose links are blocked for one person at one moment. A search asks about the same issuers
// many times, so it keeps its answers.
pub type Screen {
  pub readonly bans: Bans,
  pub readonly person: Str,
  pub readonly at: Moment,
  is_person_banned: Bool,
  answers: Map<Text, Bool> = Map(),
}
  claim @is_person_banned == any id: Text {
    any prefix: Text {
      names.covers(prefix, @person) and @bans.is_on(id, ("people", prefix), @at)
    }
  }
  claim every issuer, answer in @answers { answer == @bans.any_blocks(@person, issuer, @at) }

pub fn Screen.new(bans: Bans, person: Str, at: Moment) -> Screen {
  claim identical(result.bans, bans) and result.person == person and result.at == at

  is_person_banned =
    names.covering_prefixes(person).any(prefix => bans.has_any_on(("people", prefix), at))
  Screen { bans, person, at, is_person_banned }
}

pub fn Screen.blocks(edit self, issuer: Str) -> Bool {
  claim identical(@bans, old @bans) and @person == old @person and @at == old @at
  claim result == @bans.any_blocks(@person, issuer, @at)

  if @answers.get(issuer) is some(answer) { return answer }
  answer = @is_person_banned or @bans.has_any_on(("authority", issuer), @at)
  @answers[issuer] = answer
  answer
}
