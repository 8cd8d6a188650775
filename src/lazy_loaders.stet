// A Loader that most checks never need, and so isn't made until one does.
import ./bans { Bans }
import ./graphs { Loader }
import ./state { Endorsements }

pub type LazyLoader { stored: read Endorsements, roots: [Text], bans: Bans, kept: Loader? = none }
  claim if @kept is some(loader) { loader.reads(@stored, @bans) and loader.roots == @roots }

pub spec fn LazyLoader.is_of(self, stored: Endorsements, roots: [Text], bans: Bans) -> Bool {
  identical(@stored, stored) and @roots == roots and identical(@bans, bans)
}

pub fn LazyLoader.new(stored: Endorsements, roots: [Text], bans: Bans) -> LazyLoader {
  claim result.is_of(stored, roots, bans)

  LazyLoader { stored, roots, bans }
}

// Returns the same loader as last time, unless that one doesn't look back as far as `since`.
pub fn LazyLoader.back_to(edit self, since: Moment) -> edit Loader {
  if not (@kept is some(loader) and loader.since <= since) {
    @kept = Loader(@stored, @roots, @bans, since)
  }

  @kept else panic("there's one by now")
}
