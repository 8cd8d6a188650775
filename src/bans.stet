// A site's bans, which shut out the chains to some people or through an authority.
import server/private_rows { Private }
import server/store
import ./names { Prefix }
import ./state { Label }

// The people whose names a prefix covers, or an authority by id.
pub type Target = people(Prefix) | authority(Text)

// Any member's search has to heed the first two fields, so only `details` can be private.
pub data Ban { target: Target, ends_at: Moment?, details: Private<Details> }
pub data Details { reason: Label?, created_at: Moment }

const end_of_time = Moment.epoch() + forever

// It counts at every time before this.
pub fn Ban.until(self) -> Moment {
  claim if @ends_at is some(end) { result == end }
  claim if @ends_at is none {
    every at: Moment { at <= result }
  }

  @ends_at else end_of_time
}

pub data BanIndexes { site_until: store.Index<(Text, Moment)> }

pub BanIndexes is store.Indexes<(Text, Text), Ban> {
  fn add_keys(edit self, key: (Text, Text), ban: Ban) { @site_until.add((key.0, ban.until())) }
}
