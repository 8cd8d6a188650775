// What one authority says of a person or of another authority.
import ./names { Name, Prefix }

// The right to endorse others. Every later link of a chain has to endorse a name under `prefix`,
// and there may be at most `max_length` of those links. So with 1, it can only endorse people.
pub data Delegation { authority: Text, name: Name, prefix: Prefix, max_length: MaxLength }
pub type MaxLength = Int where 1 <= it <= 32

pub type Subject = person(Name) | authority(Delegation)

// Who is endorsed: a person by name, or an authority by id.
pub type Party = person(Text) | authority(Text)

// It's in force from `starts_at` until just before `ends_at`, unless it has been withdrawn.
pub data Endorsement {
  issuer: Text,
  subject: Subject,
  starts_at: Moment,
  ends_at: Moment,
  withdrawn_at: Moment? = none,
}

// When it ends or was withdrawn, whichever is earlier.
pub fn Endorsement.over_at(self) -> Moment { min(@ends_at, @withdrawn_at else @ends_at) }

pub fn Subject.name(self) -> Str {
  // The search and its claims both call this, so only these would notice a mistake in it.
  claim if self is :person(name) { result == name }
  claim if self is :authority(delegation) { result == delegation.name }

  match self {
    :person(name) => name
    :authority(delegation) => delegation.name
  }
}

pub fn Subject.party(self) -> Party {
  match self {
    :person(name) => :person(name)
    :authority(delegation) => :authority(delegation.authority)
  }
}
