// The names of people and authorities, which are paths such as /cern/atlas/Ada Byron.
import unicode

const max_bytes = 256
const max_parts = 16

pub type Name = Text
  where is_name(it), "must be a path such as /cern/atlas/ada, of at most 16 parts and 256 bytes"

// A prefix is a name, or "/" to cover every name.
pub type Prefix = Text where it == "/" or is_name(it), "must be / or a path such as /cern/atlas"

// What may be recorded. Stored names can have other kinds of space around a part, and have to stay
// readable, so `Name` and `Prefix` can't be narrowed.
pub type NewName = Name where is_trimmed(it), "must have no part that begins or ends with a space"

pub type NewPrefix = Prefix
  where is_trimmed(it), "must have no part that begins or ends with a space"

// A prefix matches whole parts, so /cern covers /cern and /cern/ada, but not /cernish.
pub fn covers(prefix: Str, name: Str) -> Bool {
  claim if prefix.starts_with("/") {
    result
      == (name == prefix
        or (prefix.bytes + ['/']).is_prefix_of(name.bytes)
        or (prefix == "/" and name.starts_with("/")))
  }

  name.starts_with(prefix) and ends_part(name, prefix.size)
}

pub fn covering_prefixes(name: Str) -> List<Text> {
  claim every prefix: Text {
    result.has(prefix) == (prefix.size > 0 and covers(prefix, name))
  }

  var prefixes = List<Text>()
  for size in 1..name.size + 1 {
    invariant every prefix: Text {
      prefixes.has(prefix) == (0 < prefix.size < size and covers(prefix, name))
    }

    if ends_part(name, size) { prefixes.push(name[..size]) }
  }

  prefixes
}

// Returns the size of the longest prefix that covers both names, or 0 if there is none.
pub fn shared_size(name: Str, other: Str) -> Int {
  claim every size in 1..=name.size {
    if ends_part(name, size) { (size <= result) == is_shared(name, other, size) }
  }

  var shared = 0
  for at in 0..min(name.size, other.size) {
    if name[at] != other[at] { break }
    if ends_part(name, at + 1) and ends_part(other, at + 1) { shared = at + 1 }
  }

  shared
}

spec fn is_shared(name: Str, other: Str, size: Int) -> Bool {
  0 <= size <= min(name.size, other.size)
    and ends_part(other, size)
    and every at in 0..size { name[at] == other[at] }
}

pub proof fn covers_both(prefix: Str, name: Str, other: Str) {
  require prefix.size > 0
  claim if covers(prefix, name) {
    covers(prefix, other) == (prefix.size <= shared_size(name, other))
  }
}

// Whether a prefix of `name` can have this size. The prefix of size 1 is "/".
fn ends_part(name: Str, size: Int) -> Bool {
  size == 1 or size == name.size or name.get(size) == '/'
}

fn is_name(text: Str) -> Bool {
  path = text.strip_prefix("/") else return false
  text.size <= max_bytes and path.split('/').count() <= max_parts and path.split('/').all(is_part)
}

// Names are compared exactly. So this refuses parts that a site's own software might trim or
// resolve, which would let /cern/../fnal/bo pass for a name under /cern.
fn is_part(part: Str) -> Bool {
  part is not "" | "." | ".."
    and part == part.trim()
    and not part.chars.any(c => c.is_unsafe_to_print())
}

// JavaScript also trims U+FEFF, the zero-width no-break space.
fn is_trimmed(name: Str) -> Bool {
  name.split('/')
    .all(part => part == unicode.trim_where(part, c => c.is_space() or c == '\u{feff}'))
}
