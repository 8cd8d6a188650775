// The names of people and authorities, which are paths such as /cern/atlas/Ada Byron.

const max_bytes = 256
const max_parts = 16

pub type Name = Text
  where is_name(it), "must be a path such as /cern/atlas/ada, of at most 16 parts and 256 bytes"

fn is_name(text: Str) -> Bool {
  path = text.strip_prefix("/") else return false
  text.size <= max_bytes and path.split('/').count() <= max_parts and path.split('/').all(is_part)
}

// Names are compared exactly. So this refuses parts that a site's own software might trim or
// resolve, which would let /cern/../fnal/bo pass for a name under /cern.
fn is_part(part: Str) -> Bool {
  part is not "" | "." | ".."
    and part == part.trim()
    and not part.chars.any(c => c.is_unsafe_to_print())
}
